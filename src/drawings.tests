// Designs that are drawn at random, with curves, forks, detours and fields. A seed repeats one.
import random { Rng }
import ./color { Color }
import ./design { Design, Peg }
import ./helpers { sketch }
import ./picture { samples }
import ./run { Run }

// Returns a design whose every tile falls, though its lines may come very close to each other.
pub fn working(seed: u64) -> Design {
  var rng = random.new(seed), design = sketch([(rng.between(3, 12), rng.between(-6, 6), 0)])
  for _ in 0..60 {
    longer = with_leg(design, edit rng) else continue
    if Run.of(longer).diagnosis.failures.is_empty() { design = longer }
  }

  design
}

// Returns a working design with some careless legs added, which usually make several breaks.
pub fn tangled(seed: u64) -> Design {
  var rng = random.new(~seed), design = working(seed)
  for _ in 0..rng.between(1, 40) { design = with_leg(design, edit rng) else design }
  design
}

// Draws a leg from any peg, more often away from the starter than toward it. Returns none if the
// editor would refuse it.
fn with_leg(design: Design, edit rng: Rng) -> Design? {
  from = if rng.chance(0.4) { design.pegs.size - 1 } else { rng.below(design.pegs.size) }
  reach = rng.between(1, 14)
  peg = Peg {
    at: design.pegs[from].at.shifted(rng.between(-reach / 2, reach), rng.between(-reach, reach)),
    from,
    color: Color.all[rng.below(Color.all.size)],
    detour: if rng.chance(0.3) { rng.between(-12, 12) } else { 0 },
    picture: if rng.chance(0.1) { samples[rng.between(3, 4)] } else { none },
  }

  design.with_peg(peg) catch _ { none }
}

// The tests that use these designs would pass on dull ones too.
test "the drawings have several forks, detours and fields, and the tangled ones several breaks" {
  seeds = List.filled_by(20, seed => u64(seed))
  runs = seeds.map(seed => Run.of(working(seed)))
  expect runs.count(run => run.finales.size >= 3) >= 10
  expect runs.count(run => run.design.pegs.count(peg => peg.detour != 0) >= 2) >= 10
  expect runs.count(run => run.design.pegs.any(peg => peg.picture is not none)) >= 10
  expect seeds.count(seed => Run.of(tangled(seed)).diagnosis.failures.size >= 3) >= 10
}
