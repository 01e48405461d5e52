// Designs that are drawn at random, with curves, forks, detours and fields. A seed repeats one.
import random { Rng }
import ./color { Color }
import ./design { Design, Peg }
import ./floor { Spot, square }
import ./helpers { sketch }
import ./picture { samples }
import ./run { Run }

// Returns a design whose every tile falls, though its lines may come very close to each other.
pub fn working(seed: u64) -> Design {
  var rng = random.new(seed), design = sketch([(rng.between(3, 12), rng.between(-6, 6), 0)])
  for _ in 0..60 {
    longer = with_leg(design, edit rng) else continue
    if Run.of(longer).diagnosis.breaks.is_empty() { design = longer }
  }

  design
}

// Returns a working design with some careless legs added, which usually make several breaks.
pub fn tangled(seed: u64) -> Design {
  var rng = random.new(~seed), design = working(seed)
  for _ in 0..rng.between(1, 40) { design = with_leg(design, edit rng) else design }
  design
}

// Returns a tangled design in a corner of the floor, with long detours that bow out past the walls.
pub fn cornered(seed: u64) -> Design {
  var rng = random.new(seed), pegs = tangled(seed).pegs
  right = distance_to_wall(edit rng, pegs.map(peg => peg.at.x))
  down = distance_to_wall(edit rng, pegs.map(peg => peg.at.y))
  for edit peg in pegs {
    peg.at = Spot { x: peg.at.x + right, y: peg.at.y + down }
    if rng.chance(0.2) { peg.detour = rng.between(-150, 150) }
  }

  Design.of(pegs)
}

fn distance_to_wall(edit rng: Rng, coordinates: [Int]) -> Int {
  (some(least), some(most)) = (coordinates.min(), coordinates.max()) else panic("it has a starter")
  if rng.chance(0.5) { -500 - least } else { 500 - most }
}

// Draws a leg from any peg, more often away from the starter than toward it. Returns none if the
// editor would refuse it.
fn with_leg(design: Design, edit rng: Rng, longest: Int = 14) -> Design? {
  from = if rng.chance(0.4) { design.pegs.size - 1 } else { rng.below(design.pegs.size) }
  reach = rng.between(1, longest)
  start = design.pegs[from].at
  peg = Peg {
    at: Spot {
      x: start.x + rng.between(-reach / 2, reach),
      y: start.y + rng.between(-reach, reach),
    },
    from,
    color: Color.all[rng.below(Color.all.size)],
    detour: if rng.chance(0.3) { rng.between(-12, 12) } else { 0 },
    picture: if rng.chance(0.1) { samples[rng.between(3, 4)] } else { none },
  }

  design.with_peg(peg) catch _ { none }
}

// Returns a sound design with long legs, a few forks and no detours. It often takes a peg to tune.
pub fn sprawling(seed: u64) -> Design {
  var rng = random.new(seed), design = sketch([(10, 0, 0)])
  peg_count = rng.between(4, 9)
  for _ in 0..60 {
    longer = with_leg(design, edit rng, longest: 60)?.bare() else continue
    if Run.of(longer).is_sound() { design = longer }
    if design.pegs.size == peg_count { break }
  }

  design
}

// Returns a trunk with one to five forks, and curves, detours and fields. Its branches are far
// apart, end in long legs and take roughly as long as each other, so there's room to tune their
// last legs.
pub fn roomy(seed: u64) -> Design {
  var rng = random.new(seed), design = sketch([]), trunk: Size = 0, side = 1
  forks = rng.between(1, 5)
  for fork in 1..=forks {
    // A detour on a leg that leaves a fork could run into the other branch.
    design = design.with_peg(Peg { ..peg_near(edit rng, 0, fork * 80 - 40, trunk), detour: 0 })
    design = design.with_peg(peg_near(edit rng, 0, fork * 80, design.pegs.size - 1))
    trunk = design.pegs.size - 1
    design = with_arm(design, edit rng, trunk, side * 80 * (1 + forks - fork))
    side = -side
  }

  with_arm(design, edit rng, trunk, side * 80)
}

fn with_arm(design: Design, edit rng: Rng, fork: Size, end_x: Int) -> Design {
  y = design.pegs[fork].at.y + 25
  elbow = Peg { ..peg_near(edit rng, end_x.sign() * 30, y, fork), detour: 0 }
  picture = if rng.chance(0.3) { samples[rng.between(3, 4)] } else { none }
  end = Peg { ..peg_near(edit rng, end_x, y, design.pegs.size), picture }
  design.with_peg(elbow).with_peg(end)
}

fn peg_near(edit rng: Rng, x: Int, y: Int, from: Size) -> Peg {
  Peg {
    at: Spot { x: x + rng.between(-5, 5), y: y + rng.between(-5, 5) },
    from,
    detour: if rng.chance(0.3) { rng.between(-12, 12) } else { 0 },
  }
}

// Marks about a third of a design's branches as side shows.
pub fn with_some_side_shows(design: Design, seed: u64) -> Design {
  var rng = random.new(~seed), pegs = design.pegs
  for index, next in design.branches() {
    pegs[index].side_show = next.is_empty() and rng.chance(0.35)
  }

  Design.of(pegs)
}

// The tests that use these designs would pass on dull ones too.
test "the drawings have several forks, detours and fields, and the tangled ones several breaks" {
  seeds = List.filled_by(20, seed => u64(seed))
  runs = seeds.map(seed => Run.of(working(seed)))
  expect runs.count(run => run.finales.size >= 3) >= 10
  expect runs.count(run => run.design.pegs.count(peg => peg.detour != 0) >= 2) >= 10
  expect runs.count(run => run.design.pegs.any(peg => peg.picture is not none)) >= 10
  expect seeds.count(seed => Run.of(tangled(seed)).diagnosis.breaks.size >= 3) >= 10
}

test "the cornered drawings have tiles well beyond the wall" {
  runs = List.filled_by(20, seed => Run.of(cornered(u64(seed))))
  expect runs.count(run => run.tiles().any(tile => tile.pose.at.x.abs() > 510 * square)) >= 5
  expect runs.count(run => run.tiles().any(tile => tile.pose.at.y.abs() > 510 * square)) >= 5
}
