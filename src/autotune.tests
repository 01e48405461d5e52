import random
import ./app { App, on_leg, place_cursor }
import ./design { Design, Peg }
import ./drawings { roomy, sprawling, tangled, with_some_side_shows, working }
import ./example { example }
import ./floor { Coordinate, Spot }
import ./helpers { sketch, three_branches, with_locks, with_side_shows }
import ./keys
import ./picture
import ./pose { Pose }
import ./status

fn App.press(edit self, typed: Str) {
  for key in typed.chars { _ = keys.handle(edit self, :key(:char(key), :plain)) }
}

// Presses T, and expects a grand ending.
fn App.expect_tuning(edit self, tick: Size, tiles: Size) {
  @press("T")
  expect @notice == "Tuned {@run.finales.size} finales to tick {tick}."
  expect status.finales(@run).starts_with("★") and @run.grand_ending() == tick
  expect @run.tile_count() == tiles
}

fn expect_no_edit(design: Design, notice: Str) {
  var app = App.new(design)
  app.press("T")
  expect app.notice == notice and app.run.design == design and app.revision == 0
}

// A is legs 2 and 3, and B is legs 4 and 5.
fn the_y() -> Design {
  sketch([(10, 0, 0), (20, -10, 1), (60, -10, 2), (20, 10, 1), (40, 10, 4)])
}

test "the example is tuned as one edit, and only once" {
  var app = App.new(example())
  app.expect_tuning(tick: 48, tiles: 156)
  app.press("T")
  expect app.notice == "Already tuned."
  app.press("u")
  expect app.run.design == example() and app.run.tile_count() == 151
  expect status.finales(app.run).contains("B 43")
}

test "a detour on the longest branch is removed, unless it's locked" {
  detour = each(7, -7)
  var app = on_leg(the_y().with_change(3, peg => peg.detour = detour), 3)
  expect status.finales(app.run).contains("A 70")
  app.expect_tuning(tick: 63, tiles: 121)
  expect app.run.design.pegs[3].detour == 0

  app.press("uo")
  app.expect_tuning(tick: 70, tiles: 135)
  expect app.run.design.pegs[3].detour == detour
}

test "a grand ending is left as it is at the target, and brought forward if it's later" {
  expect_no_edit(the_y().with_change(5, peg => peg.detour = 20), "Already tuned.")

  late = the_y().with_change(3, peg => peg.detour = -5).with_change(5, peg => peg.detour = 25)
  var app = App.new(late)
  expect app.run.grand_ending() == 68
  app.expect_tuning(tick: 63, tiles: 121)
}

test "a finale whose legs are all locked is named, with how early it is in the bare run" {
  locked = with_locks(the_y(), [4, 5])
  expect_no_edit(
    locked.with_change(3, peg => peg.detour = each(0, -7)),
    "No room to delay B by 20 ticks. Move or unlock its legs.",
  )
  expect_no_edit(
    locked.with_change(5, peg => peg.detour = 19),
    "No room to delay B by 1 tick. Move or unlock its legs.",
  )
}

// Legs 4 to 6 lead to a second fork, and on to B and C.
fn two_forks(c_end: Coordinate) -> Design {
  sketch([
    (10, 0, 0),
    (20, -10, 1),
    (90, -10, 2),
    (20, 10, 1),
    (40, 10, 4),
    (50, 10, 5),
    (60, 5, 6),
    (c_end, 15, 6),
  ])
}

fn detours(design: Design, legs: [Size]) -> Int { legs.sum(leg => design.pegs[leg].detour.abs()) }

test "a shared leg delays several finales with the same tiles" {
  var app = App.new(two_forks(60))
  expect app.run.tile_count() == 167
    and status.finales(app.run).contains("A 93, B 64 (29 early), C 64")
  app.expect_tuning(tick: 93, tiles: 196)
  expect app.run.design.pegs.size == 9 and detours(app.run.design, [4, 5, 6]) == 29
}

test "a shared leg takes all that the later finale can bear, and the other makes up the rest" {
  run = Run.of(two_forks(65))
  expect run.finales.map(finale => finale.finish) == [93, 64, 69]
  tuned = tune(run).design
  expect detours(tuned, [4, 5, 6]) == 24 and detours(tuned, [7]) == 5 and detours(tuned, [8]) == 0
}

test "a shared leg takes the whole delay, though the fork makes it seem too tight" {
  run = Run.of(sketch([
    (10, 0, 0),
    (29, -4, 1),
    (37, 14, 2),
    (39, 32, 3),
    (32, -25, 2),
    (62, 27, 4),
    (50, -44, 5),
    (51, -6, 5),
  ]))

  expect run.finales.map(finale => finale.finish) == [86, 75, 73]
  expect tune(run).tile_count() == run.tile_count() + 11 + 2
}

test "where the search finds nothing, t on each last leg is still tried" {
  run = Run.of(sketch([
    (10, 0, 0),
    (29, 7, 1),
    (34, 17, 1),
    (29, 35, 3),
    (40, -12, 2),
    (45, 23, 4),
    (29, -4, 2),
  ]))

  expect not is_tuned(search.with_delays(run, 71, may_add_pegs: each(false, true)), 71)
  expect tune(run).grand_ending() == 71
}

test "a delay that's too long for one detour is shared among several" {
  starter = Peg { at: Spot { x: -400, y: 0 }, from: none }
  design = sketch([
    (-390, 0, 0),
    (-380, -10, 1),
    (400, -10, 2),
    (400, -400, 3),
    (-380, 10, 1),
    (-350, 10, 5),
    (-340, 10, 6),
    (-310, 10, 7),
  ])

  var app = App.new(design.with_change(0, peg => peg = starter))
  expect status.finales(app.run).contains("A 1191, B 93")
  expect_no_edit(
    with_locks(app.run.design, [5, 6, 7, 8]),
    "No room to delay B by 1098 ticks. Move or unlock its legs.",
  )
  app.expect_tuning(tick: 1191, tiles: 2377)
  expect app.run.design.pegs.size == design.pegs.size
}

test "the finale that's named is the one with no room, though others are early too" {
  longer = two_forks(60)
    .with_peg(Peg { at: Spot { x: 75, y: 5 }, from: 7 })
    .with_peg(Peg { at: Spot { x: 75, y: 15 }, from: 8 })
  for (name, legs) in [("B", [Size(7), 9]), ("C", [Size(8), 10])] {
    design = with_locks(with_locks(longer, [4, 5, 6]), legs)
    expect_no_edit(design, "No room to delay {name} by 14 ticks. Move or unlock its legs.")
  }
}

test "a leg that leaves a fork gets a peg, where t would break the run" {
  design = sketch([(10, 0, 0), (60, 0, 1), (20, 15, 1)]).with_change(3, peg => peg.color = :red)
  var app = App.new(design)
  expect app.run.tile_count() == 82 and status.finales(app.run).contains("A 60, B 27 (33 early)")
  if each(false, true) {
    place_cursor(edit app, design.pegs[3].at.square())
    app.press("t")
    expect not app.run.diagnosis.breaks.is_empty()
  }

  before = copy app.run.design
  app.expect_tuning(tick: 60, tiles: 115)
  expect app.run.design.pegs.size == 5
  expect_drawing_kept(design, app.run.design)
  app.press("u")
  expect app.run.design == before
}

test "a branch that's hemmed in on both sides winds along its leg" {
  // B runs between A and C, which is locked, and 8 squares from each.
  design = with_locks(
    sketch([
      (10, 0, 0),
      (18, -8, 1),
      (140, -8, 2),
      (16, 4, 1),
      (24, 0, 4),
      (100, 0, 5),
      (24, 8, 4),
      (141, 8, 7),
    ]),
    [4, 7, 8],
  )
  tuned = tune(Run.of(design))
  expect tuned.design.pegs.count(peg => peg.detour != 0) >= 4
  expect_honest_run_tuning(design)
}

test "a delay that's too long for its only leg is split at a peg" {
  design = sketch([
    (10, 0, 0),
    (20, -10, 1),
    (500, -10, 2),
    (500, -500, 3),
    (-100, -500, 4),
    (20, 10, 1),
    (80, 10, 6),
  ])
  locked = with_locks(design, [6])
  expect tune(Run.of(locked)).design.pegs.any(peg => peg.detour.abs() == 999)
  expect_honest_run_tuning(locked)
}

test "no peg is added where it would turn a field" {
  // B's leg is on the diagonal or near it, so a slight bend could change which way its field falls.
  design = sketch([(10, 0, 0), (70, -5, 1), (each(22..28), each(12..18), 1)])
  expect_honest_run_tuning(design.with_change(3, peg => peg.picture = picture.samples[4]))
}

test "a detour that the run needs has to be locked first" {
  // B's last leg bows round the tip of A, which it would otherwise cross.
  design = sketch([(10, 0, 0), (20, -10, 1), (45, -10, 2), (45, 12, 3), (20, 10, 1), (70, 10, 5)])
    .with_change(6, peg => peg.detour = 3)
  expect Run.of(design).is_sound()
  expect_no_edit(design, "Mend the run first, or lock the detours that it needs.")
  expect tune(Run.of(with_locks(design, [6]))).grand_ending() == 76
}

test "a run has to be sound, and have two finales" {
  crossed = the_y().with_change(5, peg => (peg.at.x, peg.at.y) = (40, -20))
  expect_no_edit(crossed, "Mend the run first, or lock the detours that it needs.")

  // One of these branches sets off the other, though nothing breaks.
  out_of_turn = sketch([(-3, 6, 0), (-7, 17, 1), (-4, 9, 2), (-3, 9, 1)])
    .with_change(2, peg => (peg.detour, peg.locked) = (-1, true))
  expect Run.of(out_of_turn).diagnosis.breaks.is_empty()
  expect_no_edit(out_of_turn, "Mend the run first, or lock the detours that it needs.")

  hairpin = sketch([(10, 0, 0), (0, 1, 1)])
  for design in [Design.empty(), sketch([]), sketch([(20, 0, 0)]), hairpin] {
    expect_no_edit(design, "Tuning needs at least two finales.")
  }
}

test "T or t lines up the finales, and leaves a side show as it was" {
  App.new(three_branches()).expect_tuning(tick: 96, tiles: 234)

  design = with_side_shows(three_branches(), [3])
  var app = App.new(design)
  if each(true, false) {
    app.press("T")
    expect app.notice == "Tuned 2 finales to tick 96."
  } else {
    place_cursor(edit app, design.pegs[10].at.square())
    app.press("t")
  }

  expect status.finales(app.run) == "★ A grand ending! All 2 finales finish together at tick 96."
  expect app.run.tile_count() == 171 and app.run.design.pegs[..4] == design.pegs[..4]
  short = app.run.layout.lines[1]
  expect app.run.tiles()[..=short.last] == Run.of(design).tiles()[..=short.last]
}

test "a side show doesn't count toward the two finales that T needs" {
  one_left = with_side_shows(three_branches(), [3, 10])
  expect_no_edit(
    each(one_left, with_side_shows(one_left, [8])),
    "Tuning needs at least two finales.",
  )
}

test "T removes a side show's detour like any other, unless it's locked" {
  design = with_side_shows(three_branches(), [3]).with_change(3, peg => peg.detour = -1)
  App.new(design).expect_tuning(tick: 96, tiles: 171)
  App.new(with_locks(design, [3])).expect_tuning(tick: 96, tiles: 172)
}

const late_side_show =
  "A side show would finish after the finales. Shorten it, or make it a finale."

test "a side show may finish with the finales, but T refuses if it would outlast them" {
  design = with_side_shows(three_branches(), [3])
  tied = Run.of(design.with_change(3, peg => peg.at.x = 93))
  expect tied.ends[0].finish == 96 and tune(tied).grand_ending() == 96

  late = design.with_change(3, peg => peg.at.x = 94)
  expect_no_edit(late.with_change(10, peg => peg.detour = each(0, 10)), late_side_show)
}

test "a shared leg takes no more than its side show can bear" {
  // The side show is 8 ticks early, and the finale that shares its line is 24.
  design = with_side_shows(two_forks(82).with_peg(Peg { at: Spot { x: 62, y: 0 }, from: 7 }), [8])
  run = Run.of(design)
  expect run.ends.map(end => end.finish) == [93, 69, 85]
  tuned = tune(run)
  expect tuned.ends.map(end => end.finish) == [93, 93, 93] and detours(tuned.design, [8]) == 0
  expect_no_edit(
    with_locks(design, [7, 9]),
    "No room to delay B by 24 ticks. Move or unlock its legs.",
  )
}

// Returns a design of one of the random kinds, with some of its legs locked.
fn drawn(seed: u64) -> Design {
  design = match seed % 8 {
    0 => tangled(seed)
    1 => working(seed)
    2 => roomy(seed)
    else => sprawling(seed)
  }

  var rng = random.new(seed)
  Design.of(design.pegs.map(peg => Peg { ..peg, locked: rng.chance(0.15) }))
}

// These two say again what the bare run and a sound run are, without the code's help.
fn bare_run(design: Design) -> Run {
  Run.of(Design.of(design.pegs.map(peg => if peg.locked { peg } else { Peg { ..peg, detour: 0 } })))
}

fn falls_in_turn(run: Run) -> Bool {
  var ticks = List<Size>()
  for index, tile in run.tiles() {
    ticks.push(if tile.feeder is some(feeder) { ticks[feeder] + 1 } else { 0 })
    if run.toppling.fall_of(index)?.tick != ticks[index] { return false }
  }

  true
}

fn field_poses(run: Run) -> List<Pose> {
  var poses = List<Pose>()
  for index, origin in run.layout.origins {
    if origin.part is not :line { poses.push(run.tiles()[index].pose) }
  }

  poses
}

// Says that a spot is beside a leg's straight course, and no more than a square from it.
fn is_on_course(spot: Spot, start: Spot, end: Spot) -> Bool {
  (x, y, right, down) = (spot.x - start.x, spot.y - start.y, end.x - start.x, end.y - start.y)
  (along, aside, length_squared) =
    (x * right + y * down, x * down - y * right, right * right + down * down)
  0 < along < length_squared and aside * aside <= length_squared
}

fn leads_to_finale(design: Design, leg: Size) -> Bool {
  next = design.branches()[leg]
  if next.is_empty() {
    not design.pegs[leg].side_show
  } else {
    next.any(peg => leads_to_finale(design, peg))
  }
}

// Taking the added pegs out again has to leave the player's design, apart from unlocked detours.
fn expect_drawing_kept(design: Design, tuned: Design) {
  var rest = tuned
  for index, peg in reverse tuned.pegs {
    if design.peg_at(peg.at) is not none { continue }
    expect rest.branches()[index] == [index + 1]
    rest = rest.without_peg(index)
    leg = design.pegs[design.peg_at(rest.pegs[index].at) else panic("it's the player's peg")]
    start = design.pegs[leg.from else panic("it's in a leg")].at
    expect not leg.locked and is_on_course(peg.at, start, leg.at)
    expect leads_to_finale(rest, index) and not peg.side_show
    expect peg.color == leg.color and not peg.locked and peg.picture is none
  }

  for index, peg in tuned.pegs {
    expect peg.detour == 0 or peg.locked or leads_to_finale(tuned, index)
  }

  expect bare_run(rest).design == bare_run(design).design
  expect field_poses(Run.of(tuned)) == field_poses(Run.of(design))

  // The next tuning starts from as good a run as this one did.
  expect falls_in_turn(bare_run(tuned))
  expect bare_run(tuned).ends.map(end => end.finish) == bare_run(design).ends.map(end => end.finish)
}

fn has_late_side_show(run: Run) -> Bool { latest_finish(run.ends) != latest_finish(run.finales) }

fn expect_honest_run_tuning(design: Design) {
  bare = bare_run(design)
  target = latest_finish(bare.finales)
  var app = App.new(design)
  app.press("T")
  if app.revision == 0 {
    expect app.run.design == design
    if bare.finales.size < 2 {
      expect app.notice == "Tuning needs at least two finales."
    } else if falls_in_turn(app.run)
        and app.run.finales.all(finale => finale.finish == target)
        and not has_late_side_show(app.run) {
      expect app.notice == "Already tuned."
    } else if not falls_in_turn(bare) {
      expect app.notice == "Mend the run first, or lock the detours that it needs."
    } else if has_late_side_show(bare) {
      expect app.notice == late_side_show
    } else {
      expect bare.finales.any(finale => {
        early = (target else 0) - (finale.finish else 0)
        early > 0 and app.notice.starts_with("No room to delay {finale.name} by {early} tick")
      })
    }

    return
  }

  tuned = copy app.run
  expect falls_in_turn(tuned) and target is not none and tuned.grand_ending() == target
  expect_drawing_kept(design, tuned.design)
  app.press("T")
  expect app.notice == "Already tuned."
  app.press("u")
  expect app.run.design == design
  app.press("T")
  expect app.run.design == tuned.design
}

test "T gives a sound grand ending at the target, or changes nothing and says why" (seed: u64) {
  expect_honest_run_tuning(drawn(seed))
}

test "so it does with side shows, and it adds nothing to their own legs" (seed: u64) {
  expect_honest_run_tuning(with_some_side_shows(drawn(seed), seed))
}

test "T succeeds wherever t on each early finale's last leg would" (seed: u64) {
  design = if each(false, true) { with_some_side_shows(drawn(seed), seed) } else { drawn(seed) }
  bare = bare_run(design)
  target = latest_finish(bare.finales) else return
  var by_hand = App.new(bare.design)
  for finale in bare.finales {
    if finale.finish == target { continue }
    place_cursor(edit by_hand, bare.design.pegs[finale.peg].at.square())
    by_hand.press("t")
  }

  if falls_in_turn(bare) and falls_in_turn(by_hand.run) and by_hand.run.grand_ending() == target {
    expect tune(Run.of(design)).grand_ending() == target
  }
}

// The tests above would pass on dull designs too.
test "many of the random designs are tuned, with pegs or without, and many have no room" {
  var outcomes = Map<Text, Int>()
  for seed in 0..200 {
    design = drawn(u64(seed))
    outcomes.increment(
      {
        if tune(Run.of(design)).design.pegs.size > design.pegs.size { "pegs" } else { "no pegs" }
      } catch UntunableRun(reason) {
        if reason is :no_room(_, _) { "no room" } else { "refused" }
      }
    )
  }

  expect outcomes.size == 4 and outcomes.all((_, count) => count >= 10)
}

test "many of the random designs with side shows are tuned, and many have one that's too late" {
  designs = List.filled_by(200, seed => with_some_side_shows(drawn(u64(seed)), u64(seed)))
  notices = designs.filter(design => design.pegs.any(peg => peg.side_show)).map(design => {
    var app = App.new(design)
    app.press("T")
    app.notice
  })

  for start in ["Tuned", "No room", late_side_show] {
    expect notices.count(notice => notice.starts_with(start)) >= 5
  }
}
