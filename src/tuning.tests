import ./app { App, on_leg, place_cursor }
import ./drawings { roomy, tangled, with_some_side_shows, working }
import ./floor { Square }
import ./helpers { sketch, with_locks, with_side_shows }

test "a last leg that doubles back, and so has no tiles, can be tuned" {
  run = Run.of(sketch([(8, 0, 0), (34, -8, 1), (14, 5, 1), (24, 5, 3), (22, 5, 4)]))
  expect not run.layout.origins.any(origin => origin.leg == 5)
  expect ticks_to_match(run, 5) == ticks_to_match(run, 4)
}

fn leads_to(design: Design, leg: Size, peg: Size) -> Bool {
  peg == leg or (design.pegs[peg].from is some(from) and leads_to(design, leg, from))
}

fn without_detour(design: Design, leg: Size) -> Run {
  Run.of(design.with_change(leg, peg => peg.detour = 0))
}

fn is_in_order(run: Run) -> Bool {
  run.diagnosis.breaks.is_empty() and not run.has_fall_out_of_turn()
}

// Says that the finales beyond the leg finish exactly this much later, and the others no later.
fn is_delayed(before: Run, after: Run, leg: Size, ticks: Int) -> Bool {
  after.finales.map(finale => finale.finish else -1) == before.finales.map(finale => {
    (finale.finish else -1) + if leads_to(before.design, leg, finale.peg) { ticks } else { 0 }
  })
}

type Ticks = Int where 1 <= it <= 30

test "a detour adds exactly its tiles, to its own line, however tangled the design" (
  seed: u64,
  ticks: Detour,
  choice: u8,
) {
  design = tangled(seed)
  leg = 1 + choice % (design.pegs.size - 1)
  before = without_detour(design, leg)
  after = Run.of(design.with_change(leg, peg => peg.detour = ticks))
  own = before.layout.lines.find_where(line => leads_to(design, leg, line.end_peg))
  for index, line in before.layout.lines {
    longer = after.layout.lines[index]
    expect longer.last - longer.first
      == line.last - line.first + if own == index { ticks.abs() } else { 0 }
  }

  expect after.tiles().size == before.tiles().size + ticks.abs()
}

test "where there's room, a detour delays just the finales beyond it, by its ticks" (
  seed: u64,
  ticks: Ticks,
  choice: u8,
) {
  // Right after a fork a bow may be too tight a turn. The next test has those legs too.
  design = roomy(seed)
  branches = design.branches()
  legs = List
    .filled_by(design.pegs.size, leg => leg)
    .filter(leg => design.pegs[leg].from is some(from) and branches[from].size == 1)
  leg = legs[choice % legs.size]
  var app = on_leg(design, leg)
  app.lengthen_detour(ticks)
  total = design.pegs[leg].detour.abs() + ticks
  expect app.notice == "This detour adds {total.with_noun("tick", "ticks")}."
  expect is_in_order(app.run) and is_delayed(Run.of(design), app.run, leg, ticks)
}

test "among close lines, a detour adds its ticks unless it breaks or tiles fall out of turn" (
  seed: u64,
  ticks: Ticks,
) {
  design = working(seed)
  before = Run.of(design)
  for leg in 1..design.pegs.size {
    var app = on_leg(design, leg)
    app.lengthen_detour(ticks)
    expect app.notice.contains("out of turn") == app.run.has_fall_out_of_turn()
    if is_in_order(before) and is_in_order(app.run) {
      expect is_delayed(before, app.run, leg, ticks)
    }
  }
}

fn last_finish(run: Run, leg: Size, is_beyond: Bool) -> Size? {
  run.finales
    .filter(finale => leads_to(run.design, leg, finale.peg) == is_beyond)
    .filter_map(finale => finale.finish)
    .max()
}

fn expect_honest_leg_tuning(design: Design, leg: Size) {
  var app = on_leg(design, leg)
  app.match_finales() catch UntunableLeg(reason) {
    expect app.run.design == design
    (own, others) = (last_finish(app.run, leg, true) else 0, last_finish(app.run, leg, false))
    match reason {
      :shared_leg => expect others is none
      :too_late => expect others is some(target) and own - design.pegs[leg].detour.abs() > target
      :out_of_turn => expect app.run.has_fall_out_of_turn()
        or Run.of(with_detour(design, leg, ticks_to_match(app.run, leg))).has_fall_out_of_turn()
      :no_finale | :locked | :broken | :too_long =>
        panic("a small design that works was refused: {reason.message}")
    }

    return
  }

  expect app.run.design.with_change(leg, peg => peg.detour = design.pegs[leg].detour) == design
  expect not app.run.diagnosis.breaks.is_empty()
    or last_finish(app.run, leg, true) == last_finish(app.run, leg, false)
}

test "on any leg, t evens the finales, shows a break or has a true reason not to" (seed: u64) {
  design = working(seed)
  for leg in 1..design.pegs.size { expect_honest_leg_tuning(design, leg) }
}

test "t goes by the finales alone, and refuses just the legs that lead to none" (seed: u64) {
  design = with_some_side_shows(working(seed), seed)
  run = Run.of(design)
  for leg in 1..design.pegs.size {
    if last_finish(run, leg, is_beyond: true) is not none {
      expect_honest_leg_tuning(design, leg)
    } else {
      var app = on_leg(design, leg)
      expect app.match_finales() fails :no_finale
      expect app.revision == 0
    }
  }
}

test "a leg that leads to no finale is refused for that, even if it's locked or has a break" {
  hairpin = with_side_shows(sketch([(10, 0, 0), (0, 1, 1)]), [2])
  design =
    each(hairpin, with_locks(hairpin, [2]), with_side_shows(sketch([(5, 0, 0), (9, 0, 1)]), [2]))
  expect with_matching_detour(Run.of(design), 2) fails :no_finale
}

test "a locked leg is refused for that, even if the run has a break" {
  hairpin = with_locks(sketch([(10, 0, 0), (0, 1, 1)]), [2])
  expect with_matching_detour(Run.of(hairpin), 2) fails :locked
}

test "where there's room, t on each branch's last leg gives a grand ending" (seed: u64) {
  var run = Run.of(roomy(seed))
  latest = latest_finish(run.finales)
  for finale in copy run.finales {
    if finale.finish == latest { continue }
    var app = on_leg(run.design, finale.peg)
    app.match_finales()
    run = app.run.value
  }

  expect latest is not none and run.grand_ending() == latest
}

test "t refuses a detour that would miss because one branch sets off another" {
  (design, leg) = each(
    (sketch([(8, 0, 0), (22, 6, 1), (19, 4, 1)]), Size(3)),
    (sketch([(8, 0, 0), (18, 1, 1), (20, -3, 1), (15, -2, 3)]), Size(4)),
  )

  expect with_matching_detour(Run.of(design), leg) fails :out_of_turn
}

test "a detour takes the side on which no tile falls out of turn" {
  design = sketch([(8, 0, 0), (14, 0, 1), (14, -3, 1), (20, 0, 3)])
  var app = on_leg(design, 4)
  app.lengthen_detour(1)
  expect app.run.design.pegs[4].detour == -1 and is_delayed(Run.of(design), app.run, 4, 1)

  app.flip_detour()
  expect app.notice == "This detour adds 1 tile. Some fall out of turn, so check the finales."
}

test "t says so if its detour breaks the run" {
  var app = on_leg(sketch([(8, 0, 0), (40, -8, 1), (12, 4, 1), (14, 4, 3)]), 4)
  expect is_in_order(app.run)
  app.match_finales()
  expect app.run.finales[1].finish is none
  expect app.notice == "This detour adds 26 tiles, but the run has a break. Press n to find it."
}

type Command = lengthen(Ticks) | flip | match_finales

test "a notice promises ticks only if the finales got them, and else says to look" (
  seed: u64,
  choice: u8,
  command: Command,
) {
  design = working(seed)
  leg = 1 + choice % (design.pegs.size - 1)
  var app = on_leg(design, leg)
  match command {
    :lengthen(ticks) => app.lengthen_detour(ticks)
    :flip => app.flip_detour()
    :match_finales => app.match_finales() catch _ { return }
  }

  ticks = app.run.design.pegs[leg].detour.abs()
  plain = without_detour(design, leg)
  if ticks == 0 or not is_in_order(plain) { return }
  if app.notice == "This detour adds {ticks.with_noun("tick", "ticks")}." {
    expect is_delayed(plain, app.run, leg, ticks)
  } else {
    expect not is_in_order(app.run)
    expect app.notice.ends_with("check the finales.") or app.notice.ends_with("n to find it.")
  }
}

fn tiles_in_line(run: Run, leg: Size) -> Size {
  line = run.layout.lines.first_where(line => leads_to(run.design, leg, line.end_peg))
    else panic("every leg is in a line")
  line.last - line.first + 1
}

test "a peg that's added anywhere in a detour leaves its line as long, if any detour could" (
  seed: u64,
) {
  before = Run.of(tangled(seed))
  opened = App.new(before.design)
  for tile in 0..before.tiles().size by 7 {
    var app = copy opened
    at = Square.under(before.tiles()[tile].pose.at)
    place_cursor(edit app, at)
    leg = before.layout.origins[app.tile_at_cursor() else panic("it's on a tile")].leg
    detour = before.design.pegs[leg].detour
    if detour == 0 { continue }
    if tile % 2 == 0 { app.start_fork() } else { app.pick_up() }

    // On a peg or a field, these keys add nothing.
    if app.run.design == before.design { continue }
    resized = app.run.design.pegs[leg + 1].detour
    expect app.run.design.with_change(leg + 1, peg => peg.detour = detour)
      == before.design.with_peg_inside(leg, at.spot() else panic("it's far from the wall"))
    expect resized * detour >= 0

    gained = tiles_in_line(app.run, leg) - tiles_in_line(before, leg)
    expect gained == 0 or (gained > 0 and resized == 0)
    app.undo()
    expect app.run.design == before.design
  }
}

test "a peg that leaves a line too long takes away its detour, and none is ever over 999" {
  slight = sketch([(20, 0, 0)]).with_change(1, peg => peg.detour = -1)
  expect with_peg_in_time(Run.of(slight), 1, Spot { x: 10, y: -8 })
    == sketch([(10, -8, 0), (20, 0, 1)])

  // This peg sharpens a hairpin, so more is rounded away and the line loses a tile.
  (detour, resized) = each((5, 6), (999, 999))
  hairpin = sketch([(20, 0, 0), (18, 1, 1)]).with_change(1, peg => peg.detour = detour)
  expect with_peg_in_time(Run.of(hairpin), 1, Spot { x: 17, y: 1 }).pegs[2].detour == resized
}
