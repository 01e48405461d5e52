// What the screen shows of the floor, and its other pages.
import extra/tui { Frame }
import ./app { place_cursor }
import ./design { Design, Peg }
import ./drawings { tangled }
import ./floor { Coordinate, Spot, Square }
import ./helpers { sketch, three_branches, with_locks, with_side_shows }
import ./picture { samples }
import ./plan { plan_lines }
import ./run as runs
import ./screen { Screen, after_typing, uneven, zigzag }

fn is_flagged(frame: Frame, at: (Int, Int)) -> Bool {
  var column = 0
  for run in frame.runs()[at.1 + 1] {
    column += run.text.char_count()
    if column > at.0 { return run.style.underline }
  }

  false
}

test "the tiles left standing are flagged, and the place where they failed is numbered" {
  var screen = Screen {}
  expect screen.press(zigzag + "J").contains("20 tiles, 14 left standing, 1 break")
  frame = screen.frame()
  run = screen.app.run
  for index, tile in run.tiles() {
    at = screen.app.camera.character_at(tile.pose.at)
    glyph = frame.text().lines()[at.1 + 1].char_list()[at.0]
    if index == run.diagnosis.failures[0].tile {
      expect glyph == '1'
    } else if glyph is not '1' | '!' and tile.is_on_floor() {
      expect is_flagged(frame, at) == not run.toppling.has_fallen(index)
    }
  }
}

test "n goes from a standing tile to its break, and then round the other trouble" {
  var screen = Screen {}
  expect screen.press(zigzag).contains("Never falls. Break 1: the turn is too tight.")
  expect screen.press("n").contains("Break 1: the turn is too tight.")
  expect screen.press("n").contains("this turn is too tight, though the run stops before it")
  expect screen.press("n").contains("Break 1")
  expect after_typing(" L n").notice == "Nothing is wrong."
}

test "Tab goes round a break and a later tight turn, which the plan lists in that order" {
  var screen = Screen { app: App.new(sketch([(10, 0, 0), (0, 3, 1), (10, 6, 2)])) }
  at_break = "Break 1: the turn is too tight."
  expect screen.press("\t").lines().has(at_break)
  expect screen.press("\t")
    .lines()
    .has("Careful: this turn is too tight, though the run stops before it, at break 1.")
  expect screen.press("\t").lines().has(at_break)
  expect plan_lines(screen.app.run)
    .join("\n")
    .contains(
      "MEND THESE FIRST\n  Break 1 at (23.1, 7.5) leaves 14 tiles standing:\n"
        + "    the turn is too tight.\n  At (14.1, 13.4), this turn is too tight.\n\n"
    )
}

test "v shows the whole design" {
  app = after_typing(" LLLLLLLLLLLL JJJJJ v")
  expect app.camera.zoom is :room and app.run.tiles().all(tile => app.camera.shows(tile.pose.at))
}

type Bow = Int where -1 <= it <= 1

// The longest legs with the longest detours reach farthest, so each detour is all or nothing.
test "every tile of any design is on the screen when it's opened, and after v" (
  corners: List<(Spot, Bow)>,
) {
  var design = Design.empty()
  for (at, bow) in corners.first_items(4) {
    peg = Peg { at, from: Size.of(design.pegs.size - 1), detour: bow * 999 }
    design = design.with_peg(peg) catch :spot_taken { design }
  }

  expect_all_shown(design)
}

test "the widest design that can be drawn fits on the screen" {
  around = sketch([(-500, -500, 0), (500, -500, 1), (500, 500, 2), (-500, 500, 3), (-500, -499, 4)])
  expect_all_shown(Design.of(around.pegs.map(peg => Peg { ..peg, detour: -999 })))
}

fn expect_all_shown(design: Design) {
  var screen = Screen { app: App.new(design) }
  for typed in ["", "ZZLv"] {
    _ = screen.press(typed)
    expect screen.app.run.tiles().all(tile => screen.app.camera.shows(tile.pose.at))
  }
}

test "v shows the break at the far end of a long run" {
  var screen = Screen { app: App.new(sketch([(0, 400, 0), (3, 0, 1)])) }
  _ = screen.press("v")
  [failure] = screen.app.run.diagnosis.failures else panic("the hairpin is too tight")
  expect screen.app.camera.shows(screen.app.run.tiles()[failure.tile].pose.at)
}

test "the finales say when they finish, and whether that's together" {
  var screen = Screen {}
  expect screen.press(" LL LK HJ LJ ").contains("All 2 finales finish together at tick 16.")
  expect screen.press("L ").contains("Finales: A 16 (5 early), B 21")
  expect screen.press("p").contains("Finales: A 16 (17 early), B 33")
  expect screen.press("uHj ").contains("Finales: A 16, B never")
}

test "it isn't a grand ending if a branch goes on falling after its finale" {
  // The long branch doubles back beside itself, so its end is set off halfway.
  design = sketch([(-3, 6, 0), (-7, 17, 1), (-4, 9, 2), (-3, 9, 1)])
  var screen = Screen { app: App.new(design.with_change(2, peg => peg.detour = -1)) }
  expect screen.app.run.last_tick() == 18 and screen.press("").contains("Finales: A 9, B 9")
}

test "it isn't a grand ending if a side show goes on falling after it, or never falls" {
  tuned = with_side_shows(three_branches(), [3]).with_change(10, peg => peg.detour = 10)
  (x, y, row) = each(
    (93, -10, "All 2 finales finish together at tick 96."),
    (94, -10, "The finales finish at tick 96, but a side show runs until 97."),
    (10, -1, "Finales: A 96, B 96"),
  )

  var screen = Screen { app: App.new(tuned.with_change(3, peg => peg.at = Spot { x, y })) }
  expect screen.press("").contains(row)
}

test "the screen and the plan blame a side show that outlasts finales which coincide" {
  sentence = "The finales finish at tick 86, but a side show runs until 96."
  var screen = Screen { app: App.new(with_side_shows(three_branches(), [8])) }
  text = screen.press_at(25, -10, "t")
  expect text.contains("214 tiles") and text.lines().has(sentence) and not text.contains("★")
  expect plan_lines(screen.app.run).has("  {sentence}")
  expect screen.press("-").lines().has("Finales: A 85 (1 early), B 86")
  expect screen.press_at(90, 0, "umHH ")
    .lines()
    .has("★ A grand ending! All 2 finales finish together at tick 86.")
}

// Two side shows of these lengths leave a trunk, which then forks into finales a tick apart.
fn with_two_side_shows(first: Coordinate, second: Coordinate) -> Design {
  drawn = sketch([
    (10, 0, 0),
    (20, -10, 1),
    (20, -10 - first, 2),
    (30, 0, 1),
    (40, 10, 4),
    (40, 10 + second, 5),
    (50, 0, 4),
    (60, -10, 7),
    (60, 10, 7),
  ])

  with_side_shows(drawn, [3, 6])
}

test "finales that coincide get a star, or the reason for none, on the screen and in the plan" (
  first: u8,
  second: u8,
) {
  var design = with_two_side_shows(5 + first % 50, 5 + second % 30)
  (detour, is_level) = each((1, true), (0, false))
  design = design.with_change(8, peg => peg.detour = detour)
  has_break = each(false, true)
  if has_break {
    design = with_side_shows(design.with_peg(Peg { at: Spot { x: 21, y: -9 }, from: 3 }), [10])
  }

  var screen = Screen { app: App.new(design) }
  run = copy screen.app.run
  expect run.diagnosis.failures.is_empty() != has_break
  tick = run.finales[0].finish else panic("only a side show has a break")
  late = "The finales finish at tick {tick}, but a side show runs until {run.last_tick()}."
  (row, announcement) = if has_break or not is_level {
    ("Finales: A {tick}", none)
  } else if run.last_tick() > tick {
    (late, some(late))
  } else {
    (Text("★ A grand ending!"), some(Text("They finish together, in a grand ending.")))
  }

  expect screen.press("").lines()[21].starts_with(row)

  // The plan's announcement comes between its two finales and its two side shows.
  plan = plan_lines(run)
  next = plan[(plan.find("FINALES") else panic("it has finales")) + 3].trim()
  expect if announcement is some(line) { next == line } else { next.starts_with("The side show") }
}

test "one finale isn't a grand ending" { expect after_typing(" L ").run.grand_ending() is none }

test "+ and - change a detour by a tick, though it bows away from the cursor" {
  var screen = Screen {}
  expect screen.press(uneven).contains("A 36, B 26 (10 early)")
  text = screen.press("+++++++")
  expect text.contains("B 33 (3 early)") and text.contains("This detour adds 7 ticks.")
  expect screen.press("---------").contains("B 26 (10 early)")
}

test "= lengthens a detour too, and - is no edit where there's none" {
  var screen = Screen { app: App.new(sketch([(20, 0, 0)])) }
  expect screen.press_at(20, 0, "=").contains("This detour adds 1 tick.")
  for _ in 0..2 { expect screen.press("-").contains("This leg has no detour.") }
  for tick in [21, 20] { expect screen.press("u").contains("A {tick}") }
  expect screen.press("u").contains("There's nothing to undo.")
}

test "+ refuses to make a detour longer than 999 ticks" {
  longest = sketch([(20, 0, 0)]).with_change(1, peg => peg.detour = 999)
  var screen = Screen { app: App.new(longest) }
  text = screen.press_at(20, 0, "+")
  expect text.contains("A detour can add at most 999 ticks. Put the rest on another leg.")
  expect text.contains("A 1019") and screen.app.run.design == longest and screen.app.revision == 0
}

test "t sizes a detour so that the finales coincide, and d flips it" {
  var screen = Screen {}
  expect screen.press(uneven + "t").contains("All 2 finales finish together at tick 36.")
  expect screen.app.run.design.pegs[5].detour == 10
  _ = screen.press("d")
  expect screen.app.run.design.pegs[5].detour == -10
}

test "a detour takes the side that has room" {
  // The upper branch's right is toward the lower branch.
  app = after_typing(" LL LK LL HHHJ LJ LLLLLLL \x1bHHHHHHKKt")
  expect app.run.design.pegs[3].detour == -25 and app.run.grand_ending() is not none
}

test "f or m in a detour resizes it to keep the timing, and one undo takes back both" {
  var screen = Screen {}
  expect screen.press(" LLLL HH" + "+".repeat(12) + "JJj").contains("A 32")
  text = screen.press(each("f", "m"))
  expect screen.app.run.design
    == sketch([(10, 11, 0), (20, 0, 1)]).with_change(2, peg => peg.detour = 5)
  expect text.contains("33 tiles") and text.contains("A 32")

  _ = screen.press("u")
  expect screen.app.run.design == sketch([(20, 0, 0)]).with_change(1, peg => peg.detour = 12)
}

test "t says why it can't help" {
  expect after_typing(uneven + "KKt").notice.starts_with("This branch finishes last")
  expect after_typing(uneven + "HHHKt").notice.starts_with("This leg delays every finale alike.")
  expect after_typing(zigzag + "t").notice.starts_with("Mend the breaks first.")
  expect after_typing(" t").notice.starts_with("Put the cursor on the leg")
}

test "o locks a leg or unlocks it, as one edit" {
  (plain, locked) = (sketch([(10, 0, 0)]), with_locks(sketch([(10, 0, 0)]), [1]))
  expect after_typing(" LL Ho").run.design == locked and after_typing(" LL o").run.design == locked
  expect after_typing(" LL oo").run.design == plain and after_typing(" LL ou").run.design == plain
  expect after_typing(each("o", " o", " LL HHo", " LL Jo")).notice
    == "Put the cursor on a leg first."
}

test "o keeps to a leg that has bowed away from the cursor" {
  bowed = " LLLL HH" + "+".repeat(12)
  expect after_typing(bowed + "o").run.design.is_locked(1)
  expect after_typing(bowed + "oo+").notice == "This detour adds 13 ticks."
}

test "the keys that change a detour refuse a locked leg" {
  locked = after_typing(uneven + "++o")
  app = after_typing(uneven + "++o" + each("+", "=", "-", "d", "t"))
  expect app.notice == "This leg is locked. Press o to unlock it."
  expect app.run.design == locked.run.design and app.revision == locked.revision
}

test "a locked leg can be painted, moved and removed" {
  moved = with_locks(sketch([(5, 2, 0)]), [1]).with_change(1, peg => peg.color = :red)
  expect after_typing(" L o2mjj ").run.design == moved
  expect after_typing(" L o" + each("x", "X")).run.design == sketch([])
}

test "f or m in a locked detour leaves both parts locked, and resizes it" {
  var screen = Screen {}
  text = screen.press(" LLLL HH" + "+".repeat(12) + "oJJj" + each("f", "m"))
  expect screen.app.run.design
    == with_locks(sketch([(10, 11, 0), (20, 0, 1)]), [1, 2]).with_change(2, peg => peg.detour = 5)
  expect text.contains("A 32")
}

test "a locked leg's peg is a square unless it has the pen, and its tiles say that it's locked" {
  var screen = Screen {}
  expect screen.press(" L L o").contains("►⡆ ⡆ ⡆ ⡆ ⡆○⡆ ⡆ ⡆ ⡆ ⡆●⡆")
  text = screen.press("\x1bh")
  expect text.contains("►⡆ ⡆ ⡆ ⡆ ⡆○⡆ ⡆ ⡆ ⡆ ⡆■⡆")
  expect text.contains("This white tile falls at tick 9. (locked)")
  expect not screen.press("H").contains("locked")
}

test "a lock changes no tile, timing or plan, and each description has room for it" (seed: u64) {
  plain = runs.Run.of(tangled(seed))
  var app = App.new(Design.of(plain.design.pegs.map(peg => Peg { ..peg, locked: true })))
  expect app.run.tiles() == plain.tiles() and app.run.toppling.falls == plain.toppling.falls
  expect plan_lines(app.run) == plan_lines(plain)

  for tile in plain.tiles() {
    place_cursor(edit app, Square.under(tile.pose.at))
    described = app.tile_at_cursor() else panic("it's on a tile")
    text = status.at_cursor(app)
    expect text.contains("locked") == (described > 0) and text.char_count() <= 80
    if plain.diagnosis.blame[described] is some(failure) {
      expect text.lower_ascii().contains("break {failure + 1}")
    }
  }
}

fn with_short_side_show() -> Screen {
  Screen { app: App.new(with_side_shows(three_branches(), [3])) }
}

fn Screen.side_show_ticks(self) -> List<Size?> {
  @app.run.ends.filter(end => end.is_side_show).map(end => end.finish)
}

const three_finales = "Finales: A 33 (63 early), B 96, C 86 (10 early)"

const two_finales = "Finales: A 96, B 86 (10 early)"

test "a makes a branch a side show or a finale again, as one edit, locked or not" {
  (locked, glyph) = each((false, "○"), (true, "■"))
  var screen = Screen { app: App.new(three_branches().with_change(3, peg => peg.locked = locked)) }
  expect screen.press("").contains(three_finales)
  text = screen.press_at(each(25, 30), -10, "a")
  expect text.contains("161 tiles") and text.contains(two_finales) and screen.app.revision == 1
  expect text.contains("This branch is now a side show.")
  expect text.lines().any(line => line.ends_with("{glyph}⡆ ~"))

  restored = screen.press(each("a", "u"))
  expect restored.contains(three_finales) and not restored.contains("~")
}

test "a needs the last leg of a branch" {
  var screen = with_short_side_show()
  (x, y) = each((15, -5), (20, -10), (45, 10), (50, 10), (0, 0), (0, 20))
  expect screen.press_at(x, y, "a").contains("Put the cursor on the last leg of a branch.")
  expect screen.app.revision == 0
  expect after_typing(each("a", " a")).notice == "Put the cursor on the last leg of a branch."
}

test "a keeps to a leg that has bowed away from the cursor" {
  bowed = " LLLL HH" + "+".repeat(12)
  expect after_typing(bowed + "a").run.finales.is_empty()
  expect after_typing(bowed + "aa").notice == "This branch is a finale again."
}

test "t refuses each leg of a side show, even a locked one, and +, - and d work there" {
  var screen = with_short_side_show()
  (x, y) = each((15, -5), (25, -10))
  expect screen.press_at(x, y, "t").contains("This leg leads to no finale.")
    and screen.app.revision == 0
  expect screen.press("ot").contains("This leg leads to no finale.")

  expect screen.press_at(25, -10, "u+").contains("162 tiles") and screen.side_show_ticks() == [34]
  detour = screen.app.run.design.pegs[3].detour
  _ = screen.press("d")
  expect screen.app.run.design.pegs[3].detour == -detour
  expect screen.press("-").contains("161 tiles") and screen.side_show_ticks() == [33]
}

test "with one finale or none left, there's no grand ending and nothing to tune" {
  var screen = with_short_side_show()
  expect screen.press_at(70, 20, "a").lines().has("Finales: A 96")
  expect screen.press("T").contains("Tuning needs at least two finales.")
  text = screen.press_at(80, 0, "aT")
  expect not text.contains("Finales") and text.contains("Tuning needs at least two finales.")
}

test "a side show stays one when its peg is moved, and not when it's drawn on from" {
  var screen = with_short_side_show()
  expect screen.press_at(30, -10, "mL ").contains(two_finales) and screen.side_show_ticks() == [38]
  expect screen.press("uH LL ").contains("Finales: A 43 (53 early), B 96, C 86 (10 early)")

  // The mark doesn't come back with the branch's old length, but only by an undo.
  expect screen.press("x").contains(three_finales)
  expect screen.press("uu").contains(two_finales)
}

test "a side show stays one with a field or without, and a works in that field" {
  var screen = with_short_side_show()
  text = screen.press_at(30, -10, "ppppp]}")
  expect screen.app.run.design.pegs[3].picture == samples[4].resized(5, 5)
  expect text.contains("195 tiles")
    and text.contains(two_finales)
    and screen.side_show_ticks() == [41]
  expect screen.press_at(36, -9, "a").contains("A 41 (55 early)")
  expect screen.press("ax").contains(two_finales) and screen.side_show_ticks() == [33]
}

test "s shows the plan, which scrolls, and no key edits the design behind it" {
  var screen = Screen {}
  expect screen.press(uneven + "s").contains("TILES TO BRING")
  expect screen.press(" xX\x1b[F").contains("Line 3, from the fork of line 1 to finale B")
  expect screen.press("q").contains("A 36, B 26 (10 early)") and not screen.session.has_quit()
}

test "the example fits the screen, and can be tuned as its hint says" {
  var screen = Screen {}
  expect screen.press("e").contains("Finales: A 48, B 43 (5 early)")
  expect screen.app.camera.zoom is :normal
  expect screen.app.run.tiles().all(tile => screen.app.camera.shows(tile.pose.at))
  expect screen.press("Jt").contains("A grand ending!")
  expect screen.press("e").contains("The example needs an empty floor.")
}

test "T tunes the example, with the cursor on a leg or off it, or a peg in hand" {
  var screen = Screen {}
  text = screen.press("e" + each("", "J", "KKKK", "Jm", "r") + "T")
  expect text.contains("Tuned 2 finales to tick 48.") and text.contains("★ A grand ending!")
}

test "? lists the keys, on one screen" {
  var screen = Screen {}
  text = screen.press("?")
  expect text.contains("Move the cursor.") and text.contains("lines can't cross.")
  expect text.contains("t T") and text.contains("Tune the whole run.")
  expect text.contains("Lock or unlock this leg.") and text.contains("Esc back")
  expect text.lines().any(line => line.starts_with("a ") and line.contains("side show (~)"))
  expect text.contains("Undo. Redo. Quit.")
  expect screen.press("?").contains("Press Space")
}

test "a screen of any size can be drawn" (columns: u8, rows: u8) {
  var screen = Screen { session: ui.Session.new((Int(columns), Int(rows) / 4)) }
  for typed in ["e", "zz.", "?", "?s"] { _ = screen.press(typed) }
  expect screen.app.page is :plan(_)
}
