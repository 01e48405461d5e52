// What the screen shows of the floor, and its other pages.
import extra/tui { Frame }
import ./app { place_cursor }
import ./design { Design, Peg }
import ./drawings { tangled }
import ./floor { Spot, Square }
import ./helpers { sketch, with_locks }
import ./plan { plan_lines }
import ./run as runs
import ./screen { Screen, after_typing, uneven, zigzag }

fn is_flagged(frame: Frame, at: (Int, Int)) -> Bool {
  var column = 0
  for run in frame.runs()[at.1 + 1] {
    column += run.text.char_count()
    if column > at.0 { return run.style.underline }
  }

  false
}

test "the tiles left standing are flagged, and the place where they failed is numbered" {
  var screen = Screen {}
  expect screen.press(zigzag + "J").contains("20 tiles, 14 left standing, 1 break")
  frame = screen.frame()
  run = screen.app.run
  for index, tile in run.tiles() {
    at = screen.app.camera.character_at(tile.pose.at)
    glyph = frame.text().lines()[at.1 + 1].char_list()[at.0]
    if index == run.diagnosis.failures[0].tile {
      expect glyph == '1'
    } else if glyph is not '1' | '!' and tile.is_on_floor() {
      expect is_flagged(frame, at) == not run.toppling.has_fallen(index)
    }
  }
}

test "n goes from a standing tile to its break, and then round the other trouble" {
  var screen = Screen {}
  expect screen.press(zigzag).contains("Never falls. Break 1: the turn is too tight.")
  expect screen.press("n").contains("Break 1: the turn is too tight.")
  expect screen.press("n").contains("this turn is too tight, though the run stops before it")
  expect screen.press("n").contains("Break 1")
  expect after_typing(" L n").notice == "Nothing is wrong."
}

test "Tab goes round a break and a later tight turn, which the plan lists in that order" {
  var screen = Screen { app: App.new(sketch([(10, 0, 0), (0, 3, 1), (10, 6, 2)])) }
  at_break = "Break 1: the turn is too tight."
  expect screen.press("\t").lines().has(at_break)
  expect screen.press("\t")
    .lines()
    .has("Careful: this turn is too tight, though the run stops before it, at break 1.")
  expect screen.press("\t").lines().has(at_break)
  expect plan_lines(screen.app.run)
    .join("\n")
    .contains(
      "MEND THESE FIRST\n  Break 1 at (23.1, 7.5) leaves 14 tiles standing:\n"
        + "    the turn is too tight.\n  At (14.1, 13.4), this turn is too tight.\n\n"
    )
}

test "v shows the whole design" {
  app = after_typing(" LLLLLLLLLLLL JJJJJ v")
  expect app.camera.zoom is :room and app.run.tiles().all(tile => app.camera.shows(tile.pose.at))
}

type Bow = Int where -1 <= it <= 1

// The longest legs with the longest detours reach farthest, so each detour is all or nothing.
test "every tile of any design is on the screen when it's opened, and after v" (
  corners: List<(Spot, Bow)>,
) {
  var design = Design.empty()
  for (at, bow) in corners.first_items(4) {
    peg = Peg { at, from: Size.of(design.pegs.size - 1), detour: bow * 999 }
    design = design.with_peg(peg) catch :spot_taken { design }
  }

  expect_all_shown(design)
}

test "the widest design that can be drawn fits on the screen" {
  around = sketch([(-500, -500, 0), (500, -500, 1), (500, 500, 2), (-500, 500, 3), (-500, -499, 4)])
  expect_all_shown(Design.of(around.pegs.map(peg => Peg { ..peg, detour: -999 })))
}

fn expect_all_shown(design: Design) {
  var screen = Screen { app: App.new(design) }
  for typed in ["", "ZZLv"] {
    _ = screen.press(typed)
    expect screen.app.run.tiles().all(tile => screen.app.camera.shows(tile.pose.at))
  }
}

test "v shows the break at the far end of a long run" {
  var screen = Screen { app: App.new(sketch([(0, 400, 0), (3, 0, 1)])) }
  _ = screen.press("v")
  [failure] = screen.app.run.diagnosis.failures else panic("the hairpin is too tight")
  expect screen.app.camera.shows(screen.app.run.tiles()[failure.tile].pose.at)
}

test "+ and - change a detour by a tick, though it bows away from the cursor" {
  var screen = Screen {}
  expect screen.press(uneven).contains("A 36, B 26 (10 early)")
  text = screen.press("+++++++")
  expect text.contains("B 33 (3 early)") and text.contains("This detour adds 7 ticks.")
  expect screen.press("---------").contains("B 26 (10 early)")
}

test "= lengthens a detour too, and - is no edit where there's none" {
  var screen = Screen { app: App.new(sketch([(20, 0, 0)])) }
  expect screen.press_at(20, 0, "=").contains("This detour adds 1 tick.")
  for _ in 0..2 { expect screen.press("-").contains("This leg has no detour.") }
  for tick in [21, 20] { expect screen.press("u").contains("A {tick}") }
  expect screen.press("u").contains("There's nothing to undo.")
}

test "+ refuses to make a detour longer than 999 ticks" {
  longest = sketch([(20, 0, 0)]).with_change(1, peg => peg.detour = 999)
  var screen = Screen { app: App.new(longest) }
  text = screen.press_at(20, 0, "+")
  expect text.contains("A detour can add at most 999 ticks. Put the rest on another leg.")
  expect text.contains("A 1019") and screen.app.run.design == longest and screen.app.revision == 0
}

test "t sizes a detour so that the finales coincide, and d flips it" {
  var screen = Screen {}
  expect screen.press(uneven + "t").contains("All 2 finales finish together at tick 36.")
  expect screen.app.run.design.pegs[5].detour == 10
  _ = screen.press("d")
  expect screen.app.run.design.pegs[5].detour == -10
}

test "a detour takes the side that has room" {
  // The upper branch's right is toward the lower branch.
  app = after_typing(" LL LK LL HHHJ LJ LLLLLLL \x1bHHHHHHKKt")
  expect app.run.design.pegs[3].detour == -25 and app.run.grand_ending() is not none
}

test "f or m in a detour resizes it to keep the timing, and one undo takes back both" {
  var screen = Screen {}
  expect screen.press(" LLLL HH" + "+".repeat(12) + "JJj").contains("A 32")
  text = screen.press(each("f", "m"))
  expect screen.app.run.design
    == sketch([(10, 11, 0), (20, 0, 1)]).with_change(2, peg => peg.detour = 5)
  expect text.contains("33 tiles") and text.contains("A 32")

  _ = screen.press("u")
  expect screen.app.run.design == sketch([(20, 0, 0)]).with_change(1, peg => peg.detour = 12)
}

test "t says why it can't help" {
  expect after_typing(uneven + "KKt").notice.starts_with("This branch finishes last")
  expect after_typing(uneven + "HHHKt").notice.starts_with("This leg delays every finale alike.")
  expect after_typing(zigzag + "t").notice.starts_with("Mend the breaks first.")
  expect after_typing(" t").notice.starts_with("Put the cursor on the leg")
}

test "o locks a leg or unlocks it, as one edit" {
  (plain, locked) = (sketch([(10, 0, 0)]), with_locks(sketch([(10, 0, 0)]), [1]))
  expect after_typing(" LL Ho").run.design == locked and after_typing(" LL o").run.design == locked
  expect after_typing(" LL oo").run.design == plain and after_typing(" LL ou").run.design == plain
  expect after_typing(each("o", " o", " LL HHo", " LL Jo")).notice
    == "Put the cursor on a leg first."
}

test "o keeps to a leg that has bowed away from the cursor" {
  bowed = " LLLL HH" + "+".repeat(12)
  expect after_typing(bowed + "o").run.design.is_locked(1)
  expect after_typing(bowed + "oo+").notice == "This detour adds 13 ticks."
}

test "the keys that change a detour refuse a locked leg" {
  locked = after_typing(uneven + "++o")
  app = after_typing(uneven + "++o" + each("+", "=", "-", "d", "t"))
  expect app.notice == "This leg is locked. Press o to unlock it."
  expect app.run.design == locked.run.design and app.revision == locked.revision
}

test "a locked leg can be painted, moved and removed" {
  moved = with_locks(sketch([(5, 2, 0)]), [1]).with_change(1, peg => peg.color = :red)
  expect after_typing(" L o2mjj ").run.design == moved
  expect after_typing(" L o" + each("x", "X")).run.design == sketch([])
}

test "f or m in a locked detour leaves both parts locked, and resizes it" {
  var screen = Screen {}
  text = screen.press(" LLLL HH" + "+".repeat(12) + "oJJj" + each("f", "m"))
  expect screen.app.run.design
    == with_locks(sketch([(10, 11, 0), (20, 0, 1)]), [1, 2]).with_change(2, peg => peg.detour = 5)
  expect text.contains("A 32")
}

test "a locked leg's peg is a square unless it has the pen, and its tiles say that it's locked" {
  var screen = Screen {}
  expect screen.press(" L L o").contains("►⡆ ⡆ ⡆ ⡆ ⡆○⡆ ⡆ ⡆ ⡆ ⡆●⡆")
  text = screen.press("\x1bh")
  expect text.contains("►⡆ ⡆ ⡆ ⡆ ⡆○⡆ ⡆ ⡆ ⡆ ⡆■⡆")
  expect text.contains("This white tile falls at tick 9. (locked)")
  expect not screen.press("H").contains("locked")
}

test "a lock changes no tile, timing or plan, and each description has room for it" (seed: u64) {
  plain = runs.Run.of(tangled(seed))
  var app = App.new(Design.of(plain.design.pegs.map(peg => Peg { ..peg, locked: true })))
  expect app.run.tiles() == plain.tiles() and app.run.toppling.falls == plain.toppling.falls
  expect plan_lines(app.run) == plan_lines(plain)

  for tile in plain.tiles() {
    place_cursor(edit app, Square.under(tile.pose.at))
    described = app.tile_at_cursor() else panic("it's on a tile")
    text = status.at_cursor(app)
    expect text.contains("locked") == (described > 0) and text.char_count() <= 80
    if plain.diagnosis.blame[described] is some(failure) {
      expect text.lower_ascii().contains("break {failure + 1}")
    }
  }
}

test "s shows the plan, which scrolls, and no key edits the design behind it" {
  var screen = Screen {}
  expect screen.press(uneven + "s").contains("TILES TO BRING")
  expect screen.press(" xX\x1b[F").contains("Line 3, from the fork of line 1 to finale B")
  expect screen.press("q").contains("A 36, B 26 (10 early)") and not screen.session.has_quit()
}

test "the example fits the screen, and can be tuned as its hint says" {
  var screen = Screen {}
  expect screen.press("e").contains("Finales: A 48, B 43 (5 early)")
  expect screen.app.camera.zoom is :normal
  expect screen.app.run.tiles().all(tile => screen.app.camera.shows(tile.pose.at))
  expect screen.press("Jt").contains("A grand ending!")
  expect screen.press("e").contains("The example needs an empty floor.")
}

test "T tunes the example, with the cursor on a leg or off it, or a peg in hand" {
  var screen = Screen {}
  text = screen.press("e" + each("", "J", "KKKK", "Jm", "r") + "T")
  expect text.contains("Tuned 2 finales to tick 48.") and text.contains("★ A grand ending!")
}

test "? lists the keys, on one screen" {
  var screen = Screen {}
  text = screen.press("?")
  expect text.contains("Move the cursor.") and text.contains("lines can't cross.")
  expect text.contains("t T") and text.contains("Tune the whole run.")
  expect text.contains("Lock or unlock this leg.") and text.contains("Esc back")
  expect text.lines().any(line => line.starts_with("a ") and line.contains("side show (~)"))
  expect text.contains("Undo. Redo. Quit.")
  expect screen.press("?").contains("Press Space")
}

test "a screen of any size can be drawn" (columns: u8, rows: u8) {
  var screen = Screen { session: ui.Session.new((Int(columns), Int(rows) / 4)) }
  for typed in ["e", "zz.", "?", "?s"] { _ = screen.press(typed) }
  expect screen.app.page is :plan(_)
}
