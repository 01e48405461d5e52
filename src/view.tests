// What the screen shows of the floor, and its other pages.
import extra/tui { Frame }
import ./app { place_cursor }
import ./design { Design, Peg }
import ./drawings { tangled }
import ./floor { Spot, Square }
import ./helpers { sketch }
import ./plan { plan_lines }
import ./screen { Screen, after_typing, uneven, zigzag }

fn is_flagged(frame: Frame, at: (Int, Int)) -> Bool {
  var column = 0
  for run in frame.runs()[at.1 + 1] {
    column += run.text.char_count()
    if column > at.0 { return run.style.underline }
  }

  false
}

test "the tiles left standing are flagged, and the place where they failed is numbered" {
  var screen = Screen {}
  expect screen.press(zigzag + "J").contains("20 tiles, 14 left standing, 1 break")
  frame = screen.frame()
  run = screen.app.run
  for index, tile in run.tiles() {
    at = screen.app.camera.character_at(tile.pose.at)
    glyph = frame.text().lines()[at.1 + 1].char_list()[at.0]
    if index == run.diagnosis.breaks[0].tile {
      expect glyph == '1'
    } else if glyph is not '1' | '!' and tile.is_on_floor() {
      expect is_flagged(frame, at) == not run.toppling.has_fallen(index)
    }
  }
}

test "n goes from a standing tile to its break, and then round the other trouble" {
  var screen = Screen {}
  expect screen.press(zigzag).contains("Never falls. Break 1: the turn is too tight.")
  expect screen.press("n").contains("Break 1: the turn is too tight.")
  expect screen.press("n").contains("this turn is too tight, though the run stops before it")
  expect screen.press("n").contains("Break 1")
  expect after_typing(" L n").notice == "Nothing is wrong."
}

test "from any tile that's left standing, n goes to its own break and then on to the next trouble" (
  seed: u64,
  choice: u16,
) {
  var app = App.new(tangled(seed))
  run = copy app.run
  standing = run.tiles().filter_map(tile => {
    at = Square.under(tile.pose.at)
    (at, try run.diagnosis.blame[try run.tile_at(at.center())])
  })

  if standing.is_empty() { return }
  (at, position) = standing[choice % standing.size]
  place_cursor(edit app, at)
  app.visit_trouble()
  expect app.visited == run.diagnosis.breaks[position].tile
  app.visit_trouble()
  expect app.visited == run.trouble_spots()[(position + 1) % run.trouble_spots().size]
}

test "Tab goes round a break and a later tight turn, which the plan lists in that order" {
  var screen = Screen { app: App.new(sketch([(10, 0, 0), (0, 3, 1), (10, 6, 2)])) }
  at_break = "Break 1: the turn is too tight."
  expect screen.press("\t").lines().has(at_break)
  expect screen.press("\t")
    .lines()
    .has("Careful: this turn is too tight, though the run stops before it, at break 1.")
  expect screen.press("\t").lines().has(at_break)
  expect plan_lines(screen.app.run)
    .join("\n")
    .contains(
      "MEND THESE FIRST\n  Break 1 at (23.1, 7.5) leaves 14 tiles standing:\n"
        + "    the turn is too tight.\n  At (14.1, 13.4), this turn is too tight.\n\n"
    )
}

test "v shows the whole design" {
  app = after_typing(" LLLLLLLLLLLL JJJJJ v")
  expect app.camera.zoom is :room and app.run.tiles().all(tile => app.camera.shows(tile.pose.at))
}

type Bow = Int where -1 <= it <= 1

// The longest legs with the longest detours reach farthest, so each detour is all or nothing.
test "every tile of any design is on the screen when it's opened, and after v" (
  corners: List<(Spot, Bow)>,
) {
  var design = Design.empty()
  for (at, bow) in corners.first_items(4) {
    peg = Peg { at, from: Size.of(design.pegs.size - 1), detour: bow * 999 }
    design = design.with_peg(peg) catch :spot_taken { design }
  }

  expect_all_shown(design)
}

test "the widest design that can be drawn fits on the screen" {
  around = sketch([(-500, -500, 0), (500, -500, 1), (500, 500, 2), (-500, 500, 3), (-500, -499, 4)])
  expect_all_shown(Design.of(around.pegs.map(peg => Peg { ..peg, detour: -999 })))
}

fn expect_all_shown(design: Design) {
  var screen = Screen { app: App.new(design) }
  for typed in ["", "ZZLv"] {
    _ = screen.press(typed)
    expect screen.app.run.tiles().all(tile => screen.app.camera.shows(tile.pose.at))
  }
}

test "v shows the break at the far end of a long run" {
  var screen = Screen { app: App.new(sketch([(0, 400, 0), (3, 0, 1)])) }
  _ = screen.press("v")
  [found] = screen.app.run.diagnosis.breaks else panic("the hairpin is too tight")
  expect screen.app.camera.shows(screen.app.run.tiles()[found.tile].pose.at)
}

test "s shows the plan, which scrolls, and no key edits the design behind it" {
  var screen = Screen {}
  expect screen.press(uneven + "s").contains("TILES TO BRING")
  expect screen.press(" xX\x1b[F").contains("Line 3, from the fork of line 1 to finale B")
  expect screen.press("q").contains("A 36, B 26 (10 early)") and not screen.session.has_quit()
}

test "the example fits the screen, and can be tuned as its hint says" {
  var screen = Screen {}
  expect screen.press("e").contains("Finales: A 48, B 43 (5 early)")
  expect screen.app.camera.zoom is :normal
  expect screen.app.run.tiles().all(tile => screen.app.camera.shows(tile.pose.at))
  expect screen.press("Jt").contains("A grand ending!")
  expect screen.press("e").contains("The example needs an empty floor.")
}

test "? lists the keys, on one screen" {
  var screen = Screen {}
  text = screen.press("?")
  expect text.contains("Move the cursor.") and text.contains("lines can't cross.")
  expect text.contains("t T") and text.contains("Tune the whole run.")
  expect text.contains("Lock or unlock this leg.") and text.contains("Esc back")
  expect text.lines().any(line => line.starts_with("a ") and line.contains("side show (~)"))
  expect text.contains("Undo. Redo. Quit.")
  expect screen.press("?").contains("Press Space")
}

test "a screen of any size can be drawn" (columns: u8, rows: u8) {
  var screen = Screen { session: ui.Session.new((Int(columns), Int(rows) / 4)) }
  for typed in ["e", "zz.", "?", "?s"] { _ = screen.press(typed) }
  expect screen.app.page is :plan(_)
}
