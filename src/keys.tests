// The keys that move the cursor, draw lines and change fields.
import ./floor { Square }
import ./helpers { sketch }
import ./screen { Screen, after_typing }

test "letters and arrows move the cursor, and leap with Shift" {
  expect after_typing("llj\x1b[A\x1b[A").cursor == Square { x: 2, y: -1 }
  expect after_typing("H\x1b[1;2B").cursor == Square { x: -5, y: 5 }
}

test "the cursor takes longer steps from far away" {
  expect after_typing("zzzl").cursor == Square { x: 8, y: 0 }
  expect after_typing("zzzzzzzzl").cursor == Square { x: 64, y: 0 }
  expect after_typing("zZZZl").cursor == Square { x: 1, y: 0 }
}

// Takes the cursor from the middle of the floor to the east wall.
const to_wall = "zzz" + "L".repeat(13) + "ZZZ"

test "the cursor stops at the wall, or at the last tile beyond it, where no peg can go" {
  expect after_typing(to_wall + "l").cursor == Square { x: 500, y: 0 }

  // The field has a row of 2, and then three rows of 3.
  field = to_wall + "H L ppppp"
  expect after_typing(field + "LL").cursor == Square { x: 504, y: 0 }
  expect picture_after(field + "Lk2") == ["WWR", "WWW", "WWW"]
  expect after_typing(field + "HfLLJ ").notice == "That's beyond the wall, where a peg can't go."
  expect after_typing(field + "mll ").run.design == after_typing(field).run.design
}

test "Space draws a line, and tiles are stood along it" {
  var screen = Screen {}
  expect screen.press("").contains("Press Space to stand the starter,")
  text = screen.press(" L ")
  expect text.contains("►⡆ ⡆ ⡆ ⡆ ⡆●⡆") and text.contains("6 tiles")
  expect text.contains("This white tile falls at tick 5.")
}

test "Enter draws as Space does, and Backspace and Delete remove as x does" {
  var screen = Screen {}
  expect screen.press("\r").contains(" 1 tile ")
  for tiles in [6, 11] { expect screen.press("L\r").contains(" {tiles} tiles") }
  text = screen.press("\x7f")
  expect text.contains(" 6 tiles")
  expect text.contains("Press Space to draw to here, or Esc to lift the pen.")
  expect screen.press("H\x1b[3~").contains(" 1 tile ")
}

test "a second leg from a peg makes a fork" {
  expect after_typing(" LL LK HJ LJ ").run.design == sketch([(10, 0, 0), (15, -5, 1), (15, 5, 1)])
}

test "a key that's refused says why, until the next key" {
  var screen = Screen {}
  expect screen.press(" L \x1bJ ").contains("First press Space on the peg")
  expect screen.press("KH J ").contains("The starter can't be a fork.")
  expect not screen.press("l").contains("can't") and screen.app.run.design == sketch([(5, 0, 0)])
}

test "on bare floor, x, p and ] say where to put the cursor, and make no edit" {
  (key, hint) = each(
    ("x", "Put the cursor on a peg first."),
    ("p", "Put the cursor on the end of a branch first."),
    ("]", "Put the cursor on a picture field first."),
  )

  var screen = Screen { app: App.new(sketch([(20, 0, 0)])) }
  expect screen.press_at(10, 5, key).contains(hint) and screen.app.revision == 0
}

test "f forks a line in the middle of a leg" {
  expect after_typing(" LLL HfLJ ").run.design == sketch([(10, 0, 0), (15, 0, 1), (15, 5, 1)])
  expect after_typing(" L Jf").notice == "Put the cursor on a line first."
}

test "m carries a peg, even over another, and one undo puts it back" {
  expect after_typing(" L L mHjj j").run.design == sketch([(5, 0, 0), (5, 2, 1)])
  expect after_typing(" L L mHjj u").run.design == sketch([(5, 0, 0), (10, 0, 1)])
  expect after_typing(" L mjj L ").run.design == sketch([(5, 2, 0), (10, 2, 1)])
}

test "Esc, Enter or m puts a carried peg down, and does nothing more" {
  var screen = Screen { app: App.new(sketch([(20, 0, 0)])) }
  expect screen.press_at(20, 0, "m")
    .contains("The peg moves with the cursor. Press Space to put it down.")
  _ = screen.press("ll" + each("\x1b", "\r", "m"))
  expect screen.press("l").contains("A 22") and screen.app.run.design == sketch([(22, 0, 0)])
  expect screen.app.pen is none and screen.press("u").contains("A 20")
}

test "another key puts a carried peg down, and then makes an edit of its own" {
  var screen = Screen { app: App.new(sketch([(20, 0, 0)])) }
  moved = sketch([(22, 0, 0)])
  expect screen.press_at(20, 0, "mll2l").contains("A 22")
  expect screen.app.run.design == moved.with_change(1, peg => peg.color = :red)
  expect screen.press("u").contains("A 22") and screen.app.run.design == moved
  expect screen.press("u").contains("A 20")
}

test "m bends a leg where there was no peg" {
  expect after_typing(" LL Hmkk ").run.design == sketch([(5, -2, 0), (10, 0, 1)])
}

test "x removes a peg and X a branch, and drawing goes on from the right peg" {
  expect after_typing(" L L xJ ").run.design == sketch([(5, 0, 0), (10, 5, 1)])
  expect after_typing(" L L HxLL ").run.design == sketch([(10, 0, 0), (15, 0, 1)])
  cut = after_typing(" L L L HhhX")
  expect cut.run.design == sketch([(5, 0, 0)]) and cut.pen is none
}

test "a digit paints the leg under the cursor, and the legs that are drawn next" {
  expect after_typing("6 L L 2L ").run.design.pegs.map(peg => peg.color)
    == [:blue, :blue, :red, :red]
}

fn picture_after(typed: Str) -> List<Text> {
  after_typing(typed).run.design.pegs.last()?.picture?.lines() else []
}

test "p ends a branch with a field, and then goes through the samples" {
  expect picture_after(" L p")[0] == "WRRWRRW"
    and picture_after(" L ppppp") == ["WWW", "WWW", "WWW"]
  expect after_typing(" L L Hp").notice == "A picture field has to be at the end of its branch."
  expect after_typing(" L p J ").notice == "A picture field has to be at the end of its branch."
}

test "a digit paints one tile of a picture" {
  expect picture_after(" L pppppllk2ljj6") == ["RWW", "WWW", "WBW"]
}

test "brackets and braces resize a picture, within its limits" {
  expect picture_after(" L ppppp]]}}\{") == List.filled(5, Text("WWWWWWW"))
  expect after_typing(" L ppppp[").notice == "Each side of a picture has from 3 to 99 tiles."
}

test "] says how large the picture is, and o then finds the leg that feeds it" {
  var screen = Screen { app: App.new(sketch([(20, 0, 0)])) }
  expect screen.press_at(20, 0, "p").contains(" 90 tiles")
  text = screen.press("]")
  expect text.contains(" 104 tiles") and text.contains("The picture is 9 by 7.")
  expect screen.press("o").contains("This leg is now locked.")
  expect screen.press("o").contains("This leg can be tuned again.")
}

test "on a field, x removes just the field and m carries it" {
  expect after_typing(" L pLx").run.design == sketch([(5, 0, 0)])
  expect after_typing(" L pLmjj ").run.design.pegs.map(peg => peg.at.y) == [0, 2]
}
