// Marking a side show, and what the other keys do to one.
import ./app { App }
import ./helpers { three_branches, with_side_shows }
import ./picture { samples }
import ./screen { Screen, after_typing }

fn with_short_side_show() -> Screen {
  Screen { app: App.new(with_side_shows(three_branches(), [3])) }
}

fn Screen.side_show_ticks(self) -> List<Size?> {
  @app.run.ends.filter(end => end.is_side_show).map(end => end.finish)
}

const three_finales = "Finales: A 33 (63 early), B 96, C 86 (10 early)"

const two_finales = "Finales: A 96, B 86 (10 early)"

test "a makes a branch a side show or a finale again, as one edit, locked or not" {
  (locked, glyph) = each((false, "○"), (true, "■"))
  var screen = Screen { app: App.new(three_branches().with_change(3, peg => peg.locked = locked)) }
  expect screen.press("").contains(three_finales)
  text = screen.press_at(each(25, 30), -10, "a")
  expect text.contains("161 tiles") and text.contains(two_finales) and screen.app.revision == 1
  expect text.contains("This branch is now a side show.")
  expect text.lines().any(line => line.ends_with("{glyph}⡆ ~"))

  restored = screen.press(each("a", "u"))
  expect restored.contains(three_finales) and not restored.contains("~")
}

test "a needs the last leg of a branch" {
  var screen = with_short_side_show()
  (x, y) = each((15, -5), (20, -10), (45, 10), (50, 10), (0, 0), (0, 20))
  expect screen.press_at(x, y, "a").contains("Put the cursor on the last leg of a branch.")
  expect screen.app.revision == 0
  expect after_typing(each("a", " a")).notice == "Put the cursor on the last leg of a branch."
}

test "a keeps to a leg that has bowed away from the cursor" {
  bowed = " LLLL HH" + "+".repeat(12)
  expect after_typing(bowed + "a").run.finales.is_empty()
  expect after_typing(bowed + "aa").notice == "This branch is a finale again."
}

test "t refuses each leg of a side show, even a locked one, and +, - and d work there" {
  var screen = with_short_side_show()
  (x, y) = each((15, -5), (25, -10))
  expect screen.press_at(x, y, "t").contains("This leg leads to no finale.")
    and screen.app.revision == 0
  expect screen.press("ot").contains("This leg leads to no finale.")

  expect screen.press_at(25, -10, "u+").contains("162 tiles") and screen.side_show_ticks() == [34]
  detour = screen.app.run.design.pegs[3].detour
  _ = screen.press("d")
  expect screen.app.run.design.pegs[3].detour == -detour
  expect screen.press("-").contains("161 tiles") and screen.side_show_ticks() == [33]
}

test "with one finale or none left, there's no grand ending and nothing to tune" {
  var screen = with_short_side_show()
  expect screen.press_at(70, 20, "a").lines().has("Finales: A 96")
  expect screen.press("T").contains("Tuning needs at least two finales.")
  text = screen.press_at(80, 0, "aT")
  expect not text.contains("Finales") and text.contains("Tuning needs at least two finales.")
}

test "a side show stays one when its peg is moved, and not when it's drawn on from" {
  var screen = with_short_side_show()
  expect screen.press_at(30, -10, "mL ").contains(two_finales) and screen.side_show_ticks() == [38]
  expect screen.press("uH LL ").contains("Finales: A 43 (53 early), B 96, C 86 (10 early)")

  // The mark doesn't come back with the branch's old length, but only by an undo.
  expect screen.press("x").contains(three_finales)
  expect screen.press("uu").contains(two_finales)
}

test "a side show stays one with a field or without, and a works in that field" {
  var screen = with_short_side_show()
  text = screen.press_at(30, -10, "ppppp]}")
  expect screen.app.run.design.pegs[3].picture == samples[4].resized(5, 5)
  expect text.contains("195 tiles")
    and text.contains(two_finales)
    and screen.side_show_ticks() == [41]
  expect screen.press_at(36, -9, "a").contains("A 41 (55 early)")
  expect screen.press("ax").contains(two_finales) and screen.side_show_ticks() == [33]
}
