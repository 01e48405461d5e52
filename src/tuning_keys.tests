// The keys that change detours, as the player sees them.
import ./app { App }
import ./helpers { sketch }
import ./screen { Screen, after_typing, uneven, zigzag }

test "+ and - change a detour by a tick, though it bows away from the cursor" {
  var screen = Screen {}
  expect screen.press(uneven).contains("A 36, B 26 (10 early)")
  text = screen.press("+++++++")
  expect text.contains("B 33 (3 early)") and text.contains("This detour adds 7 ticks.")
  expect screen.press("---------").contains("B 26 (10 early)")
}

test "= lengthens a detour too, and - is no edit where there's none" {
  var screen = Screen { app: App.new(sketch([(20, 0, 0)])) }
  expect screen.press_at(20, 0, "=").contains("This detour adds 1 tick.")
  for _ in 0..2 { expect screen.press("-").contains("This leg has no detour.") }
  for tick in [21, 20] { expect screen.press("u").contains("A {tick}") }
  expect screen.press("u").contains("There's nothing to undo.")
}

test "+ refuses to make a detour longer than 999 ticks" {
  longest = sketch([(20, 0, 0)]).with_change(1, peg => peg.detour = 999)
  var screen = Screen { app: App.new(longest) }
  text = screen.press_at(20, 0, "+")
  expect text.contains("A detour can add at most 999 ticks. Put the rest on another leg.")
  expect text.contains("A 1019") and screen.app.run.design == longest and screen.app.revision == 0
}

test "t sizes a detour so that the finales coincide, and d flips it" {
  var screen = Screen {}
  expect screen.press(uneven + "t").contains("All 2 finales finish together at tick 36.")
  expect screen.app.run.design.pegs[5].detour == 10
  _ = screen.press("d")
  expect screen.app.run.design.pegs[5].detour == -10
}

test "a detour takes the side that has room" {
  // The upper branch's right is toward the lower branch.
  app = after_typing(" LL LK LL HHHJ LJ LLLLLLL \x1bHHHHHHKKt")
  expect app.run.design.pegs[3].detour == -25 and app.run.grand_ending() is not none
}

test "f or m in a detour resizes it to keep the timing, and one undo takes back both" {
  var screen = Screen {}
  expect screen.press(" LLLL HH" + "+".repeat(12) + "JJj").contains("A 32")
  text = screen.press(each("f", "m"))
  expect screen.app.run.design
    == sketch([(10, 11, 0), (20, 0, 1)]).with_change(2, peg => peg.detour = 5)
  expect text.contains("33 tiles") and text.contains("A 32")

  _ = screen.press("u")
  expect screen.app.run.design == sketch([(20, 0, 0)]).with_change(1, peg => peg.detour = 12)
}

test "t says why it can't help" {
  expect after_typing(uneven + "KKt").notice.starts_with("This branch finishes last")
  expect after_typing(uneven + "HHHKt").notice.starts_with("This leg delays every finale alike.")
  expect after_typing(zigzag + "t").notice.starts_with("Mend the breaks first.")
  expect after_typing(" t").notice.starts_with("Put the cursor on the leg")
}

test "T tunes the example, with the cursor on a leg or off it, or a peg in hand" {
  var screen = Screen {}
  text = screen.press("e" + each("", "J", "KKKK", "Jm", "r") + "T")
  expect text.contains("Tuned 2 finales to tick 48.") and text.contains("★ A grand ending!")
}
