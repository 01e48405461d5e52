// Locking a leg, and what the other keys do to one that's locked.
import ./app { App, place_cursor }
import ./design { Design, Peg }
import ./drawings { tangled }
import ./floor { Square }
import ./helpers { sketch, with_locks }
import ./plan { plan_lines }
import ./run { Run }
import ./screen { Screen, after_typing, uneven }
import ./status

test "o locks a leg or unlocks it, as one edit" {
  (plain, locked) = (sketch([(10, 0, 0)]), with_locks(sketch([(10, 0, 0)]), [1]))
  expect after_typing(" LL Ho").run.design == locked and after_typing(" LL o").run.design == locked
  expect after_typing(" LL oo").run.design == plain and after_typing(" LL ou").run.design == plain
  expect after_typing(each("o", " o", " LL HHo", " LL Jo")).notice
    == "Put the cursor on a leg first."
}

test "o keeps to a leg that has bowed away from the cursor" {
  bowed = " LLLL HH" + "+".repeat(12)
  expect after_typing(bowed + "o").run.design.is_locked(1)
  expect after_typing(bowed + "oo+").notice == "This detour adds 13 ticks."
}

test "the keys that change a detour refuse a locked leg" {
  locked = after_typing(uneven + "++o")
  app = after_typing(uneven + "++o" + each("+", "=", "-", "d", "t"))
  expect app.notice == "This leg is locked. Press o to unlock it."
  expect app.run.design == locked.run.design and app.revision == locked.revision
}

test "a locked leg can be painted, moved and removed" {
  moved = with_locks(sketch([(5, 2, 0)]), [1]).with_change(1, peg => peg.color = :red)
  expect after_typing(" L o2mjj ").run.design == moved
  expect after_typing(" L o" + each("x", "X")).run.design == sketch([])
}

test "f or m in a locked detour leaves both parts locked, and resizes it" {
  var screen = Screen {}
  text = screen.press(" LLLL HH" + "+".repeat(12) + "oJJj" + each("f", "m"))
  expect screen.app.run.design
    == with_locks(sketch([(10, 11, 0), (20, 0, 1)]), [1, 2]).with_change(2, peg => peg.detour = 5)
  expect text.contains("A 32")
}

test "a locked leg's peg is a square unless it has the pen, and its tiles say that it's locked" {
  var screen = Screen {}
  expect screen.press(" L L o").contains("►⡆ ⡆ ⡆ ⡆ ⡆○⡆ ⡆ ⡆ ⡆ ⡆●⡆")
  text = screen.press("\x1bh")
  expect text.contains("►⡆ ⡆ ⡆ ⡆ ⡆○⡆ ⡆ ⡆ ⡆ ⡆■⡆")
  expect text.contains("This white tile falls at tick 9. (locked)")
  expect not screen.press("H").contains("locked")
}

test "a lock changes no tile, timing or plan, and each description has room for it" (seed: u64) {
  plain = Run.of(tangled(seed))
  var app = App.new(Design.of(plain.design.pegs.map(peg => Peg { ..peg, locked: true })))
  expect app.run.tiles() == plain.tiles() and app.run.toppling.falls == plain.toppling.falls
  expect plan_lines(app.run) == plan_lines(plain)

  for tile in plain.tiles() {
    place_cursor(edit app, Square.under(tile.pose.at))
    described = app.tile_at_cursor() else panic("it's on a tile")
    text = status.at_cursor(app)
    expect text.contains("locked") == (described > 0) and text.char_count() <= 80
    if plain.diagnosis.blame[described] is some(position) {
      expect text.lower_ascii().contains("break {position + 1}")
    }
  }
}
