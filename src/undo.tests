// Which designs u and U reach, before and after reopening. reopening.tests has the real files.
import random
import ./app { App }
import ./helpers { sketch }
import ./history
import ./random_keys { strokes }
import ./screen { Screen, after_typing }

// Undoes all that it can, and then redoes all that it can. Returns the designs from the oldest.
fn Screen.retrace(self) -> List<Design> {
  var app = copy @app, undone = List<Design>()
  loop {
    app.undo() catch _ { break }
    undone.push(app.run.design)
  }

  var designs: List<Design> = [app.run.design]
  loop {
    app.redo() catch _ { break }
    designs.push(app.run.design)
  }

  expect designs.first_items(undone.size) == undone.reversed()
  designs
}

// Quits and opens the design again, by way of its history's bytes.
fn Screen.reopened(self) -> Screen {
  timeline = @app.timeline()
  saved = history.timeline_at(timeline.present, history.encode([timeline]))
  Screen { app: App.resume(saved else panic("it's this design's")) }
}

test "undo takes the pen back too, and a new edit leaves nothing to redo" {
  expect after_typing(" L L uJ ").run.design == sketch([(5, 0, 0), (10, 5, 1)])
  expect after_typing(" L L uuuUU").run.design == sketch([(5, 0, 0)])
  expect after_typing(" L uJ U").notice == "There's nothing to redo."
}

test "an edit after u keeps what was undone, and the undoing is one edit" {
  var screen = Screen { app: App.new(sketch([(20, 0, 0)])) }
  expect screen.press("LL+++uu-").contains("A 20")
  for tick in [21, 23, 22, 21, 20] { expect screen.press("u").contains("A {tick}") }
  expect screen.press("u").contains("There's nothing to undo.")
}

test "each design that an edit after u has kept comes back with its own pen" {
  (undos, pen) = each<(Int, Size?)>((1, 1), (2, 3), (3, 2), (4, 1), (5, 0), (6, none))
  expect after_typing(" L L L uuJ " + "u".repeat(undos)).pen == pen
}

test "every edit can be undone" (begins_with_example: Bool, choices: List<u8>) {
  var screen = Screen {}

  // The last two strokes are undo and redo themselves.
  typed = (if begins_with_example { "eJ" } else { " " })
    + choices.first_items(15).map(choice => strokes[choice % (strokes.size - 2)]).join("")
  _ = screen.press(typed)
  drawn = screen.app.run.design
  _ = screen.press("u".repeat(typed.size))
  expect screen.app.run.design == Design.empty()
  _ = screen.press("U".repeat(typed.size))
  expect screen.app.run.design == drawn
}

test "whatever is typed, u and U reach every design that I've had" (moves: List<(u8, u8)>) {
  var screen = Screen {}, seen = List<Design>()
  _ = screen.press(" L ")
  for (choice, undos) in moves.first_items(15) {
    for typed in ["u".repeat(undos % 4), strokes[choice % strokes.size]] {
      _ = screen.press(typed)

      // All of a carried peg's moves are one edit.
      if not screen.app.is_carrying() { seen.push_unique(screen.app.run.design) }
    }
  }

  reached = screen.retrace()
  expect seen.all(design => reached.has(design))
}

// On the last peg of a line, most of these edit at every press, and r never does.
const repeating_keys: List<Text> = ["+", "+", "-", "d", "o", "a", "p", "]", "2", "3", "r"]

fn press_count(edit rng: random.Rng) -> Int {
  if rng.chance(0.3) { rng.between(2, 15) } else { 1 }
}

test "after reopening, u takes the last ten edits, and reaches just the last ten streaks' starts" (
  seed: u64,
) {
  var rng = random.new(seed), screen = Screen { app: App.new(sketch([(20, 0, 0)])) }

  // The design from before each edit, and whether that edit began a streak.
  var edits = List<(Design, Bool)>(), last_key = "", has_edited = false
  for _ in 0..rng.between(1, 30) {
    if rng.chance(0.1) { (screen, last_key) = (screen.reopened(), "q") }
    key = repeating_keys[rng.below(repeating_keys.size)]
    if key != last_key { (last_key, has_edited) = (key, false) }
    for _ in 0..press_count(edit rng) {
      before = screen.app.run.design
      _ = screen.press_at(20, 0, key)
      if screen.app.run.design == before { continue }
      edits.push((before, not has_edited))
      has_edited = true
    }
  }

  all = List.filled_by(edits.size, index => index)
  starts = all.filter(index => edits[index].1)
  owed = all.filter(index => all.last_items(10).has(index) or starts.last_items(10).has(index))
  expect screen.reopened().retrace() == owed.map(index => edits[index].0) + [screen.app.run.design]
}

test "one wrong key, held down or not, never costs me my design or one that I'd undone" (
  seed: u64,
) {
  var rng = random.new(seed), screen = Screen { app: App.new(sketch([(20, 0, 0)])) }
  for _ in 0..rng.below(12) {
    keys = repeating_keys + ["u", "u", "u", "U", "U", "U"]
    _ = screen.press_at(20, 0, keys[rng.below(keys.size)].repeat(press_count(edit rng)))
    if rng.chance(0.2) { screen = screen.reopened() }
  }

  // Each edit that's undone here is a streak of its own, so none may be merged with another.
  if screen.app.run.design.is_locked(1) { _ = screen.press_at(20, 0, "o") }
  _ = screen.press_at(20, 0, "+r".repeat(14))
  var mine: List<Design> = [screen.app.run.design]
  for _ in 0..rng.below(15) {
    _ = screen.press("u")
    mine.push(screen.app.run.design)
  }

  for wrong_key in ["+", "p", "o", "m", "X", "u", "U"] {
    var slipped = Screen { app: screen.app }
    _ = slipped.press_at(20, 0, wrong_key.repeat(rng.between(1, 30)))
    reached = slipped.reopened().retrace()
    expect mine.all(design => reached.has(design))
  }
}

test "holding U from the middle of a streak doesn't lose the design that I'd gone back to" {
  var screen = Screen { app: App.new(sketch([(20, 0, 0)])) }
  expect screen.press("LL" + "+".repeat(30) + "u".repeat(25)).contains("A 25")
  mine = screen.app.run.design
  expect screen.press("U".repeat(40)).contains("A 50")
  expect screen.reopened().retrace().has(mine)
}
