// What has to hold whatever is typed.
import random
import ./design_json
import ./plan { plan_lines }
import ./pose
import ./run { Run }
import ./screen { Screen }

// Several of these draw a leg, so that generated designs grow and tangle.
pub const strokes: List<Text> = [
  "L ",
  "H ",
  "K ",
  "J ",
  "LLj ",
  "JJl ",
  "l ",
  "HfK ",
  "H",
  "K",
  "h",
  "j",
  " ",
  "f",
  "m",
  "x",
  "X",
  "2",
  "p",
  "]",
  "\{",
  "+++",
  "-",
  "d",
  "t",
  "T",
  "o",
  "a",
  "n",
  ".",
  "r",
  "v",
  "z",
  "Z",
  "u",
  "U",
]

pub fn after_strokes(begins_with_example: Bool, choices: [u8]) -> Screen {
  var screen = Screen {}
  _ = screen.press(if begins_with_example { "eJ" } else { " " })
  for choice in choices.first_items(40) { _ = screen.press(strokes[choice % strokes.size]) }
  screen
}

test "whatever is drawn can be set up, and has the same timings after it's saved" (
  begins_with_example: Bool,
  choices: List<u8>,
) {
  run = after_strokes(begins_with_example, choices).app.run
  standing = run.tiles().filter(tile => tile.is_on_floor())
  for index, tile in standing {
    expect not standing[..index].any(
      other => other.pose.at.minus(tile.pose.at).length() < pose.thickness
    )
  }

  reopened = Run.of(design_json.decode(design_json.encode(run.design)))
  expect reopened.design == run.design and reopened.toppling.falls == run.toppling.falls
  expect plan_lines(reopened) == plan_lines(run)
}

test "whatever is typed, the design that's saved is the one that's shown" (
  begins_with_example: Bool,
  choices: List<u8>,
) {
  app = after_strokes(begins_with_example, choices).app
  expect app.timeline().present.value == app.run.design
}

// Generated lists are mostly short, so this plays a few long games too.
test "a long game of random keys never goes wrong" {
  var rng = random.new(u64(each(0..8))), screen = Screen {}
  _ = screen.press("eJ")
  for _ in 0..300 { _ = screen.press(strokes[rng.below(strokes.size)]) }
  run = screen.app.run
  expect run.toppling.falls.size + run.stranded_counts().sum() == run.tile_count()
  expect not plan_lines(run).is_empty()
}
