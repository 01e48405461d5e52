// What the screen and the plan say about how the run ends.
import ./app { App }
import ./design { Peg }
import ./floor { Coordinate, Spot }
import ./helpers { sketch, three_branches, with_side_shows }
import ./plan { plan_lines }
import ./screen { Screen, after_typing }

test "the finales say when they finish, and whether that's together" {
  var screen = Screen {}
  expect screen.press(" LL LK HJ LJ ").contains("All 2 finales finish together at tick 16.")
  expect screen.press("L ").contains("Finales: A 16 (5 early), B 21")
  expect screen.press("p").contains("Finales: A 16 (17 early), B 33")
  expect screen.press("uHj ").contains("Finales: A 16, B never")
}

test "one finale isn't a grand ending" { expect after_typing(" L ").run.grand_ending() is none }

test "it isn't a grand ending if a branch goes on falling after its finale" {
  // The long branch doubles back beside itself, so its end is set off halfway.
  design = sketch([(-3, 6, 0), (-7, 17, 1), (-4, 9, 2), (-3, 9, 1)])
  var screen = Screen { app: App.new(design.with_change(2, peg => peg.detour = -1)) }
  expect screen.app.run.last_tick() == 18 and screen.press("").contains("Finales: A 9, B 9")
}

test "it isn't a grand ending if a side show goes on falling after it, or never falls" {
  tuned = with_side_shows(three_branches(), [3]).with_change(10, peg => peg.detour = 10)
  (x, y, row) = each(
    (93, -10, "All 2 finales finish together at tick 96."),
    (94, -10, "The finales finish at tick 96, but a side show runs until 97."),
    (10, -1, "Finales: A 96, B 96"),
  )

  var screen = Screen { app: App.new(tuned.with_change(3, peg => peg.at = Spot { x, y })) }
  expect screen.press("").contains(row)
}

test "the screen and the plan blame a side show that outlasts finales which coincide" {
  sentence = "The finales finish at tick 86, but a side show runs until 96."
  var screen = Screen { app: App.new(with_side_shows(three_branches(), [8])) }
  text = screen.press_at(25, -10, "t")
  expect text.contains("214 tiles") and text.lines().has(sentence) and not text.contains("★")
  expect plan_lines(screen.app.run).has("  {sentence}")
  expect screen.press("-").lines().has("Finales: A 85 (1 early), B 86")
  expect screen.press_at(90, 0, "umHH ")
    .lines()
    .has("★ A grand ending! All 2 finales finish together at tick 86.")
}

// Two side shows of these lengths leave a trunk, which then forks into finales a tick apart.
fn with_two_side_shows(first: Coordinate, second: Coordinate) -> Design {
  drawn = sketch([
    (10, 0, 0),
    (20, -10, 1),
    (20, -10 - first, 2),
    (30, 0, 1),
    (40, 10, 4),
    (40, 10 + second, 5),
    (50, 0, 4),
    (60, -10, 7),
    (60, 10, 7),
  ])

  with_side_shows(drawn, [3, 6])
}

test "finales that coincide get a star, or the reason for none, on the screen and in the plan" (
  first: u8,
  second: u8,
) {
  var design = with_two_side_shows(5 + first % 50, 5 + second % 30)
  (detour, is_level) = each((1, true), (0, false))
  design = design.with_change(8, peg => peg.detour = detour)
  has_break = each(false, true)
  if has_break {
    design = with_side_shows(design.with_peg(Peg { at: Spot { x: 21, y: -9 }, from: 3 }), [10])
  }

  var screen = Screen { app: App.new(design) }
  run = copy screen.app.run
  expect run.diagnosis.breaks.is_empty() != has_break
  tick = run.finales[0].finish else panic("only a side show has a break")
  late = "The finales finish at tick {tick}, but a side show runs until {run.last_tick()}."
  (row, announcement) = if has_break or not is_level {
    ("Finales: A {tick}", none)
  } else if run.last_tick() > tick {
    (late, some(late))
  } else {
    (Text("★ A grand ending!"), some(Text("They finish together, in a grand ending.")))
  }

  expect screen.press("").lines()[21].starts_with(row)

  // The plan's announcement comes between its two finales and its two side shows.
  plan = plan_lines(run)
  next = plan[(plan.find("FINALES") else panic("it has finales")) + 3].trim()
  expect if announcement is some(line) { next == line } else { next.starts_with("The side show") }
}
