import ./design { Design }
import ./helpers { sketch }
import ./picture

fn plan_of(design: Design) -> Text { plan_lines(Run.of(design)).join("\n") }

test "a plan has the counts, the timings, the gaps and the places" {
  design = sketch([(10, 0, 0), (16, -3, 1), (16, 3, 1)])
    .with_change(2, peg => (peg.color, peg.picture) = (:green, picture.samples[3].resized(3, 3)))
  part = each(
    "Clear 66.0 by 27.0 cm of floor",
    "17 white (W)\n      3 orange (O)\n      3 yellow (Y)\n     15 green (G)\n     38 in all",
    "A finishes at tick 20\n  B finishes at tick 16 (4 early)\n\nMAP",
    "► ⡆ ⡆ ⡆ ⡆ 1 ⡆",
    "topple at most 11 tiles.",
    "1. Line 1, tiles 5 to 7, from (15.0, 15.0): 3 white",
    "Line 1, from the starter to a fork: 7 white\n    Leave about 22 mm between tiles.",
    "#1 (3.0, 15.0)    #5 (15.0, 15.0)   #7 (21.0, 15.0)",
    "Line 2, from the fork of line 1 to finale A: 10 green",
    "Then a triangle of 2 green",
    "with its top left at (57.0, 3.0)",
    "      O O O\n      Y Y Y\n      G G G",
    "Line 3, from the fork of line 1 to finale B: 10 white",
  )

  expect plan_of(design).contains(part)
}

test "a plan warns of breaks, and doesn't count tiles that have no room" {
  crossing = sketch([(6, 0, 0), (40, 0, 1), (12, 6, 1), (20, 6, 3), (20, -8, 4)])
  text = plan_of(crossing)
  wished_for = Run.of(crossing).tiles().size
  expect text.contains("B never finishes") and text.contains("MEND THESE FIRST\n  Break 1 at (")
  expect text.contains("cut off by the white line, which is in the way.")
  expect text.contains("1 with no room") and text.contains(" {wished_for - 1} in all")
}

test "an empty design and a lone starter have plans" {
  expect plan_of(Design.empty()) == "There's nothing to set up yet."
  expect plan_of(sketch([])).contains("The run is too short to need any.")
}
