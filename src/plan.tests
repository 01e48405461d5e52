import ./design { Design, Peg }
import ./drawings { cornered, tangled, with_some_side_shows, working }
import ./floor { Coordinate, Spot }
import ./helpers { sections_of, sketch, slip, three_branches, with_side_shows }
import ./picture
import ./pose { Way, height, width }

fn plan_of(design: Design) -> Text { plan_lines(Run.of(design)).join("\n") }

test "a plan has the counts, the timings, the gaps and the places" {
  design = sketch([(10, 0, 0), (16, -3, 1), (16, 3, 1)])
    .with_change(2, peg => (peg.color, peg.picture) = (:green, picture.samples[3].resized(3, 3)))
  part = each(
    "Clear 72.0 by 33.0 cm of floor",
    "17 white (W)\n      3 orange (O)\n      3 yellow (Y)\n     15 green (G)\n     38 in all",
    "A finishes at tick 20\n  B finishes at tick 16 (4 early)\n\nMAP",
    "► ⡆ ⡆ ⡆ ⡆ 1 ⡆",
    "topple at most 11 tiles.",
    "1. Line 1, tiles 5 to 7, from (18.0, 18.0): 3 white",
    "Line 1, from the starter to a fork: 7 white\n    Leave about 22 mm between tiles.",
    "#1 (6.0, 18.0)    #5 (18.0, 18.0)   #7 (24.0, 18.0)",
    "Line 2, from the fork of line 1 to finale A: 10 green",
    "Then a triangle of 2 green",
    "with its top left at (60.0, 6.0)",
    "      O O O\n      Y Y Y\n      G G G",
    "Line 3, from the fork of line 1 to finale B: 10 white",
  )

  expect plan_of(design).contains(part)
}

test "the floor to clear ends 6 cm beyond the tiles, and places are measured from its corner" {
  part = each("Clear 42.0 by 12.0 cm of floor", "#1 (6.0, 6.0)", "#11 (36.0, 6.0)")
  expect plan_of(sketch([(10, 0, 0)])).contains(part)
}

test "a plan warns of breaks, and doesn't count tiles that have no room" {
  crossing = sketch([(6, 0, 0), (40, 0, 1), (12, 6, 1), (20, 6, 3), (20, -8, 4)])
  text = plan_of(crossing)
  wished_for = Run.of(crossing).tiles().size
  expect text.contains("B never finishes") and text.contains("MEND THESE FIRST\n  Break 1 at (")
  expect text.contains("cut off by the white line, which is in the way.")
  expect text.contains("1 with no room") and text.contains(" {wished_for - 1} in all")
}

test "an empty design and a lone starter have plans" {
  expect plan_of(Design.empty()) == "There's nothing to set up yet."
  expect plan_of(sketch([])).contains("The run is too short to need any.")
}

// Returns the lines under a heading of the plan.
fn section_of(plan: [Text], title: Str) -> List<Text> {
  body = plan[1 + (plan.find(title) else return [])..]
  body[..body.find_where(line => not line.starts_with("  ") and not line.is_empty()) else body.size]
    .filter(line => not line.is_empty())
    .map(line => Text(line.trim()))
}

fn numbers_in(text: Str) -> List<Int> {
  text.split_in(separators).filter_map(word => word.to_int())
}

const separators = ascii_set(" ,.")

test "finales that coincide get no announcement if tiles that fall out of turn outlast them" {
  design = sketch([(-3, 6, 0), (-7, 17, 1), (-4, 9, 2), (-3, 9, 1)])
  plan = plan_lines(Run.of(design.with_change(2, peg => peg.detour = -1)))
  expect section_of(plan, "FINALES") == ["A finishes at tick 9", "B finishes at tick 9"]
  expect section_of(plan, "MEND THESE FIRST") == ["At (7.0, 46.6), this turn is too tight."]
}

test "the printed counts are those of the tiles on the floor" (seed: u64) {
  run = Run.of(tangled(seed))
  standing = run.tiles().filter(tile => tile.crowded_by is none)
  var expected = List<Text>()
  for color in Color.all {
    count = standing.count(tile => tile.color == color)
    if count > 0 { expected.push("{count} {color.name} ({color.letter})") }
  }

  expect section_of(plan_lines(run), "TILES TO BRING") == expected + ["{standing.size} in all"]
}

test "the plan lists each break, and the tiles that they leave standing add up" (seed: u64) {
  run = Run.of(tangled(seed))
  breaks = section_of(plan_lines(run), "MEND THESE FIRST").filter(line => line.starts_with("Break"))
  expect breaks.map(line => numbers_in(line)[0])
    == List.filled_by(run.diagnosis.breaks.size, position => position + 1)
  expect breaks.sum(line => numbers_in(line).last() else panic("it ends with a count"))
    == run.tile_count() - run.toppling.falls.size
}

// Reads the first two lengths in a line of the plan.
fn lengths_in(line: Str) -> Vector {
  lengths = line.split_in(ascii_set(" ,()"))
    .filter(word => word.contains("."))
    .filter_map(word => word.replace(".", "").to_int())
  Vector { x: lengths[0] * mm, y: lengths[1] * mm }
}

test "whichever way a tile falls, it lands on the floor that the plan says to clear" (seed: u64) {
  run = Run.of(if each(true, false) { tangled(seed) } else { cornered(seed) })
  plan = plan_lines(run)
  size = lengths_in(plan[1])
  starter = section_of(plan, "LINES").first_where(line => line.starts_with("#1 "))
    else panic("the first line gives the starter's place")
  corner = run.tiles()[0].pose.at.minus(lengths_in(starter))

  // It pivots on a bottom edge, and its two top corners land farthest away.
  for tile in run.tiles() {
    for way in Way.all {
      top = tile.pose.at.minus(corner).moved(tile.pose.direction(way), thickness / 2 + height)
      for aside in [-width / 2, width / 2] {
        landed = top.moved(tile.pose.heading.right(), aside)
        expect 0 <= landed.x <= size.x and 0 <= landed.y <= size.y
      }
    }
  }
}

// The floor as the plan says to set it up: the tiles that stand while the gaps are open, and the
// first tile of each one's section.
data Unfinished { up: List<Size>, sections: List<Size?> }

fn Unfinished.of(run: Run) -> Unfinished {
  printed = section_of(plan_lines(run), "SAFETY GAPS")
  var in_gaps = Set<Size>()
  for gap in printed.filter(line => line.contains(". Line ")) {
    [_, line, first, last, ..] = numbers_in(gap) else panic("a gap names a line and two tiles")
    for number in first..=last { in_gaps.add(run.layout.lines[line - 1].first + number - 1) }
  }

  (low, _) = run.bounds() else panic("there's a starter")
  var up = List<Size>()
  for index, tile in run.tiles() {
    at = tile.pose.at.minus(low)
    entry = "({centimeters(at.x + 60 * mm)}, {centimeters(at.y + 60 * mm)}) {tile.color.name}"
    if tile.is_on_floor() and not in_gaps.has(index) and not printed.has(entry) { up.push(index) }
  }

  Unfinished { up, sections: sections_of(run.layout.setup, tile => in_gaps.has(tile)) }
}

test "with the printed gaps left open, no slip topples more than the plan says" (seed: u64) {
  run = Run.of(working(seed))
  [_, limit, ..] = section_of(plan_lines(run), "SAFETY GAPS") else {
    expect run.layout.lines.size == 1 and run.tiles().size <= 40
    return
  }

  // The longest slips begin at one end of a section.
  Unfinished { up, sections } = Unfinished.of(run)
  for pushed in up {
    if sections[pushed] == pushed {
      expect slip(run.layout.setup, up, pushed, :forward).size <= numbers_in(limit)[0]
    }

    if pushed + 1 == sections.size or sections[pushed + 1] != sections[pushed] {
      expect slip(run.layout.setup, up, pushed, :backward).size <= numbers_in(limit)[0]
    }
  }
}

test "on a floor that's set up as the plan says, no tile can hit one in another section" (
  seed: u64,
) {
  run = Run.of(tangled(seed))
  tiles = run.tiles()
  Unfinished { up, sections } = Unfinished.of(run)

  // A section is named here by what feeds it, which a fork's two branches share.
  names = sections.map(first => tiles[try first].feeder)
  for one in up {
    for other in up {
      (from, to) = (tiles[one].pose, tiles[other].pose)
      if names[one] == names[other] or (from.at.x - to.at.x).abs() > 100 * mm { continue }
      expect Way.all.all(way => from.distance_to_hit(way, to) is none)
    }
  }
}

// The two branches bend round, and end face to face.
fn head_on() -> Design {
  sketch([(8, 0, 0), (16, -12, 1), (50, -12, 2), (50, -1, 3), (16, 12, 1), (50, 12, 5), (50, 0, 6)])
}

test "a slip at the end of one branch doesn't topple the end of another" {
  run = Run.of(head_on())
  line = run.layout.lines[1]
  fallen = slip(run.layout.setup, Unfinished.of(run).up, line.last - 5, :forward)
  expect fallen.all(tile => tile <= line.last)
}

test "a plan leaves out a tile that would carry a slip past the gaps" {
  // The short branch ends beside the long one's second section, or else well clear of it.
  long: List<(Coordinate, Coordinate, Size)> = [(6, 0, 0), (12, -12, 1), (18, -12, 2), (18, 10, 3)]
  expect plan_of(sketch(long + [(17, 0, 1)]))
    .contains("a slip could jump from one section to another:\n    (57.0, 42.0) white\n\n")
  expect not plan_of(sketch(long + [(14, 0, 1)])).contains("could jump")
}

// Returns the numbers and the names on a plan's map, as a player would read them.
fn map_labels(plan: [Text]) -> List<Text> {
  drawing = section_of(plan, "MAP").filter(line => not line.ends_with(".")).join(" ")
  drawing.char_list()
    .map(glyph => if glyph is '0'..='9' | 'A'..='Z' | '►' | '~' { "{glyph}" } else { " " })
    .join("")
    .words()
    .map(word => Text(word))
}

test "the map shows a gap that's right beside the starter" {
  plan = plan_lines(Run.of(sketch([(4, 0, 0), (12, -6, 1), (120, 6, 1)])))
  expect map_labels(plan).sorted() == ["1", "2", "3", "A", "B", "►"]
}

type Tail = Int where 40 <= it <= 400

// Adds a long line, so that the map shows the rest from farther away.
fn with_tail(design: Design, length: Tail) -> Design {
  branches = design.branches()
  from = List
    .filled_by(design.pegs.size, peg => Size(peg))
    .last_where(peg => design.pegs[peg].picture is none and branches[peg].size < 2)
  design.with_peg(Peg { at: Spot { x: -length, y: length }, from }) catch _ { design }
}

test "each label on the map can be read once, and all are there unless it's crowded" (
  seed: u64,
  length: Tail,
) {
  is_crowded = each(false, true)
  run = Run.of(with_tail(working(seed), if is_crowded { length } else { 40 }))
  expected = List.filled_by(safety_gaps(run.layout).size, gap => "{gap + 1}")
    + run.finales.map(finale => finale.name)
    + ["►"]
  labels = map_labels(plan_lines(run))
  expect labels.has("►") and Set.of(labels).size == labels.size
  expect labels.all(label => expected.has(label))
  expect is_crowded or labels.size == expected.size
}

test "a field's tiles that have no room aren't listed as tiles to stand" {
  // The older line runs down through the middle column of the picture.
  design = sketch([(8, 0, 0), (12, -12, 1), (14, 0, 1), (17, -12, 2), (17, 10, 4)])
    .with_change(3, peg => peg.picture = picture.samples[4])
  expect plan_of(design).contains("      W - W\n      W - W\n      W - W")
}

// Returns the color of each tile that a line of the instructions says to stand.
fn colors_to_stand(instruction: Str) -> List<Color> {
  words = instruction.split_in(ascii_set(" ,:")).filter(word => not word.is_empty())
  if words.all(word => word.size == 1) {
    return words.filter_map(word => Color.all.first_where(color => "{color.letter}" == word))
  }

  var colors = List<Color>()
  for index in 1..words.size {
    (some(count), some(color)) =
      (words[index - 1].to_int(), Color.from_name(words[index])) else continue
    colors.grow_by(count, color)
  }

  colors
}

test "following the instructions for the lines uses just the tiles on the floor" (seed: u64) {
  run = Run.of(tangled(seed))
  used = section_of(plan_lines(run), "LINES").flat_map(line => colors_to_stand(line))
  for color in Color.all {
    expect used.count(other => other == color)
      == run.tiles().count(tile => tile.crowded_by is none and tile.color == color)
  }
}

test "a side show is listed after the finales, and has a ~ on the map" {
  plan = plan_lines(Run.of(with_side_shows(three_branches(), [3])))
  expect section_of(plan, "FINALES") == [
    "A finishes at tick 96",
    "B finishes at tick 86 (10 early)",
    "The side show on line 2 finishes at tick 33",
  ]

  lines = section_of(plan, "LINES")
  expect lines.has("Line 2, from the fork of line 1 to a side show: 27 white")
  expect lines.any(line => line.starts_with("Line 5, from the fork of line 3 to finale B:"))
  expect map_labels(plan).filter(label => label.to_int() is none).sorted() == ["A", "B", "~", "►"]
  expect section_of(plan, "MAP").has("A ~ is a side show.")
}

test "a side show comes after the grand ending, and may never finish or be all that there is" {
  tuned = with_side_shows(three_branches(), [3]).with_change(10, peg => peg.detour = 10)
  expect plan_of(tuned)
    .contains("in a grand ending.\n  The side show on line 2 finishes at tick 33")

  hairpin = with_side_shows(sketch([(10, 0, 0), (0, 1, 1)]), [2])
  expect plan_of(hairpin).contains("FINALES\n  The side show on line 1 never finishes\n\n")
}

// Returns the lines of a plan, without the map or anything else that names a branch's end.
fn without_names(plan: [Text]) -> List<Text> {
  titles = ["TILES TO BRING", "MEND THESE FIRST", "SAFETY GAPS"]
  plan[..3]
    + titles.flat_map(title => section_of(plan, title))
    + section_of(plan, "LINES").map(line => {
      if line.starts_with("Line ") {
        "{line.cut_text(" to ").0}{line.cut(':').1 else ""}"
      } else {
        line
      }
    })
}

test "side shows change no tile or tick, and nothing in the plan but the ends' names" (seed: u64) {
  plain = Run.of(tangled(seed))
  marked = Run.of(with_some_side_shows(plain.design, seed))
  expect marked.tiles() == plain.tiles() and marked.toppling.falls == plain.toppling.falls
  expect without_names(plan_lines(marked)) == without_names(plan_lines(plain))
  expect not plan_lines(plain).any(line => line.contains("side show") or line.contains("~"))
}

test "the plan letters the finales without the side shows, and gives each of those its line" (
  seed: u64,
) {
  plain = Run.of(tangled(seed))
  design = with_some_side_shows(plain.design, seed)
  plan = plan_lines(Run.of(design))
  headings = section_of(plan, "LINES").filter(line => line.starts_with("Line "))
  var finales = List<Text>(), side_shows = List<Text>()
  for index, line in plain.layout.lines {
    end = plain.finales.first_where(finale => finale.peg == line.end_peg) else continue
    timing = if end.finish is some(tick) { "finishes at tick {tick}" } else { "never finishes" }
    if design.pegs[end.peg].side_show {
      expect headings[index].contains(" to a side show: ")
      side_shows.push("The side show on line {index + 1} {timing}")
    } else {
      letter = plain.finales[finales.size].name
      expect headings[index].contains(" to finale {letter}: ")
      finales.push("{letter} {timing}")
    }
  }

  listed = section_of(plan, "FINALES")
    .filter(line => line != together and not line.starts_with("The finales finish at"))
  expect listed.map(line => Text(line.cut_text(" (").0)) == finales + side_shows
}
