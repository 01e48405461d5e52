// The setup plan: what a player needs on paper to stand the design on a real floor.
import extra/tui { Frame, Style }
import ./camera { Camera, Zoom }
import ./canvas { Canvas }
import ./color { Color }
import ./diagnosis { snag_at }
import ./finale { latest_finish, side_show_sign }
import ./floor { square }
import ./labels { Sheet }
import ./layout { Line }
import ./pose { thickness }
import ./run { Run }
import ./safety { Gap, assess, safety_gaps }
import ./setup { Tile }
import ./vector { Vector, mm }

// The plan gives the place of one tile in this many, and the rest are spaced evenly between those.
const tiles_per_mark = 4
const marks_per_row = 4

// How far the floor to clear goes beyond the tiles' centers, so that they have room to fall.
const floor_margin = 60 * mm

// The map is drawn at the closest zoom at which it fits on a page of this many characters.
const page_columns = 78
const page_rows = 60

// Returns how many tiles of each color the player needs, in the order of `Color.all`.
pub fn color_counts(tiles: [Tile]) -> List<Size> {
  claim result.size == Color.all.size
  claim every color: Color {
    result[Int(color)] == tiles.count(tile => tile.crowded_by is none and tile.color == color)
  }

  // No tile is counted twice, or left off the list.
  claim result.sum() == tiles.count(tile => tile.crowded_by is none)

  var counts = List.filled(Color.all.size, Size(0))
  for tile in tiles {
    if tile.is_on_floor() { counts[Int(tile.color)] += 1 }
  }

  counts
}

// `low` and `high` are the corners of a box around the tiles' centers.
type Plan { run: read Run, gaps: List<Gap>, low: Vector, high: Vector }

pub fn plan_lines(run: Run) -> List<Text> {
  (low, high) = run.bounds() else return ["There's nothing to set up yet."]
  plan = Plan { run, gaps: safety_gaps(run.layout), low, high }
  sections = [
    plan.overview(),
    section("TILES TO BRING", plan.colors()),
    section("FINALES", plan.finales() + plan.side_shows()),
    section("MEND THESE FIRST", plan.trouble()),
    section("MAP", plan.map()),
    section("SAFETY GAPS", plan.safety()),
    section("LINES", plan.lines()),
  ]

  sections.flat_map(lines => lines)
}

fn section(title: Str, lines: [Text]) -> List<Text> {
  if lines.is_empty() { return [] }
  var all: List<Text> = ["", title]
  for line in lines { all.push("  {line}".trim_end()) }
  all
}

fn centimeters(length: Int) -> Text {
  millimeters = (length + mm / 2) / mm
  "{millimeters / 10}.{millimeters % 10}"
}

// Returns the top left and bottom right corners of the tiles' box, with this margin on every side.
fn Plan.corners(self, margin: Int) -> (Vector, Vector) {
  outward = Vector { x: margin, y: margin }
  (@low.minus(outward), @high.plus(outward))
}

fn Plan.place(self, tile: Size) -> Text {
  (corner, _) = @corners(floor_margin)
  at = @run.tiles()[tile].pose.at.minus(corner)
  "({centimeters(at.x)}, {centimeters(at.y)})"
}

fn Plan.overview(self) -> List<Text> {
  (corner, far_corner) = @corners(floor_margin)
  size = far_corner.minus(corner)
  [
    "DOMINO RUN SETUP PLAN",
    "Clear {centimeters(size.x)} by {centimeters(size.y)} cm of floor, for tiles of 48 by 24 by 8 mm.",
    "A place is (right, down) in cm, from the top left corner to a tile's center.",
  ]
}

fn Plan.colors(self) -> List<Text> {
  counts = color_counts(@run.tiles())
  var lines = List<Text>()
  for index, color in Color.all {
    if counts[index] > 0 {
      lines.push("{"{counts[index]}".pad_start(5)} {color.name} ({color.letter})")
    }
  }

  lines + ["{"{counts.sum()}".pad_start(5)} in all"]
}

const together = "They finish together, in a grand ending."

fn Plan.finales(self) -> List<Text> {
  claim if @run.grand_ending() is not none {
    result.size == @run.finales.size + 1 and result[@run.finales.size] == together
  } else if @run.conclusion() is :overrun(overrun) {
    result.size == @run.finales.size + 1 and result[@run.finales.size] == overrun.message()
  } else {
    result.size == @run.finales.size
  }

  latest = latest_finish(@run.finales)
  lines = @run.finales.map(finale => {
    if finale.finish is none {
      "{finale.name} never finishes"
    } else {
      "{finale.name} finishes at tick {finale.timing(latest)}"
    }
  })

  match @run.conclusion() {
    :grand(_) => lines + [together]
    :overrun(overrun) => lines + [overrun.message()]
    :plain => lines
  }
}

fn Plan.side_shows(self) -> List<Text> {
  @run.side_shows().map(end => {
    timing = if end.finish is some(tick) { "finishes at tick {tick}" } else { "never finishes" }
    "The side show on line {end.line + 1} {timing}"
  })
}

fn Plan.trouble(self) -> List<Text> {
  stranded = @run.stranded_counts()
  var lines = List<Text>()
  for position, tile in @run.break_tiles() {
    tiles = stranded[position].with_noun("tile", "tiles")
    lines.push("Break {position + 1} at {@place(tile)} leaves {tiles} standing:")
    lines.push("  {@run.explain(position)}.")
  }

  for tile in @run.other_snags() {
    snag = snag_at(@run.layout.setup, tile) else panic("it was listed for its snag")
    lines.push("At {@place(tile)}, {snag.message}.")
  }

  lines
}

fn Plan.camera(self, zoom: Zoom) -> Camera {
  (corner, far_corner) = @corners(margin: square)
  (left, top) = Camera { zoom }.character_at(corner)
  (columns, rows) = Camera { zoom, left, top }.character_at(far_corner)

  // There's room around the edge for the labels.
  Camera { zoom, left: left - 1, top: top - 1, columns: columns + 5, rows: rows + 3 }
}

fn Plan.map(self) -> List<Text> {
  cameras = Zoom.all.map(zoom => @camera(zoom))
  camera = cameras.first_where(each => each.columns <= page_columns and each.rows <= page_rows)
    else cameras[cameras.size - 1]

  var canvas = Canvas.new(camera), frame = Frame.new((camera.columns, camera.rows))
  for tile in @run.tiles() {
    if tile.is_on_floor() { canvas.draw_standing(tile.pose, tile.color.shade) }
  }

  canvas.paint(edit frame)
  starter = camera.character_at(@run.tiles()[0].pose.at)
  gaps = @gaps.map(gap => camera.character_at(@run.tiles()[(gap.first + gap.last) / 2].pose.at))
  for (column, row) in gaps { frame.put(column, row, "*", Style {}) }
  frame.put(starter.0, starter.1, "►", Style {})

  var sheet = Sheet.new(canvas, gaps)
  sheet.reserve(starter)
  for label in sheet.number(gaps) + sheet.name_ends(@run) { label.put(edit frame, Style {}) }

  drawing = frame.text().trim_end()
  var legend: List<Text> = ["► is the starter, numbers are safety gaps, and letters are finales."]
  if drawing.contains(side_show_sign) { legend.push("A {side_show_sign} is a side show.") }
  if drawing.contains("*") {
    legend.push("A * is a gap too, with its number close by if there's room.")
  }

  legend + drawing.lines().map(line => Text(line))
}

fn Plan.safety(self) -> List<Text> {
  if @gaps.is_empty() { return ["The run is too short to need any."] }
  risk = assess(@run.layout.setup, @gaps)
  worst = risk.worst.with_noun("tile", "tiles")
  var lines: List<Text> = [
    "Leave these tiles out until all the others stand. Till then a slip can",
    "topple at most {worst}. Fill the gap that's nearest the starter last.",
  ]

  for number, gap in @gaps {
    first = @run.layout.lines[gap.line].first
    tiles = "tiles {gap.first - first + 1} to {gap.last - first + 1}"
    lines.push(
      "{number + 1}. Line {gap.line + 1}, {tiles}, from {@place(gap.first)}: {@color_runs(gap.first, gap.last)}"
    )
  }

  if not risk.carriers.is_empty() {
    lines.push("Leave these out too, or a slip could jump from one section to another:")
  }

  for tile in risk.carriers {
    lines.push("  {@place(tile)} {@run.tiles()[tile].color.name}")
  }

  lines
}

// Lists the colors of a range of tiles in order, as in "12 red, 3 blue".
fn Plan.color_runs(self, first: Size, last: Size) -> Text {
  runs = @run.tiles()[first..last + 1].chunks_by(tile => (tile.color, tile.is_on_floor()))
  runs
    .map(
      same => "{same.size} {if same[0].is_on_floor() { same[0].color.name } else { "with no room" }}"
    )
    .join(", ")
}

fn Plan.lines(self) -> List<Text> {
  var destinations = List.filled(@run.layout.lines.size, Text("a fork"))
  for end in @run.ends {
    destinations[end.line] = if end.is_side_show { "a side show" } else { "finale {end.name}" }
  }

  var lines = List<Text>()
  for number, line in @run.layout.lines {
    from = if @run.tiles()[line.first].feeder is some(feeder) {
      "the fork of line {@run.layout.lines.partition_point(earlier => earlier.last < feeder) + 1}"
    } else {
      "the starter"
    }

    to = destinations[number]
    if number > 0 { lines.push("") }
    lines.push("Line {number + 1}, from {from} to {to}: {@color_runs(line.first, line.last)}")
    for detail in @marks(line) + @field(line) { lines.push("  {detail}") }
  }

  lines
}

fn Plan.marks(self, line: Line) -> List<Text> {
  var marks = List<Text>()
  for tile in line.first..=line.last {
    position = tile - line.first
    if position % tiles_per_mark == 0 or tile == line.last {
      marks.push("#{position + 1} {@place(tile)}".pad_end(17))
    }
  }

  rows = marks.chunks(marks_per_row).map(row => row.join(" "))
  if line.first == line.last { return rows }

  var length = 0
  for tile in line.first..line.last {
    length += @run.tiles()[tile + 1].pose.at.minus(@run.tiles()[tile].pose.at).length()
  }

  space = (length / (line.last - line.first) - thickness + mm / 2) / mm
  ["Leave about {space} mm between tiles. These ones stand at:"] + rows
}

fn Plan.field(self, line: Line) -> List<Text> {
  :field(last) = line.ending else return []
  peg = @run.design.pegs[@run.layout.origins[last].leg]
  shown = peg.picture else panic("a field's peg has a picture")
  top_left = @run.layout.origins[line.last..].find_where(origin => origin.part == :pixel(0))
    else panic("a field has every pixel of its picture")

  var spreader_holes = 0, picture_holes = Set<Size>()
  for tile in line.last + 1..=last {
    if @run.tiles()[tile].is_on_floor() { continue }
    if @run.layout.origins[tile].part is :pixel(index) {
      picture_holes.add(index)
    } else {
      spreader_holes += 1
    }
  }

  standing = last - line.last - shown.pixels.size - spreader_holes
  missing = if spreader_holes > 0 { ", {spreader_holes} with no room" } else { "" }
  var lines: List<Text> = [
    "Then a triangle of {standing} {peg.color.name}{missing}: a row of 2, and one more in each row.",
    "Then the picture, as on the map, with its top left at {@place(line.last + top_left)}.",
    "In both, centers are {centimeters(square)} cm apart each way.",
  ]

  if not picture_holes.is_empty() { lines.push("A - is a tile with no room.") }
  for row in shown.lines(picture_holes) {
    lines.push("  " + row.char_list().map(letter => "{letter}").join(" "))
  }

  lines
}
