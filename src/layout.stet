// Stands tiles along a design. A *line* runs from the starter or a fork to the next fork or an end.
import ./color { Color }
import ./curve { Curve }
import ./design { Design, Peg }
import ./detour { Waypoint, with_detours }
import ./floor { square }
import ./picture { Picture }
import ./pose { Pose, reach }
import ./setup { Setup }
import ./vector { Vector, east, mm, unit }

// A line stops up to this far short of a fork's peg, so that its branches can turn at the peg.
const fork_setback = 120 * mm

// A branch goes straight on for at least this far, so that its first tile faces the fork squarely.
const least_lead = 15 * mm

// A line runs square on to its field for up to this far.
const field_approach = 60 * mm

// From center to center. It leaves a little of the reach spare, since lengths are rounded down.
const widest_spacing = reach - mm / 10

// A field's tiles come right after its line's, and the case holds the last of them.
pub type Ending = stop | fork | field(Size)

// A line's tiles are numbered from `first` to `last`. The last needn't come from `end_peg`, since a
// leg that doubles straight back is rounded away.
pub data Line { first: Size, last: Size, end_peg: Size, ending: Ending }

// The part of the design that a tile comes from. A field belongs to the leg that feeds it, and its
// spreader is the triangle of tiles that widens that line to the picture.
pub data Origin { leg: Size, part: Part }
pub type Part = line | spreader | pixel(Size)

// `origins` has an entry for each tile.
pub type Layout {
  pub readonly setup: Setup = Setup.new(),
  pub readonly origins: List<Origin> = [],
  pub readonly lines: List<Line> = [],
}

// How a branch leaves its fork: the tile that strikes it, and the two points that it starts along.
data Departure { feeder: Size, start: Vector, corner: Vector }

// Lines are stood in the order that they were begun, so where two want the same place, the older
// one gets it.
pub fn Layout.of(design: Design) -> Layout uses nothing {
  branches = design.branches()
  var layout = Layout {}, departures = Map<Size, Departure>()
  for first_peg, peg in design.pegs {
    departure = departures.get(first_peg)
    if departure is none and peg.from is not none { continue }

    var waypoints = route(design, branches, first_peg, departure)
    end_peg = waypoints[waypoints.size - 1].leg
    first = layout.setup.tiles.size
    if branches[end_peg] is [one, other] {
      (fork, lead) = stop_short(edit waypoints)
      feeder = layout.add_line(design, waypoints, departure?.feeder, keeps_last_heading: true)
      (left, right) = left_and_right(design, fork, one, other)
      departures[left] = depart(feeder, fork, lead, aside: -square / 2)
      departures[right] = depart(feeder, fork, lead, aside: square / 2)
      layout.lines.push(Line { first, last: feeder, end_peg, ending: :fork })
    } else if design.pegs[end_peg].picture is some(picture) {
      tip = square_up(edit waypoints)
      last = layout.add_line(design, waypoints, departure?.feeder)
      layout.add_field(tip, picture, end_peg, design.pegs[end_peg].color)
      layout.lines.push(Line { first, last, end_peg, ending: :field(layout.setup.tiles.size - 1) })
    } else {
      last = layout.add_line(design, waypoints, departure?.feeder)
      layout.lines.push(Line { first, last, end_peg, ending: :stop })
    }
  }

  layout
}

// Returns the waypoints of the line that begins with the leg `first_peg`.
fn route(
  design: Design,
  branches: [List<Size>],
  first_peg: Size,
  departure: Departure?,
) -> List<Waypoint> {
  var waypoints = List<Waypoint>(), leg = first_peg
  if departure is some(way_out) {
    waypoints = [Waypoint { at: way_out.start, leg }, Waypoint { at: way_out.corner, leg }]
  }

  loop {
    peg = design.pegs[leg]

    // The starter has no leg, though it may have a detour from before it became the starter.
    waypoints.push(Waypoint {
      at: peg.at.center(),
      leg,
      detour: if leg == 0 { 0 } else { peg.detour },
    })

    [next] = branches[leg] else return waypoints
    leg = next
  }
}

// Pulls the end of a line back from its fork's peg. Returns where the last tile will stand, and how
// far the branches go straight on from their first tiles.
fn stop_short(edit waypoints: List<Waypoint>) -> (Pose, Int) {
  last = waypoints.size - 1
  approach = waypoints[last].at.minus(waypoints[last - 1].at)
  heading = approach.direction() else east
  setback = min(approach.length() / 2, fork_setback)
  waypoints[last].at = waypoints[last].at.moved(heading, -setback)
  (Pose { at: waypoints[last].at, heading }, max(setback - square, least_lead))
}

// A field falls along the floor's squares, so this bends the end of its line to the nearest of the
// four ways. Returns where the line's last tile will stand.
fn square_up(edit waypoints: List<Waypoint>) -> Pose {
  last = waypoints.size - 1
  tip = waypoints[last]
  if last == 0 { return Pose { at: tip.at, heading: east } }

  approach = tip.at.minus(waypoints[last - 1].at)
  heading = if approach.y.abs() > approach.x.abs() {
    Vector { x: 0, y: approach.y.sign() * unit }
  } else {
    Vector { x: if approach.x < 0 { -unit } else { unit }, y: 0 }
  }

  lead = min(approach.length() / 3, field_approach)
  waypoints[last].at = tip.at.moved(heading, -lead)
  waypoints.push(Waypoint { ..tip, detour: 0 })
  Pose { at: tip.at, heading }
}

// Sorts a fork's two branches so that they don't cross.
fn left_and_right(design: Design, fork: Pose, one: Size, other: Size) -> (Size, Size) {
  first = bearing(fork, design.pegs[one].at.center())
  second = bearing(fork, design.pegs[other].at.center())
  if first <= second { (one, other) } else { (other, one) }
}

// Returns a number that grows with how far to the right a tile would have to turn to face a point.
fn bearing(from: Pose, point: Vector) -> Int {
  direction = point.minus(from.at).direction() else from.heading
  turn = unit * unit - direction.dot(from.heading)
  if direction.dot(from.heading.right()) < 0 { -turn } else { turn }
}

// The branches' first tiles stand side by side, and the fork's tile strikes half of each.
fn depart(feeder: Size, fork: Pose, lead: Int, aside: Int) -> Departure {
  start = fork.at.moved(fork.heading, square).moved(fork.heading.right(), aside)
  Departure { feeder, start, corner: start.moved(fork.heading, lead) }
}

fn curve_through(waypoints: [Waypoint]) -> Curve {
  Curve.through(waypoints.map(waypoint => waypoint.at))
}

// Returns how many even gaps come closest to a square each. Detours are counted and not measured,
// so that each delays its branch by exactly the ticks that it says.
fn gap_count(waypoints: [Waypoint]) -> Int {
  (curve_through(waypoints).length() + square / 2) / square
    + waypoints.sum(waypoint => waypoint.detour.abs())
}

// Returns the waypoints that a line's tiles follow, and the curve through them. Beside a sharp turn
// even a flat bow is long, since it leaves less room to round the corner. If that would put the
// tiles out of each other's reach, the line goes without its bows, and they stand closer instead.
fn course(direct: [Waypoint], gaps: Int, keeps_last_heading: Bool) -> (List<Waypoint>, Curve) {
  bowed = with_detours(direct, keeps_last_heading)
  curve = curve_through(bowed)
  if curve.length() < gaps * widest_spacing {
    (bowed, curve)
  } else {
    (direct, curve_through(direct))
  }
}

// Returns the line's last tile.
fn Layout.add_line(
  edit self,
  design: Design,
  direct: [Waypoint],
  feeder: Size?,
  keeps_last_heading: Bool = false,
) -> Size {
  gaps = gap_count(direct)
  (waypoints, curve) = course(direct, gaps, keeps_last_heading)
  first = @setup.tiles.size
  var previous = feeder
  for step in 0..=gaps {
    distance = if step == 0 { 0 } else { curve.length() * step / gaps }
    leg = waypoints[curve.waypoint_ahead(distance)].leg
    previous = @setup.add(curve.pose_at(distance), design.pegs[leg].color, previous)
    @origins.push(Origin { leg, part: :line })
  }

  first + gaps
}

// The tile that was added last is the field's tip. Each row has one more tile than the one before,
// until they're as wide as the picture.
fn Layout.add_field(edit self, tip: Pose, picture: Picture, leg: Size, spreader_color: Color) {
  (across, depth) = if tip.heading.y == 0 {
    (picture.rows, picture.columns)
  } else {
    (picture.columns, picture.rows)
  }

  middle = tip.at.moved(tip.heading, (across - 1 + depth / 2) * square)
  for row in 1..across - 1 + depth {
    previous_count = min(row, across)
    previous_first = @setup.tiles.size - previous_count
    count = min(row + 1, across)
    for place in 0..count {
      aside = (2 * place - (count - 1)) * square / 2
      at = tip.at.moved(tip.heading, row * square).moved(tip.heading.right(), aside)
      pixel = picture.pixel_at((at.x - middle.x) / square, (at.y - middle.y) / square)
      (color, part) = if pixel is some(index) {
        (picture.pixels[index], Part.pixel(index))
      } else {
        (spreader_color, Part.spreader)
      }

      feeder = previous_first + min(place, previous_count - 1)
      _ = @setup.add(Pose { at, heading: tip.heading }, color, feeder)
      @origins.push(Origin { leg, part })
    }
  }
}
