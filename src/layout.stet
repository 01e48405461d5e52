// Stands tiles along a design. A *line* runs from the starter or a fork to the next fork or an end.
import ./curve { Curve }
import ./design { Design }
import ./floor { square }
import ./pose { Pose }
import ./setup { Setup }
import ./vector { Vector, east, mm, unit }

// A line stops up to this far short of a fork's peg, so that its branches can turn at the peg.
const fork_setback = 120 * mm

// A branch goes straight on for at least this far, so that its first tile faces the fork squarely.
const least_lead = 15 * mm

pub type Ending = stop | fork

// A line's tiles are numbered from `first` to `last`.
pub data Line { first: Size, last: Size, ending: Ending }

// `legs` has, for each tile, the leg of the design that it stands on.
pub type Layout {
  pub readonly setup: Setup = Setup.new(),
  pub readonly legs: List<Size> = [],
  pub readonly lines: List<Line> = [],
}

// A point that a line's curve follows, and the leg that leads to it.
data Waypoint { at: Vector, leg: Size }

// How a branch leaves its fork: the tile that strikes it, and the two points that it starts along.
data Departure { feeder: Size, start: Vector, corner: Vector }

// Lines are stood in the order that they were begun, so where two want the same place, the older
// one gets it.
pub fn Layout.of(design: Design) -> Layout uses nothing {
  branches = design.branches()
  var layout = Layout {}, departures = Map<Size, Departure>()
  for first_peg, peg in design.pegs {
    departure = departures.get(first_peg)
    if departure is none and peg.from is not none { continue }

    var waypoints = route(design, branches, first_peg, departure)
    end_peg = waypoints[waypoints.size - 1].leg
    if branches[end_peg] is [one, other] {
      (fork, lead) = stop_short(edit waypoints)
      feeder = layout.add_line(design, waypoints, departure?.feeder, :fork)
      (left, right) = left_and_right(design, fork, one, other)
      departures[left] = depart(feeder, fork, lead, aside: -square / 2)
      departures[right] = depart(feeder, fork, lead, aside: square / 2)
    } else {
      _ = layout.add_line(design, waypoints, departure?.feeder, :stop)
    }
  }

  layout
}

// Returns the waypoints of the line that begins with the leg `first_peg`.
fn route(
  design: Design,
  branches: [List<Size>],
  first_peg: Size,
  departure: Departure?,
) -> List<Waypoint> {
  var waypoints = List<Waypoint>(), leg = first_peg
  if departure is some(way_out) {
    waypoints = [Waypoint { at: way_out.start, leg }, Waypoint { at: way_out.corner, leg }]
  }

  loop {
    waypoints.push(Waypoint { at: design.pegs[leg].at.center(), leg })
    [next] = branches[leg] else return waypoints
    leg = next
  }
}

// Pulls the end of a line back from its fork's peg. Returns where the last tile will stand, and how
// far the branches go straight on from their first tiles.
fn stop_short(edit waypoints: List<Waypoint>) -> (Pose, Int) {
  last = waypoints.size - 1
  approach = waypoints[last].at.minus(waypoints[last - 1].at)
  heading = approach.direction() else east
  setback = min(approach.length() / 2, fork_setback)
  waypoints[last].at = waypoints[last].at.moved(heading, -setback)
  (Pose { at: waypoints[last].at, heading }, max(setback - square, least_lead))
}

// Sorts a fork's two branches so that they don't cross.
fn left_and_right(design: Design, fork: Pose, one: Size, other: Size) -> (Size, Size) {
  first = bearing(fork, design.pegs[one].at.center())
  second = bearing(fork, design.pegs[other].at.center())
  if first <= second { (one, other) } else { (other, one) }
}

// Returns a number that grows with how far to the right a tile would have to turn to face a point.
fn bearing(from: Pose, point: Vector) -> Int {
  direction = point.minus(from.at).direction() else from.heading
  turn = unit * unit - direction.dot(from.heading)
  if direction.dot(from.heading.right()) < 0 { -turn } else { turn }
}

// The branches' first tiles stand side by side, and the fork's tile strikes half of each.
fn depart(feeder: Size, fork: Pose, lead: Int, aside: Int) -> Departure {
  start = fork.at.moved(fork.heading, square).moved(fork.heading.right(), aside)
  Departure { feeder, start, corner: start.moved(fork.heading, lead) }
}

// Returns how many even gaps along a curve come closest to a square each.
fn gap_count(curve: Curve) -> Int { (curve.length() + square / 2) / square }

// Returns the line's last tile.
fn Layout.add_line(
  edit self,
  design: Design,
  waypoints: [Waypoint],
  feeder: Size?,
  ending: Ending,
) -> Size {
  curve = Curve.through(waypoints.map(waypoint => waypoint.at))
  gaps = gap_count(curve)
  first = @setup.tiles.size
  var previous = feeder
  for step in 0..=gaps {
    distance = if step == 0 { 0 } else { curve.length() * step / gaps }
    leg = waypoints[curve.waypoint_ahead(distance)].leg
    previous = @setup.add(curve.pose_at(distance), design.pegs[leg].color, previous)
    @legs.push(leg)
  }

  @lines.push(Line { first, last: first + gaps, ending })
  first + gaps
}
