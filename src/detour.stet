// A detour bows a leg out to one side, just far enough to make room for some extra tiles.
import ./curve { Curve }
import ./design { Detour }
import ./floor { square }
import ./vector { Vector, east, mm }

// A point that a line's curve follows, the leg that leads to it, and the detour on the way there.
pub data Waypoint { at: Vector, leg: Size, detour: Detour = 0 }

// Moving a waypoint changes the rounding of no corner that's farther from it than this.
const influence = 4

// Returns the waypoints with two more for each detour. With `keeps_last_heading`, the line still
// ends the way that it did, so that what follows it doesn't move.
pub fn with_detours(waypoints: [Waypoint], keeps_last_heading: Bool) -> List<Waypoint> {
  var result = List<Waypoint>()
  for index, waypoint in waypoints {
    if waypoint.detour != 0 and index > 0 {
      before = result.last_items(influence).map(earlier => earlier.at)
      after = waypoints[index..].first_items(influence).map(later => later.at)
      straightens = keeps_last_heading and index == waypoints.size - 1
      for at in fitted_bow(before, after, waypoint.detour, straightens) {
        result.push(Waypoint { at, leg: waypoint.leg })
      }
    }

    result.push(waypoint)
  }

  result
}

// Finds, by halving, the bow between two runs of waypoints that adds a square for each tile.
fn fitted_bow(
  before: [Vector],
  after: [Vector],
  detour: Detour,
  straightens: Bool,
) -> List<Vector> {
  (from, to) = (before[before.size - 1], after[0])
  extra = detour.abs() * square
  wanted = Curve.through(before + after).length() + extra

  var shallow = 0, deep = extra + to.minus(from).length()
  while deep - shallow > mm / 4 {
    depth = (shallow + deep) / 2
    curve = Curve.through(before + bow(from, to, depth * detour.sign(), straightens) + after)
    if curve.length() < wanted { shallow = depth } else { deep = depth }
  }

  bow(from, to, deep * detour.sign(), straightens)
}

// Returns how long a bow of this depth would be, in the middle of a straight line.
pub fn bow_length(from: Vector, to: Vector, depth: Int) -> Int {
  leg = to.minus(from)
  waypoints =
    [from.minus(leg), from] + bow(from, to, depth, straightens: false) + [to, to.plus(leg)]
  Curve.through(waypoints).length() - 2 * leg.length()
}

// The top of the bow is half as long as the leg, which leaves room to turn however deep it is.
fn bow(from: Vector, to: Vector, depth: Int, straightens: Bool) -> List<Vector> {
  right = (to.minus(from).direction() else east).right()
  end = if straightens { from.toward(to, 4, 5) } else { to }
  top = [1, 3].map(quarters => from.toward(end, quarters, 4).moved(right, depth))
  if straightens { top + [end] } else { top }
}
