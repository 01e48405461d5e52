// A smooth line that follows a list of waypoints, with each corner rounded as widely as there's
// room for.
import ./pose { Pose }
import ./vector { Vector, east, mm, unit }

// The farthest from a corner that its rounding may begin.
const widest_rounding = 150 * mm

// How many straight pieces stand in for the arc at a corner.
const arc_pieces = 12

// A tile faces along the chord that runs this far to each side of it, which hides the joins between
// the pieces.
const half_chord = 5 * mm

// `distances` says how far along the curve each of its points is, and `passes` how far along it
// comes nearest to each waypoint.
pub type Curve { points: List<Vector>, distances: List<Int>, passes: List<Int> }

pub fn Curve.through(waypoints: [Vector]) -> Curve {
  require waypoints.size > 0

  var curve = Curve { points: [waypoints[0]], distances: [0], passes: [0] }
  corners = List.filled_by(waypoints.size, index => corner_at(waypoints, index))
  for index in 1..waypoints.size - 1 {
    corner = corners[index]
    rounding = min(corner.share_of_leg(corners[index - 1]), corner.share_of_leg(corners[index + 1]))
    curve.round(corner, min(rounding, widest_rounding))
  }

  curve.extend_to(waypoints[waypoints.size - 1])
  curve.passes.push(curve.length())
  curve
}

pub fn Curve.length(self) -> Int { @distances[@distances.size - 1] }

// Returns the waypoint that the curve is heading for, at this distance along it.
pub fn Curve.waypoint_ahead(self, distance: Int) -> Size {
  @passes.partition_point(pass => pass < distance)
}

// Where the curve has no direction, as when it's a single point, the tile faces east.
pub fn Curve.pose_at(self, distance: Int) -> Pose {
  require 0 <= distance <= @length()

  behind = @point_at(max(distance - half_chord, 0))
  ahead = @point_at(min(distance + half_chord, @length()))
  Pose { at: @point_at(distance), heading: ahead.minus(behind).direction() else east }
}

fn Curve.point_at(self, distance: Int) -> Vector {
  next = @distances.partition_point(passed => passed < distance)
  if next == 0 { return @points[0] }
  from = @distances[next - 1]
  @points[next - 1].toward(@points[next], distance - from, @distances[next] - from)
}

fn Curve.extend_to(edit self, point: Vector) {
  @distances.push(@length() + point.minus(@points[@points.size - 1]).length())
  @points.push(point)
}

// Adds an arc that begins and ends `rounding` away from the corner. It's the cubic Bézier curve
// that's closest to a circle, which needs no trigonometry.
fn Curve.round(edit self, corner: Corner, rounding: Int) {
  cosine = corner.entry.plus(corner.exit).length() / 2  // of half the turn
  handle = rounding * 4 * cosine / (3 * (unit + cosine))
  controls = [
    corner.at.moved(corner.entry, -rounding),
    corner.at.moved(corner.entry, handle - rounding),
    corner.at.moved(corner.exit, rounding - handle),
    corner.at.moved(corner.exit, rounding),
  ]

  for piece in 0..=arc_pieces {
    @extend_to(bezier(controls, piece))
    if piece == arc_pieces / 2 { @passes.push(@length()) }
  }
}

fn bezier(controls: [Vector; 4], piece: Int) -> Vector {
  var points = controls
  for count in reverse 1..4 {
    for i in 0..count {
      points[i] = points[i].toward(points[i + 1], piece, arc_pieces)
    }
  }

  points[0]
}

// `sharpness` is the tangent of half the turn, which is how much of each leg an arc of a given
// radius takes up.
data Corner { at: Vector, entry: Vector = east, exit: Vector = east, sharpness: Int = 0 }

// The two ends don't turn, and nor does a waypoint that repeats its neighbor.
fn corner_at(waypoints: [Vector], index: Size) -> Corner {
  at = waypoints[index]
  if index == 0 or index == waypoints.size - 1 { return Corner { at } }
  entry = at.minus(waypoints[index - 1]).direction() else return Corner { at }
  exit = waypoints[index + 1].minus(at).direction() else return Corner { at }
  sharpness = entry.minus(exit).length() * unit / max(entry.plus(exit).length(), 1)
  Corner { at, entry, exit, sharpness }
}

// The corners at the two ends of a leg share it so that both could have the same radius.
fn Corner.share_of_leg(self, other: Corner) -> Int {
  if @sharpness == 0 { return 0 }
  other.at.minus(@at).length() * @sharpness / (@sharpness + other.sharpness)
}
