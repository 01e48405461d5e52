fn point(x: Int, y: Int) -> Vector { Vector { x: x * mm, y: y * mm } }

fn is_near(a: Vector, b: Vector) -> Bool { a.minus(b).length() < mm }

test "waypoints in a row make a straight line" {
  curve = Curve.through([point(0, 0), point(100, 0), point(300, 0)])
  expect curve.length() == 300 * mm
  expect curve.pose_at(120 * mm) == Pose { at: point(120, 0), heading: east }
  expect [0, 1, 100, 101, 300].map(along => curve.waypoint_ahead(along * mm)) == [0, 1, 1, 2, 2]
}

test "a right angle becomes a quarter of a circle" {
  curve = Curve.through([point(0, 0), point(100, 0), point(100, 100)])
  expect curve.length() / mm == 156 or curve.length() / mm == 157
  at = curve.pose_at(curve.length() * each(0..=10) / 10).at
  expect (at.minus(point(0, 100)).length() - 100 * mm).abs() < mm
}

test "the two corners of a U-turn share its short leg" {
  curve = Curve.through([point(0, 0), point(300, 0), point(300, 120), point(0, 120)])
  expect is_near(curve.pose_at(240 * mm).at, point(240, 0))
  expect is_near(curve.pose_at(curve.length() / 2).at, point(300, 60))
}

test "a single point faces east" {
  expect Curve.through([point(5, 5)]).pose_at(0) == Pose { at: point(5, 5), heading: east }
}

type Small = Int where -3 <= it <= 3

test "any curve joins its ends, and rounding never lengthens it" (rest: List<(Small, Small)>) {
  waypoints = [point(0, 0)] + rest.map(((x, y)) => point(x * 90, y * 90))
  curve = Curve.through(waypoints)
  expect curve.pose_at(0).at == waypoints[0]
  expect is_near(curve.pose_at(curve.length()).at, waypoints[rest.size])

  var straight = 0
  for i in 0..rest.size {
    straight += waypoints[i + 1].minus(waypoints[i]).length() + mm
  }

  expect curve.length() <= straight
  expect curve.waypoint_ahead(curve.length()) < waypoints.size
}
