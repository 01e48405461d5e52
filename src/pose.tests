import ./helpers { pose_at }
import ./vector { east }

fn hit(other: Pose, way: Way = :forward) -> Int? { pose_at(0, 0).distance_to_hit(way, other) }

test "a tile reaches what's ahead of it, up to 45 mm" {
  expect hit(pose_at(30, 0)) == 30 * mm and hit(pose_at(45, 0)) == 45 * mm
  expect hit(pose_at(46, 0)) is none and hit(pose_at(-30, 0)) is none
  expect hit(pose_at(-30, 0), :backward) == 30 * mm and hit(pose_at(30, 0), :backward) is none
}

test "a tile catches both halves of a fork, but not the next column of a field" {
  expect hit(pose_at(30, each(-15, 15))) == 30 * mm
  expect hit(pose_at(30, each(-30, 30))) is none
}

test "a tile that stands sideways is met at its near edge" {
  expect hit(pose_at(50, 0, 90)) == 38 * mm
}

test "a blow is on the face up to 40 degrees from square" {
  expect pose_at(0, 0, each(0, 39, -39)).blow_from(east) == :face(:forward)
  expect pose_at(0, 0, each(180, 141, -141)).blow_from(east) == :face(:backward)
  expect pose_at(0, 0, each(41, -41, 90, 139, -139)).blow_from(east) == :edge
}

test "tiles need 2 mm between them" {
  first = pose_at(0, 0)
  expect first.crowds(pose_at(9, 0)) and not first.crowds(pose_at(10, 0))
  expect first.crowds(pose_at(0, 25)) and not first.crowds(pose_at(0, 26))
  expect first.crowds(pose_at(17, 0, 90)) and not first.crowds(pose_at(18, 0, 90))
}

// Returns points around the rim of a tile's foot.
fn outline(tile: Pose) -> List<Vector> {
  var points = List<Vector>()
  for across in -12..=12 {
    for along in [-4, 4] {
      points.push(tile.at.moved(tile.heading.right(), across * mm).moved(tile.heading, along * mm))
    }
  }

  points
}

type Nearby = Int where -35 <= it <= 35

test "tiles that don't crowd never touch" (x: Nearby, y: Nearby, degrees: u8) {
  other = pose_at(x, y, Int(degrees))
  touches = outline(other).any(point => point.x.abs() <= 4 * mm and point.y.abs() <= 12 * mm)
  expect not touches or pose_at(0, 0).crowds(other)
  expect pose_at(0, 0).crowds(other) == other.crowds(pose_at(0, 0))
}
