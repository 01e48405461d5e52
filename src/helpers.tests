// Shorthand that several modules' tests share.
import ./pose { Pose }
import ./vector { Vector, mm, unit }

// A tile at (x, y) in millimeters. Its heading is in degrees, clockwise from the east.
pub fn pose_at(x: Int, y: Int, degrees: Int = 0) -> Pose {
  angle = F64(degrees).to_radians()
  Pose {
    at: Vector { x: x * mm, y: y * mm },
    heading: Vector { x: scaled(angle.cos()), y: scaled(angle.sin()) },
  }
}

fn scaled(ratio: F64) -> Int {
  (ratio * F64(unit)).round().to_int() else panic("it's at most 1")
}
