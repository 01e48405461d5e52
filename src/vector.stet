// Geometry in whole numbers, so that a design gives the same result on every machine. Lengths are
// in micrometers. As on a screen, x grows to the right and y grows downward.

pub const mm = 1000

// The length of a vector that stands for a direction.
pub const unit = 10_000

pub data Vector { x: Int, y: Int }

pub const east = Vector { x: unit, y: 0 }

pub fn Vector.plus(self, other: Vector) -> Vector { Vector { x: @x + other.x, y: @y + other.y } }

pub fn Vector.minus(self, other: Vector) -> Vector { Vector { x: @x - other.x, y: @y - other.y } }

pub fn Vector.dot(self, other: Vector) -> Int { @x * other.x + @y * other.y }

pub fn Vector.length(self) -> Int { @dot(self).isqrt() }

// Returns this vector after a quarter turn to the right, for someone who looks along it.
pub fn Vector.right(self) -> Vector { Vector { x: -@y, y: @x } }

// The zero vector has no direction.
pub fn Vector.direction(self) -> Vector? {
  length = @length()
  if length == 0 { none } else { Vector { x: @x * unit / length, y: @y * unit / length } }
}

pub fn Vector.moved(self, direction: Vector, distance: Int) -> Vector {
  @plus(Vector { x: direction.x * distance / unit, y: direction.y * distance / unit })
}

// Returns the point that is `part` out of `whole` of the way to `other`.
pub fn Vector.toward(self, other: Vector, part: Int, whole: Int) -> Vector {
  require whole > 0

  Vector { x: @x + (other.x - @x) * part / whole, y: @y + (other.y - @y) * part / whole }
}

expect Vector { x: 3 * mm, y: -4 * mm }.direction() == Vector { x: 6000, y: -8000 }
expect Vector { x: 0, y: 0 }.direction() is none
expect Vector { x: 1, y: 1 }.moved(east.right(), 5) == Vector { x: 1, y: 6 }
expect Vector { x: 0, y: 8 }.toward(Vector { x: 8, y: 0 }, 1, 4) == Vector { x: 2, y: 6 }
