// The floor is ruled into squares, which the cursor moves by.
import ./vector { Vector, mm }

// The side of a square, which is also the usual distance from one tile to the next.
pub const square = 30 * mm

// The floor is 30 meters across, which is the length of a sports hall.
const edge = 500

pub type Coordinate = Int where -edge <= it <= edge

// A square of the floor.
pub data Spot { x: Coordinate, y: Coordinate }

pub fn Spot.center(self) -> Vector { Vector { x: @x * square, y: @y * square } }

// Returns the square that a point is in, or the nearest one if it's beyond the wall.
pub fn Spot.under(point: Vector) -> Spot {
  Spot { x: 0, y: 0 }.shifted(
    (point.x + square / 2).floor_div(square),
    (point.y + square / 2).floor_div(square),
  )
}

// A move stops at the wall.
pub fn Spot.shifted(self, right: Int, down: Int) -> Spot {
  Spot { x: (@x + right).clamp(-edge, edge), y: (@y + down).clamp(-edge, edge) }
}

expect Spot { x: 498, y: 0 }.shifted(5, -1) == Spot { x: 500, y: -1 }
expect Spot.under(Vector { x: 44 * mm, y: -16 * mm }) == Spot { x: 1, y: -1 }
