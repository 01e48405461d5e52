// The floor is ruled into squares, which the cursor moves by.
import ./vector { Vector, mm }

// The side of a square, which is also the usual distance from one tile to the next.
pub const square = 30 * mm

// The floor is 30 meters across, which is the length of a sports hall.
const edge = 500

pub type Coordinate = Int where -edge <= it <= edge

// A square of the floor, where a peg can go.
pub data Spot { x: Coordinate, y: Coordinate }

pub fn Spot.square(self) -> Square { Square { x: @x, y: @y } }

pub fn Spot.center(self) -> Vector { @square().center() }

// Any square, even one beyond the wall, where a field or a detour may stand tiles.
pub data Square { x: Int, y: Int }

pub fn Square.under(point: Vector) -> Square {
  Square {
    x: (point.x + square / 2).floor_div(square),
    y: (point.y + square / 2).floor_div(square),
  }
}

pub fn Square.center(self) -> Vector { Vector { x: @x * square, y: @y * square } }

// Returns none beyond the wall.
pub fn Square.spot(self) -> Spot? { Spot { x: try Coordinate.of(@x), y: try Coordinate.of(@y) } }

// A move stops at the wall, or where the box from `low` to `high` goes beyond it, at that box.
pub fn Square.shifted(self, right: Int, down: Int, low: Square, high: Square) -> Square {
  Square {
    x: (@x + right).clamp(min(low.x, -edge), max(high.x, edge)),
    y: (@y + down).clamp(min(low.y, -edge), max(high.y, edge)),
  }
}

expect Square.under(Vector { x: 44 * mm, y: -16 * mm }) == Square { x: 1, y: -1 }
expect Square { x: 501, y: 0 }.spot() is none
