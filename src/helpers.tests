// Shorthand that several modules' tests share.
import ./design { Design, Peg }
import ./floor { Coordinate, Spot }
import ./pose { Pose }
import ./setup { Setup }
import ./vector { Vector, mm, unit }

// A tile at (x, y) in millimeters. Its heading is in degrees, clockwise from the east.
pub fn pose_at(x: Int, y: Int, degrees: Int = 0) -> Pose {
  angle = F64(degrees).to_radians()
  Pose {
    at: Vector { x: x * mm, y: y * mm },
    heading: Vector { x: scaled(angle.cos()), y: scaled(angle.sin()) },
  }
}

fn scaled(ratio: F64) -> Int {
  (ratio * F64(unit)).round().to_int() else panic("it's at most 1")
}

// Stands the tiles in order, each meant to be knocked over by the one before.
pub fn chain(poses: [Pose]) -> Setup {
  var setup = Setup.new(), previous: Size? = none
  for pose in poses { previous = setup.add(pose, :white, previous) }
  setup
}

type Nearby = Int where -4 <= it <= 4

// A generated tile, in an area that's small enough for tiles to meet.
pub data Scattered { x: Nearby, y: Nearby, turn: Nearby, is_reversed: Bool }

pub fn scatter(tiles: [Scattered]) -> Setup {
  chain(tiles.map(tile => {
    pose_at(tile.x * 19, tile.y * 11, tile.turn * 22 + if tile.is_reversed { 180 } else { 0 })
  }))
}

// A design from (x, y, from) for each peg after the starter, which is at (0, 0).
pub fn sketch(pegs: [(Coordinate, Coordinate, Size)]) -> Design {
  starter = Peg { at: Spot { x: 0, y: 0 }, from: none }
  Design.of([starter] + pegs.map(((x, y, from)) => Peg { at: Spot { x, y }, from }))
}
