// Shorthand that several modules' tests share.
import ./design { Design, Detour, Peg }
import ./floor { Coordinate, Spot }
import ./pose { Pose, Way }
import ./setup { Setup }
import ./topple { topple }
import ./vector { Vector, mm, unit }

// A tile at (x, y) in millimeters. Its heading is in degrees, clockwise from the east.
pub fn pose_at(x: Int, y: Int, degrees: Int = 0) -> Pose {
  angle = F64(degrees).to_radians()
  Pose {
    at: Vector { x: x * mm, y: y * mm },
    heading: Vector { x: scaled(angle.cos()), y: scaled(angle.sin()) },
  }
}

fn scaled(ratio: F64) -> Int {
  (ratio * F64(unit)).round().to_int() else panic("it's at most 1")
}

// Stands the tiles in order, each meant to be knocked over by the one before.
pub fn chain(poses: [Pose]) -> Setup {
  var setup = Setup.new(), previous: Size? = none
  for pose in poses { previous = setup.add(pose, :white, previous) }
  setup
}

type Nearby = Int where -4 <= it <= 4

// A generated tile, in an area that's small enough for tiles to meet.
pub data Scattered { x: Nearby, y: Nearby, turn: Nearby, is_reversed: Bool }

pub fn scatter(tiles: [Scattered]) -> Setup {
  chain(tiles.map(tile => {
    pose_at(tile.x * 19, tile.y * 11, tile.turn * 22 + if tile.is_reversed { 180 } else { 0 })
  }))
}

// A design from (x, y, from) for each peg after the starter, which is at (0, 0).
pub fn sketch(pegs: [(Coordinate, Coordinate, Size)]) -> Design {
  starter = Peg { at: Spot { x: 0, y: 0 }, from: none }
  Design.of([starter] + pegs.map(((x, y, from)) => Peg { at: Spot { x, y }, from }))
}

// One leg, which finishes at tick 20 with no detour.
pub fn plain_line(detour: Detour = 0) -> Design {
  sketch([(20, 0, 0)]).with_change(1, peg => peg.detour = detour)
}

pub fn with_locks(design: Design, legs: [Size]) -> Design {
  var pegs = design.pegs
  for leg in legs { pegs[leg].locked = true }
  Design.of(pegs)
}

pub fn with_side_shows(design: Design, ends: [Size]) -> Design {
  var pegs = design.pegs
  for end in ends { pegs[end].side_show = true }
  Design.of(pegs)
}

// Peg 3 ends a short branch, at tick 33. Legs 4 to 6 lead to a second fork, whose branches end at
// pegs 8 and 10, at ticks 96 and 86.
pub fn three_branches() -> Design {
  sketch([
    (10, 0, 0),
    (20, -10, 1),
    (30, -10, 2),
    (20, 10, 1),
    (40, 10, 4),
    (50, 10, 5),
    (60, 0, 6),
    (90, 0, 7),
    (60, 20, 6),
    (80, 20, 9),
  ])
}

// Returns, for each tile, the first tile of its section, or none if it's in a safety gap.
pub fn sections_of(setup: Setup, is_in_gap: fn(Size) -> Bool) -> List<Size?> {
  var sections = List<Size?>()
  for index, tile in setup.tiles {
    inherited = if tile.feeder is some(feeder) { sections[feeder] } else { none }
    sections.push(if is_in_gap(index) { none } else { inherited else index })
  }

  sections
}

// Stands just the tiles in `up`, pushes one of them, and returns those that fall.
pub fn slip(setup: Setup, up: [Size], pushed: Size, way: Way) -> List<Size> {
  others = up.filter(tile => tile != pushed)
  pose = setup.tiles[pushed].pose
  first = Pose { at: pose.at, heading: pose.direction(way) }
  run = topple(chain([first] + others.map(tile => setup.tiles[tile].pose)))
  run.falls.map(fall => if fall.tile == 0 { pushed } else { others[fall.tile - 1] })
}
