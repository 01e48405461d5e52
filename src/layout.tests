import ./drawings { tangled }
import ./floor { Coordinate, Spot }
import ./helpers { sketch }
import ./picture { samples }
import ./topple { topple }

fn all_fall(design: Design) -> Bool {
  setup = Layout.of(design).setup
  topple(setup).falls.size == setup.tiles.size
}

test "a straight line has a tile on each square, in its leg's color" {
  layout = Layout.of(sketch([(2, 0, 0), (4, 0, 1)]).with_change(2, peg => peg.color = :red))
  expect layout.setup.tiles.map(tile => tile.pose.at.x / mm) == [0, 30, 60, 90, 120]
  expect layout.setup.tiles.map(tile => tile.color) == [:white, :white, :white, :red, :red]
  expect layout.origins.map(origin => origin.leg) == [0, 1, 1, 2, 2]
    and layout.lines == [Line { first: 0, last: 4, end_peg: 2, ending: :stop }]
}

test "an empty design has no tiles, and a lone starter has one" {
  expect Layout.of(Design.empty()).setup.tiles.is_empty()
  expect Layout.of(sketch([])).setup.tiles.size == 1
}

test "a straight line of any length and slope falls to its end" {
  for x in -12..=12 {
    for y in 1..=12 { expect all_fall(sketch([(x, y, 0)])) }
  }
}

test "a U-turn works if it's four squares wide, and not if it's two" {
  expect all_fall(sketch([(8, 0, 0), (8, 4, 1), (0, 4, 2)]))
  expect not all_fall(sketch([(8, 0, 0), (8, 2, 1), (0, 2, 2)]))
}

test "a fork sets off both branches, whichever was drawn first" {
  (one, other) =
    each(((16, 0), (14, 6)), ((8, -8), (8, 8)), ((14, -5), (14, 5)), ((16, 3), (10, 8)))
  (first, second) = each((one, other), (other, one))
  design = sketch([(8, 0, 0), (first.0, first.1, 1), (second.0, second.1, 1)])
  expect all_fall(design)
  expect Layout.of(design).lines.map(line => line.ending) == [:fork, :stop, :stop]
}

type Advance = Int where 5 <= it <= 12
type Swerve = Int where -5 <= it <= 5

test "a gentle line falls in order, at gaps of 15 to 37 mm" (legs: List<(Advance, Swerve)>) {
  var pegs = List<(Coordinate, Coordinate, Size)>(), x = 0, y = 0
  for from, (advance, swerve) in legs.first_items(40) {
    (x, y) = (x + advance, y + swerve)
    pegs.push((x, y, from))
  }

  setup = Layout.of(sketch(pegs)).setup
  expect topple(setup).falls.map(fall => fall.tick)
    == List.filled_by(setup.tiles.size, tile => tile)
  for tile in 1..setup.tiles.size {
    gap = setup.tiles[tile].pose.at.minus(setup.tiles[tile - 1].pose.at).length() - pose.thickness
    expect 15 * mm <= gap <= 37 * mm
  }
}

fn with_field(design: Design, shown: Picture) -> Design {
  design.with_change(design.pegs.size - 1, peg => peg.picture = shown)
}

test "a field shows its picture upright, whichever way it falls" {
  (x, y) = each((8, 1), (-8, 3), (2, 8), (0, -8))
  tulip = samples[2].resized(7, 9)
  layout = Layout.of(with_field(sketch([(x, y, 0)]), tulip))
  var shown = List<(Int, Int, Color)>()
  for index, tile in layout.setup.tiles {
    if layout.origins[index].part is :pixel(_) {
      shown.push((tile.pose.at.y, tile.pose.at.x, tile.color))
    }
  }

  expect shown.sorted_by(pixel => (pixel.0, pixel.1)).map(pixel => pixel.2) == tulip.pixels
}

test "a field falls completely, however its line comes in" {
  for x in -6..=6 {
    for y in [-6, -3, 3, 4] { expect all_fall(with_field(sketch([(x, y, 0)]), samples[3])) }
  }

  expect all_fall(with_field(sketch([]), samples[0].resized(99, 99)))
}

test "a field falls a row at each tick" {
  // The tip falls at 4, the spreader's three rows follow, and then the picture's seven.
  run = topple(Layout.of(with_field(sketch([(4, 0, 0)]), samples[3])).setup)
  expect run.falls.size == 5 + (2 + 3 + 4) + 35 and run.falls.last()?.tick == 14
}

fn last_tick(design: Design) -> Size? { topple(Layout.of(design).setup).falls.last()?.tick }

test "a detour delays a stop, a bend, a fork or a field by exactly its ticks" {
  direct = each(
    sketch([(12, 0, 0)]),
    sketch([(12, 0, 0), (22, 4, 1)]),
    sketch([(20, 0, 0), (26, -5, 1), (26, 5, 1)]),
    with_field(sketch([(16, 0, 0)]), samples[4]),
  )

  before = last_tick(direct) else panic("the starter falls")
  for ticks in -40..=40 {
    delayed = direct.with_change(1, peg => peg.detour = ticks)
    expect all_fall(delayed) and last_tick(delayed) == before + ticks.abs()
  }
}

test "a detour bows to its own side, keeps the gaps even and moves nothing after it" {
  direct = sketch([(20, 0, 0), (26, -5, 1), (26, 5, 1)])
  ticks = each(-999, -7, 1, 30)
  layout = Layout.of(direct.with_change(1, peg => peg.detour = ticks))
  poses = layout.setup.tiles.map(tile => tile.pose)
  fork = layout.lines[0].last
  expect poses[fork / 2].at.y.sign() == ticks.sign()
  for tile in 0..fork {
    expect 28 * mm < poses[tile + 1].at.minus(poses[tile].at).length() < 31 * mm
  }

  expect poses[fork + 1..]
    == Layout.of(direct).setup.tiles[fork + 1 - ticks.abs()..].map(tile => tile.pose)
}

test "no two tiles of a drawn design touch, and each tile is in just one line or field" (
  seed: u64,
) {
  layout = Layout.of(tangled(seed))
  standing = layout.setup.tiles.filter(tile => tile.is_on_floor()).map(tile => tile.pose)
  for index, tile in standing {
    expect not standing[..index].any(other => other.crowds(tile))
  }

  var next = 0
  for line in layout.lines {
    expect line.first == next and line.first <= line.last
    next = 1 + if line.ending is :field(last) { last } else { line.last }
  }

  expect next == layout.setup.tiles.size and next == layout.origins.size
}

type Slight = Int where -4 <= it <= 4

fn expect_within_reach(design: Design) {
  layout = Layout.of(design)
  poses = layout.setup.tiles.map(tile => tile.pose)
  for line in layout.lines {
    for tile in line.first..line.last {
      expect poses[tile + 1].at.minus(poses[tile].at).length() <= reach
    }
  }
}

test "however a line turns and bows, each tile is within reach of the next" (
  legs: List<(Swerve, Swerve, Slight)>,
  has_field: Bool,
) {
  var design = sketch([])
  for (x, y, detour) in legs.first_items(6) {
    peg = Peg { at: Spot { x, y }, from: design.pegs.size - 1, detour }
    design = design.with_peg(peg) catch :spot_taken { design }
  }

  expect_within_reach(if has_field { with_field(design, samples[4]) } else { design })
}

test "on every branch of a drawn design, each tile is within reach of the next" (seed: u64) {
  expect_within_reach(tangled(seed))
}

test "a short detour beside a sharp turn doesn't spread its line's tiles out of reach" {
  direct = sketch([(7, 0, 0), (3, 0, 1)])
  delayed = direct.with_change(2, peg => peg.detour = 1)
  expect last_tick(direct) == 3 and all_fall(delayed) and last_tick(delayed) == 4
}

test "a bow that only just fits doesn't put a tile out of reach by a rounding error" {
  var design = sketch([(5, -4, 0), (-1, 4, 1), (4, 3, 2)])
  for index, detour in [1, -4, 1] {
    design = design.with_change(index + 1, peg => peg.detour = detour)
  }

  expect_within_reach(design)
}
