import ./design { Design }
import ./drawings { roomy, tangled }
import ./floor { Coordinate }
import ./helpers { Scattered, chain, pose_at, scatter, sections_of, sketch, slip }
import ./picture
import ./pose { Pose }

fn gaps_of(design: Design) -> List<(Size, Size)> {
  safety_gaps(Layout.of(design)).map(gap => (gap.first, gap.last))
}

fn worst_accident(setup: Setup, gaps: [Gap]) -> Size { assess(setup, gaps).worst }

fn worst_of(design: Design) -> Size {
  layout = Layout.of(design)
  worst_accident(layout.setup, safety_gaps(layout))
}

test "a line of up to 40 tiles needs no gap, and a longer one is split evenly" {
  expect gaps_of(sketch([(39, 0, 0)])) == [] and gaps_of(sketch([(42, 0, 0)])) == [(20, 22)]
}

test "no slip on a line of any length topples more than 40 tiles" {
  for length in 1..=180 { expect 1 < worst_of(sketch([(length, 0, 0)])) <= 40 }
}

test "a slip doesn't pass a fork or get into a field" {
  forked = sketch([(20, 0, 0), (40, -8, 1), (40, 8, 1)])
  expect gaps_of(forked) == [(14, 16)] and worst_of(forked) == 25

  // The field has 49 tiles, and its spreader 20.
  expect worst_of(forked.with_change(3, peg => peg.picture = picture.samples[0])) == 69
}

test "two branches that can reach each other are still two sections" {
  // The short branch ends beside the long one's second section, or else well clear of it.
  long: List<(Coordinate, Coordinate, Size)> = [(6, 0, 0), (12, -12, 1), (18, -12, 2), (18, 10, 3)]
  expect worst_of(sketch(long + [(17, 0, 1)])) == 19
  expect worst_of(sketch(long + [(14, 0, 1)])) == 19
}

// Returns the tiles that are up while the gaps are open.
fn up_with_gaps_open(setup: Setup, gaps: [Gap]) -> List<Size> {
  carriers = assess(setup, gaps).carriers
  var up = List<Size>()
  for index, tile in setup.tiles {
    is_left_out = carriers.has(index) or gaps.any(gap => gap.first <= index <= gap.last)
    if tile.is_on_floor() and not is_left_out { up.push(index) }
  }

  up
}

test "no slip topples more than the worst accident" (scattered: List<Scattered>, way: Way) {
  setup = scatter(scattered.first_items(30))
  gaps: List<Gap> = if setup.tiles.size > 4 { [Gap { line: 0, first: 2, last: 4 }] } else { [] }
  up = up_with_gaps_open(setup, gaps)
  worst = worst_accident(setup, gaps)
  for pushed in up { expect slip(setup, up, pushed, way).size <= worst }
}

test "no slip topples more while only some of the tiles are up" (
  scattered: List<(Scattered, Bool)>,
  way: Way,
) {
  setup = scatter(scattered.first_items(30).map(each => each.0))
  var up = List<Size>()
  for index, tile in setup.tiles {
    if tile.is_on_floor() and scattered[index].1 { up.push(index) }
  }

  for pushed in up {
    expect slip(setup, up, pushed, way).size <= worst_accident(setup, [])
  }
}

test "a tile that would be shielded counts, since its shield may not be up yet" {
  setup =
    chain([pose_at(19, 11, 202), pose_at(57, 11, 44), pose_at(57, 33, 22), pose_at(19, 33, 44)])
  expect slip(setup, up: [0, 1, 2], pushed: each(0..3), way: :backward).size
    <= worst_accident(setup, [])
}

fn sections_between(layout: Layout, gaps: [Gap]) -> List<Size?> {
  sections_of(layout.setup, tile => gaps.any(gap => gap.first <= tile <= gap.last))
}

test "a drawn design has a gap before each fork and field, and after every 40 tiles" (seed: u64) {
  layout = Layout.of(each(tangled(seed), roomy(seed)))
  gaps = safety_gaps(layout)
  sections = sections_between(layout, gaps)
  for gap in gaps {
    line = layout.lines[gap.line]
    expect line.first <= gap.first and gap.last <= line.last
    expect gap.last - gap.first == min(2, line.last - line.first)
  }

  for line in layout.lines {
    expect line.ending is :stop or sections[line.last] is none
    for tile in line.first..=line.last { expect tile - (sections[tile] else tile) < 40 }
  }
}

test "where lines keep apart, a slip stays in its section, or in the two that leave one fork" (
  seed: u64,
  choice: u16,
) {
  layout = Layout.of(roomy(seed))
  tiles = layout.setup.tiles
  sections = sections_between(layout, safety_gaps(layout))
  up = List.filled_by(tiles.size, tile => Size(tile)).filter(tile => sections[tile] is not none)

  expect assess(layout.setup, safety_gaps(layout)).carriers.is_empty()

  // Each fork's branches stand side by side at first, so those are the likeliest places.
  for pushed in [up[choice % up.size]] + layout.lines.map(line => line.first) {
    own = sections[pushed] else panic("these lines are too long to begin with a gap")
    for way in Way.all {
      for fallen in slip(layout.setup, up, pushed, way) {
        expect sections[fallen] is some(section) and tiles[section].feeder == tiles[own].feeder
      }
    }
  }
}

test "a tile is left out as a carrier only if it touches one that stands in another section" (
  seed: u64,
) {
  layout = Layout.of(tangled(seed))
  tiles = layout.setup.tiles
  gaps = safety_gaps(layout)
  carriers = assess(layout.setup, gaps).carriers

  // A section is named here by what feeds it, which a fork's two branches share.
  names = sections_between(layout, gaps).map(first => tiles[first else return none].feeder else -1)
  up = List.filled_by(tiles.size, tile => Size(tile)).filter(tile => {
    names[tile] is not none and tiles[tile].is_on_floor() and not carriers.has(tile)
  })

  for carrier in carriers {
    expect names[carrier] is not none and tiles[carrier].is_on_floor()
    expect up.any(other => {
      names[other] != names[carrier] and can_meet(tiles[carrier].pose, tiles[other].pose)
    })
  }
}

fn can_meet(one: Pose, other: Pose) -> Bool {
  Way.all.any(
    way => (one.distance_to_hit(way, other) else other.distance_to_hit(way, one)) is not none
  )
}
