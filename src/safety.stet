// Safety gaps are tiles that are left out until the very end, so that a slip while setting up
// topples only one section.
import ./layout { Layout, Line }
import ./pose { Way }
import ./setup { Setup }

const gap_tiles = 3
const longest_section = 40

// The tiles from `first` to `last`, which are on the line with this position in the layout.
pub data Gap { line: Size, first: Size, last: Size }

// There's a gap just before each fork and each field, and enough others to keep sections short.
pub fn safety_gaps(layout: Layout) -> List<Gap> {
  var gaps = List<Gap>()
  for number, line in layout.lines {
    size = line.last + 1 - line.first
    closing = if line.ending is :stop { 0 } else { min(gap_tiles, size) }

    // Counting a gap after the last section too makes all the sections alike.
    span = size - closing + gap_tiles
    sections = span.ceil_div(longest_section + gap_tiles)
    for section in 1..sections {
      next = line.first + span * section / sections
      gaps.push(Gap { line: number, first: next - gap_tiles, last: next - 1 })
    }

    if closing > 0 {
      gaps.push(Gap { line: number, first: line.last + 1 - closing, last: line.last })
    }
  }

  gaps
}

// Returns the most tiles that one slip could topple while the gaps are open. This goes by where
// the tiles really stand, since one branch may be within reach of another.
pub fn worst_accident(setup: Setup, gaps: [Gap]) -> Size {
  touching = contacts(with_gaps_open(setup, gaps))
  var is_seen = List.filled(touching.size, false), worst: Size = 0
  for start in 0..touching.size {
    var group_size: Size = 0, waiting: List<Size> = [start]
    while waiting.pop() is some(tile) {
      if is_seen[tile] { continue }
      is_seen[tile] = true
      group_size += 1
      waiting.extend(touching[tile])
    }

    worst = max(worst, group_size)
  }

  worst
}

fn with_gaps_open(setup: Setup, gaps: [Gap]) -> Setup {
  var is_left_out = List.filled(setup.tiles.size, false)
  for gap in gaps {
    for tile in gap.first..=gap.last { is_left_out[tile] = true }
  }

  var rest = Setup.new(), previous: Size? = none
  for index, tile in setup.tiles {
    if tile.is_on_floor() and not is_left_out[index] {
      previous = rest.add(tile.pose, tile.color, previous)
    }
  }

  rest
}

// Returns, for each tile, those that it could strike or be struck by. No tile counts as a shield,
// since it may not have been stood yet.
fn contacts(setup: Setup) -> List<List<Size>> {
  var touching = List.filled(setup.tiles.size, List<Size>())
  for tile in 0..setup.tiles.size {
    for way in Way.all {
      for other in setup.in_path_of(tile, way) {
        touching[tile].push(other)
        touching[other].push(tile)
      }
    }
  }

  touching
}
