// Safety gaps are tiles that are left out until the very end, so that a slip while setting up
// topples only one section.
import ./layout { Layout, Line }
import ./pose { Way }
import ./setup { Setup }

const gap_tiles = 3
const longest_section = 40

// The tiles from `first` to `last`, which are on the line with this position in the layout.
pub data Gap { line: Size, first: Size, last: Size }

// There's a gap just before each fork and each field, and enough others to keep sections short.
pub fn safety_gaps(layout: Layout) -> List<Gap> {
  var gaps = List<Gap>()
  for number, line in layout.lines {
    size = line.last + 1 - line.first
    closing = if line.ending is :stop { 0 } else { min(gap_tiles, size) }

    // Counting a gap after the last section too makes all the sections alike.
    span = size - closing + gap_tiles
    sections = span.ceil_div(longest_section + gap_tiles)
    for section in 1..sections {
      next = line.first + span * section / sections
      gaps.push(Gap { line: number, first: next - gap_tiles, last: next - 1 })
    }

    if closing > 0 {
      gaps.push(Gap { line: number, first: line.last + 1 - closing, last: line.last })
    }
  }

  gaps
}

// `carriers` are the tiles that could carry a slip from one section to another, in spite of the
// gaps, and so have to be left out too. `worst` is the most tiles that one slip could topple then.
pub data Risk { carriers: List<Size>, worst: Size }

// This goes by where the tiles really stand, since one branch may be within reach of another.
pub fn assess(setup: Setup, gaps: [Gap]) -> Risk {
  var is_left_out = List.filled(setup.tiles.size, false)
  for gap in gaps {
    for tile in gap.first..=gap.last { is_left_out[tile] = true }
  }

  touching = contacts(setup, is_left_out)
  carriers = find_carriers(touching, sections(setup, is_left_out))
  Risk { carriers, worst: largest_group(touching, without: carriers) }
}

// Returns, for each tile, those that it could strike or be struck by. No tile counts as a shield,
// since it may not have been stood yet.
fn contacts(setup: Setup, is_left_out: [Bool]) -> List<List<Size>> {
  var touching = List.filled(setup.tiles.size, List<Size>())
  for index, tile in setup.tiles {
    if is_left_out[index] or not tile.is_on_floor() { continue }
    for way in Way.all {
      for other in setup.in_path_of(index, way) {
        if is_left_out[other] { continue }
        touching[index].push(other)
        touching[other].push(index)
      }
    }
  }

  touching
}

fn largest_group(touching: [List<Size>], without: [Size]) -> Size {
  var is_seen = List.filled(touching.size, false), largest: Size = 0
  for tile in without { is_seen[tile] = true }
  for start in 0..touching.size {
    var group_size: Size = 0, waiting: List<Size> = [start]
    while waiting.pop() is some(tile) {
      if is_seen[tile] { continue }
      is_seen[tile] = true
      group_size += 1
      waiting.extend(touching[tile])
    }

    largest = max(largest, group_size)
  }

  largest
}

// Returns each tile's section, which is known by the last tile of the gap before it. So the two
// branches of a fork, which begin side by side, begin in one section.
fn sections(setup: Setup, is_left_out: [Bool]) -> List<Size?> {
  var found = List<Size?>()
  for tile in setup.tiles {
    found.push(match tile.feeder {
      some(feeder) if is_left_out[feeder] => feeder
      some(feeder) => found[feeder]
      none => none
    })
  }

  found
}

// Wherever two sections touch, this picks the later of the two tiles, unless the earlier is picked.
fn find_carriers(touching: [List<Size>], section_of: [Size?]) -> List<Size> {
  var carriers = Set<Size>()
  for tile, others in touching {
    is_carrier = others.any(other => {
      other < tile and section_of[other] != section_of[tile] and not carriers.has(other)
    })

    if is_carrier { carriers.add(tile) }
  }

  carriers.keys()
}
