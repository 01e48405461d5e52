// Estimates how long a detour would fit. That's only a guide to what's worth trying, and takes a
// hundredth of the time of a trial.
import ./design { longest_detour }
import ./detour { bow_length }
import ./floor { square }
import ./setup { Tile }
import ./vector { Vector, east, unit }

// How near a detour may come to another line, from center to center.
const clearance = square * 5 / 4

// The tiles this near to the end of a bow are taken to be its own line's, as it rounds a corner.
const corner = square * 7 / 2

// A narrower bow than this is too tight a turn, unless it's very flat.
const deep_bow_width = 6 * square

// Returns the most ticks that seem to fit between two points, to the right and to the left.
pub fn longest_detours(tiles: [Tile], from: Vector, to: Vector) -> [Int; 2] {
  width = to.minus(from).length()
  most = if width < deep_bow_width { max(width / square - 2, 0) } else { longest_detour }
  (right, left) = free_depths(tiles, from, to)
  [min(ticks_in_bow(from, to, right), most), min(ticks_in_bow(from, to, left), most)]
}

fn ticks_in_bow(from: Vector, to: Vector, depth: Int) -> Int {
  max(bow_length(from, to, depth) - to.minus(from).length(), 0) / square
}

// Returns how deep a bow could be on each side, without coming too near to a tile.
fn free_depths(tiles: [Tile], from: Vector, to: Vector) -> (Int, Int) {
  width = to.minus(from).length()
  heading = to.minus(from).direction() else east
  var right = width + longest_detour * square, left = right
  for tile in tiles {
    offset = tile.pose.at.minus(from)
    along = offset.dot(heading) / unit
    from_end = min(along, width - along)
    if from_end <= 0 { continue }

    aside = offset.dot(heading.right()) / unit
    if aside.abs() < square or from_end * from_end + aside * aside < corner * corner { continue }

    // A bow takes a quarter of its width to reach its full depth.
    depth = max(aside.abs() - clearance, 0) * width / min(4 * from_end, width)
    if aside > 0 { right = min(right, depth) } else { left = min(left, depth) }
  }

  (right, left)
}
