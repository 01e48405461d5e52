// The shape of a domino, and how one that falls meets one that stands.
import ./vector { Vector, mm, unit }

pub const height = 48 * mm
pub const width = 24 * mm
pub const thickness = 8 * mm

// How far a falling tile can knock another over, from center to center. Beyond that it would hit
// too low.
pub const reach = 45 * mm

// The least room that fingers need between two tiles.
const clearance = 2 * mm

// A blow counts as one on the face if it's within 40 degrees of square. This is the cosine of that.
const least_alignment = unit * unit * 766 / 1000

// Where a tile stands. `heading` is the way that it's meant to fall, at right angles to its faces.
pub data Pose { at: Vector, heading: Vector }

pub type Way = forward | backward

// A blow on a face sends the tile the given way.
pub type Blow = face(Way) | edge

pub fn Pose.direction(self, way: Way) -> Vector {
  match way {
    :forward => @heading
    :backward => Vector { x: -@heading.x, y: -@heading.y }
  }
}

// Returns what kind of blow this tile takes from one that falls in that direction.
pub fn Pose.blow_from(self, direction: Vector) -> Blow {
  alignment = direction.dot(@heading)
  if alignment >= least_alignment { return :face(:forward) }
  if alignment <= -least_alignment { return :face(:backward) }
  :edge
}

// Returns how far ahead this tile meets `other` as it falls, or none if it misses. It sweeps a lane
// as wide as itself, and five points across the other tile are tried against that.
pub fn Pose.distance_to_hit(self, way: Way, other: Pose) -> Int? {
  direction = @direction(way)
  var nearest: Int? = none
  for quarter in -2..=2 {
    point = other.at.minus(@at).moved(other.heading.right(), quarter * width / 4)
    ahead = point.dot(direction) / unit
    aside = point.dot(direction.right()) / unit
    if 0 < ahead <= reach and aside.abs() <= width / 2 { nearest = min(ahead, nearest else ahead) }
  }

  nearest
}

// Returns whether two tiles are too close for both to stand. Two rectangles are apart just when
// there's a gap between them along a side of one.
pub fn Pose.crowds(self, other: Pose) -> Bool {
  [@heading, @heading.right(), other.heading, other.heading.right()].all(axis => {
    apart = other.at.minus(@at).dot(axis).abs() / unit
    apart < @extent(axis) + other.extent(axis) + clearance
  })
}

// Returns how far the tile's foot extends from its center, along an axis.
fn Pose.extent(self, axis: Vector) -> Int {
  along = @heading.dot(axis).abs() * thickness
  across = @heading.right().dot(axis).abs() * width
  (along + across) / (2 * unit * unit)
}
