// Tiles standing on the floor, and which of them each would strike.
import ./color { Color }
import ./pose { Pose, Way }
import ./vector { Vector, mm }

pub data Tile {
  pose: Pose,
  color: Color,
  // The tile that's meant to knock this one over. Only the starter has none.
  feeder: Size?,
  // The tile that left no room for this one. Then this one is only wished for, and isn't on the
  // floor.
  crowded_by: Size? = none,
}

pub fn Tile.is_on_floor(self) -> Bool { @crowded_by is none }

// Two tiles can only touch if their centers are closer than this.
const patch_size = 60 * mm

// A falling tile strikes two at once if neither is more than this much farther than the other.
const slack = 6 * mm

// A tile is known by its position in `tiles`, and the first is the starter. `patches` lists the
// tiles on the floor by where they are, so that finding a tile's neighbors takes the same time in a
// design of any size.
pub type Setup { pub readonly tiles: List<Tile> = [], patches: Map<(Int, Int), List<Size>> = Map() }
  // Following feeders always leads back to the starter.
  claim every index, tile in @tiles {
    if tile.feeder is some(feeder) { feeder < index } else { index == 0 }
  }
  // There's always room for the starter.
  claim @tiles.size == 0 or @stands(0)
  // The patches list all the tiles that are on the floor, and no others.
  claim every _, patch in @patches {
    every index in patch { @stands(index) }
  }
  claim every index, tile in @tiles {
    if @stands(index) {
      @patches.get(patch_of(tile.pose.at)) is some(patch) and patch.has(index)
    }
  }
  // No tile on the floor crowds a neighbor.
  claim every later in 0..@tiles.size {
    every earlier in 0..later {
      if @stands(earlier) and @stands(later) { not clash(@tiles[earlier].pose, @tiles[later].pose) }
    }
  }
  // A tile is left off the floor only for an earlier one that's really in its way.
  claim every index, tile in @tiles {
    if tile.crowded_by is some(other) {
      other < index and @stands(other) and @tiles[other].pose.crowds(tile.pose)
    }
  }

spec fn are_near(a: Vector, b: Vector) -> Bool {
  (a.x - b.x).abs() <= patch_size and (a.y - b.y).abs() <= patch_size
}

// Tiles that aren't near each other can't touch, which a test checks.
spec fn clash(earlier: Pose, later: Pose) -> Bool {
  are_near(earlier.at, later.at) and earlier.crowds(later)
}

// Says that there's a tile with this number, and that there was room for it.
pub spec fn Setup.stands(self, index: Int) -> Bool {
  0 <= index < @tiles.size and @tiles[index].crowded_by is none
}

pub fn Setup.new() -> Setup { Setup {} }

// Stands a tile if there's room for it, and otherwise records what's in its way. Returns its
// number.
pub fn Setup.add(edit self, pose: Pose, color: Color, feeder: Size?) -> Size {
  require if feeder is some(earlier) { earlier < @tiles.size } else { @tiles.is_empty() }

  index = @tiles.size
  crowded_by = @near(pose.at).filter(other => @tiles[other].pose.crowds(pose)).min()
  @tiles.push(Tile { pose, color, feeder, crowded_by })
  if crowded_by is none { @patches.get_or_insert(patch_of(pose.at), []).push(index) }
  index
}

fn patch_of(point: Vector) -> (Int, Int) {
  (point.x.floor_div(patch_size), point.y.floor_div(patch_size))
}

// Returns all the tiles on the floor that are within `patch_size` of a point, and some that aren't.
fn Setup.near(self, point: Vector) -> List<Size> {
  claim every index in result { @stands(index) }
  claim every index, tile in @tiles {
    if @stands(index) and are_near(tile.pose.at, point) { result.has(index) }
  }

  (x, y) = patch_of(point)
  var found = List<Size>()
  for down in -1..=1 {
    for right in -1..=1 {
      if @patches.get((x + right, y + down)) is some(patch) { found.extend(patch) }
    }
  }

  found
}

// Returns the tiles that this one could land on, if those in front of them weren't there.
pub fn Setup.in_path_of(self, index: Size, way: Way) -> List<Size> {
  pose = @tiles[index].pose
  @near(pose.at).filter(other => pose.distance_to_hit(way, @tiles[other].pose) is not none)
}

// Returns the tiles that this one lands on when it falls. Those shield any that are behind them.
pub fn Setup.struck_by(self, index: Size, way: Way) -> List<Size> {
  claim if @stands(index) {
    every other in result {
      @can_hit(index, way, other) and @is_unshielded(index, way, other)
    }
  }

  claim every other in 0..@tiles.size {
    if @lands_on(index, way, other) { result.has(other) }
  }

  pose = @tiles[index].pose
  near = @near(pose.at)
  nearest =
    near.filter_map(other => pose.distance_to_hit(way, @tiles[other].pose)).min() else return []
  var struck = List<Size>()
  prove any rival in near { pose.distance_to_hit(way, @tiles[rival].pose) == nearest }
  for seen, other in near {
    invariant every earlier in near[..seen] {
      if @lands_on(index, way, earlier) { struck.has(earlier) }
    }

    distance = pose.distance_to_hit(way, @tiles[other].pose) else continue
    if distance <= nearest + slack { struck.push(other) }
  }

  struck
}

// Says that both tiles are on the floor, and `other` is in the lane that `index` sweeps as it
// falls.
pub spec fn Setup.can_hit(self, index: Size, way: Way, other: Size) -> Bool {
  @stands(index)
    and @stands(other)
    and @tiles[index].pose.distance_to_hit(way, @tiles[other].pose) is not none
}

// Says that no neighbor of `index` takes the blow that would have hit `other`.
pub spec fn Setup.is_unshielded(self, index: Size, way: Way, other: Size) -> Bool {
  every rival, tile in @tiles {
    not (@shields(index, way, rival, other) and are_near(tile.pose.at, @tiles[index].pose.at))
  }
}

// Says that `other` is a neighbor in the lane that `index` sweeps, and that no tile shields it.
pub spec fn Setup.lands_on(self, index: Size, way: Way, other: Size) -> Bool {
  @can_hit(index, way, other)
    and are_near(@tiles[other].pose.at, @tiles[index].pose.at)
    and every rival in 0..@tiles.size { not @shields(index, way, rival, other) }
}

spec fn Setup.shields(self, index: Size, way: Way, rival: Size, other: Size) -> Bool {
  @can_hit(index, way, rival)
    and @can_hit(index, way, other)
    and @tiles[index].pose.distance_to_hit(way, @tiles[rival].pose) is some(to_rival)
    and @tiles[index].pose.distance_to_hit(way, @tiles[other].pose) is some(to_other)
    and to_rival + slack < to_other
}
