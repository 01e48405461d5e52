import ./helpers { Scattered, chain, pose_at, scatter }

test "a tile with no room isn't stood, and takes no room itself" {
  setup = chain([pose_at(0, 0), pose_at(6, 0), pose_at(12, 0)])
  expect setup.tiles.map(tile => tile.crowded_by) == [none, 0, none]
  expect setup.struck_by(0, :forward) == [2]
}

test "a near tile shields a far one, but two side by side are both struck" {
  expect chain([pose_at(0, 0), pose_at(20, 0), pose_at(40, 0)]).struck_by(0, :forward) == [1]
  expect chain([pose_at(0, 0), pose_at(30, -15), pose_at(32, 15)]).struck_by(0, :forward) == [1, 2]
}

test "a tile is stood just when no earlier one on the floor crowds it" (
  scattered: List<Scattered>,
) {
  tiles = scatter(scattered).tiles
  for index, tile in tiles {
    in_the_way =
      tiles[..index].find_where(other => other.is_on_floor() and other.pose.crowds(tile.pose))
    expect tile.crowded_by == in_the_way
  }
}

test "tiles that are more than a patch apart can't crowd or hit each other" {
  center = pose_at(0, 0, 10 * each(0..9))
  for degrees in 0..180 by 5 {
    for aside in -60..=60 by 3 {
      other = pose_at(patch_size / mm + 1, aside, degrees)
      expect not center.crowds(other) and not other.crowds(center)
      for way in Way.all {
        expect center.distance_to_hit(way, other) is none
        expect other.distance_to_hit(way, center) is none
      }
    }
  }
}

test "the patches find what a search of every tile does" (scattered: List<Scattered>, way: Way) {
  setup = scatter(scattered)
  for index, tile in setup.tiles {
    var hits = List<(Size, Int)>()
    for number, other in setup.tiles {
      distance = tile.pose.distance_to_hit(way, other.pose) else continue
      if other.is_on_floor() { hits.push((number, distance)) }
    }

    unshielded = hits.filter(hit => hits.all(rival => hit.1 <= rival.1 + 6 * mm))
    expect setup.struck_by(index, way).sorted() == unshielded.map(hit => hit.0)
  }
}
