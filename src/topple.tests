import ./helpers { Scattered, chain, pose_at, scatter }
import ./pose { Pose }

fn ticks(poses: [Pose]) -> List<Size?> {
  run = topple(chain(poses))
  List.filled_by(poses.size, tile => run.fall_of(tile)?.tick)
}

test "a line falls a tile each tick, as far as a gap that's too wide" {
  expect ticks([]) == []
  expect ticks([pose_at(0, 0), pose_at(30, 0), pose_at(60, 0), pose_at(120, 0)]) == [0, 1, 2, none]
}

test "a tile that's struck on its front falls backward" {
  run = topple(chain([pose_at(0, 0), pose_at(30, 0, 180), pose_at(60, 0, 180)]))
  expect run.falls.map(fall => fall.way) == [:forward, :backward, :backward]
}

test "a tile that's struck on its edge stays up" {
  run = topple(chain([pose_at(0, 0), pose_at(35, 0, 90), pose_at(35, 30, 90)]))
  expect run.fates == [:fell(0), :pinned(0), :untouched]
}

// The starter sets off two arms, which bend apart and back, and meet at right angles at the last
// tile. That faces the upper arm. Each arm is delayed by its count of extra tiles.
fn race(upper_extra: Int, lower_extra: Int) -> Fate {
  var poses = [pose_at(0, 0)] + arm(-1, upper_extra) + arm(1, lower_extra)
  poses.push(pose_at(170, 0, 45))
  topple(chain(poses)).fates[poses.size - 1]
}

fn arm(side: Int, extra: Int) -> List<Pose> {
  var poses: List<Pose> = [pose_at(30, side * 15), pose_at(56, side * 24, side * 25)]
  poses.push(pose_at(80, side * 35, side * 15))
  if extra > 0 { poses.push(pose_at(97, side * 37)) }
  poses + [pose_at(114, side * 36, side * -15), pose_at(145, side * 25, side * -45)]
}

test "of two branches that meet, an edge blow cuts the other off only if it comes first" {
  expect race(upper_extra: 1, lower_extra: 0) is :pinned(_)
  expect race(upper_extra: 0, lower_extra: 0) is :fell(_)
  expect race(upper_extra: 0, lower_extra: 1) is :fell(_)
}

// A slow model, which asks at each tick what happens to each tile. The ways of the falls are taken
// from `ways`, since a tile that's struck on both faces at once may go either way.
fn model_ticks(setup: Setup, ways: [Way?]) -> List<Size?> {
  count = setup.tiles.size
  var fell_at = List.filled_by(count, tile => if tile == 0 { Size.of(0) } else { none })
  var is_pinned = List.filled(count, false)
  for tick in 1..count {
    for tile in 0..count {
      if fell_at[tile] is not none or is_pinned[tile] { continue }
      for striker in 0..count {
        if fell_at[striker] != tick - 1 { continue }
        way = ways[striker] else continue
        if not setup.struck_by(striker, way).has(tile) { continue }
        match setup.tiles[tile].pose.blow_from(setup.tiles[striker].pose.direction(way)) {
          :face(_) => fell_at[tile] = tick
          :edge => is_pinned[tile] = true
        }
      }
    }
  }

  fell_at
}

test "every tile falls just when the slow model says" (scattered: List<Scattered>) {
  setup = scatter(scattered)
  run = topple(setup)
  falls = List.filled_by(scattered.size, tile => run.fall_of(tile))
  expect falls.map(fall => fall?.tick) == model_ticks(setup, falls.map(fall => fall?.way))
  expect run.falls.all(fall => setup.tiles[fall.tile].is_on_floor())
  expect run.falls.map(fall => fall.tick).is_sorted()
}
