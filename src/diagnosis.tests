import ./design { Design }
import ./helpers { Scattered, chain, pose_at, scatter, sketch }
import ./layout { Layout }
import ./topple { topple }

fn diagnosis_of(setup: Setup) -> Diagnosis { diagnose(setup, topple(setup)) }

fn reasons(design: Design) -> List<Reason> {
  diagnosis_of(Layout.of(design).setup).breaks.map(found => found.reason)
}

test "all the tiles beyond a wide gap are blamed on that gap" {
  found = diagnosis_of(chain([pose_at(0, 0), pose_at(30, 0), pose_at(90, 0), pose_at(120, 0)]))
  expect found
    == Diagnosis { breaks: [Break { tile: 2, reason: :missed }], blame: [none, none, 0, 0] }
}

test "a hairpin is too tight, however it goes wrong" {
  expect reasons(sketch([(8, 0, 0), (0, each(1..=3), 1)])) == [:too_tight]
  expect reasons(sketch([(8, 0, 0), (8, each(1..=2), 1), (0, 2, 2)])) == [:too_tight]
}

test "a second tight turn is found though the run stops at the first" {
  setup = Layout.of(sketch([(10, 0, 0), (0, 3, 1), (10, 6, 2)])).setup
  expect diagnosis_of(setup).breaks.size == 1
    and find_snags(setup).map(tile => snag_at(setup, tile)) == [:tight_turn, :tight_turn]
}

test "a line that crosses an older one has no room" {
  crossing = sketch([(6, 0, 0), (40, 0, 1), (12, 6, 1), (20, 6, 3), (20, -8, 4)])
  expect reasons(crossing) is [:no_room(_)]
}

test "a crossing is found though the run stops before it" {
  setup = Layout.of(sketch([
    (10, 0, 0),
    (0, 3, 1),
    (-8, 3, 2),
    (-8, 12, 3),
    (2, 12, 4),
    (2, -8, 5),
  ])).setup
  expect diagnosis_of(setup).breaks.size == 1
  expect find_snags(setup).map(tile => snag_at(setup, tile)) == [:tight_turn, :crossing, :crossing]
}

test "a branch that gets to another's side first pins it" {
  // The older branch takes the long way round, and passes the end of the short one.
  late = sketch([(6, 0, 0), (12, -12, 1), (18, -12, 2), (18, 10, 3), (17, 0, 1)])
  expect reasons(late) is [:pinned(_)]
}

// Adds tiles to a setup as (x, y, degrees, feeder).
fn setup_of(tiles: [(Int, Int, Int, Size)]) -> Setup {
  var setup = chain([pose_at(0, 0)])
  for (x, y, degrees, feeder) in tiles { _ = setup.add(pose_at(x, y, degrees), :white, feeder) }
  setup
}

test "a feeder may fall backward, or on something nearer" {
  backward = setup_of([(30, 0, 180, 0), (30, 90, 180, 1)])
  expect obstacle(backward, topple(backward), tile: 2, feeder: 1) == :turned_back(0)

  shielded = setup_of([(44, 0, 0, 0), (22, 8, 90, 0)])
  expect obstacle(shielded, topple(shielded), tile: 1, feeder: 0) == :shielded(2)
}

test "a tile that its feeder would have missed anyway isn't cut off by what the feeder hit" {
  design = sketch([(8, -3, 0), (9, -4, 1), (7, -3, 2), (11, -5, 3), (18, -1, 4), (23, 7, 4)])
  expect reasons(design).has(:missed) and not reasons(design).any(reason => reason is :shielded(_))
}

test "the obstacle that's named for a break is really there" (scattered: List<Scattered>) {
  setup = scatter(scattered)
  run = topple(setup)
  for found in diagnose(setup, run).breaks {
    tile = setup.tiles[found.tile]
    feeder = tile.feeder else panic("the starter always falls")
    fall = run.fall_of(feeder) else panic("a break's feeder fell")
    striker = setup.tiles[feeder].pose
    distance = striker.distance_to_hit(fall.way, tile.pose)
    match obstacle(setup, run, found.tile, feeder) {
      :too_tight => panic("a turn isn't an obstacle")
      :no_room(other) => expect setup.tiles[other].pose.crowds(tile.pose)
      :pinned(other) => expect run.fall_of(other) is some(pin)
        and tile.pose.blow_from(setup.tiles[other].pose.direction(pin.way)) is :edge
      :turned_back(other) =>
        expect fall.way is :backward and run.fall_of(other)?.tick == fall.tick - 1
      :shielded(other) => expect distance is some(far)
        and striker.distance_to_hit(fall.way, setup.tiles[other].pose) is some(near)
        and near < far
      :missed => expect distance is none
    }
  }
}
