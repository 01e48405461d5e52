// The toppling model. The starter falls at tick 0, and each tile strikes its neighbors one tick
// after it was struck. A tile that's struck on a face falls away from the blow. One that's struck
// on an edge stays up, and is pinned for good by the tile that leans on it.
part proofs/topple

import ./pose { Blow, Way }
import ./setup { Setup }

// `cause` is the position, among the falls, of the one that struck this tile.
pub data Fall { tile: Size, tick: Size, way: Way, cause: Size? }

// A case holds a position among the falls: the tile's own fall, or that of the tile that pins it.
pub type Fate = untouched | fell(Size) | pinned(Size)

// `falls` is in the order of time, and `fates` has an entry for each tile.
pub type Toppling { pub readonly falls: List<Fall>, pub readonly fates: List<Fate> }
  // A domino falls at most once.
  claim every a in 0..@falls.size {
    every b in 0..a { @falls[a].tile != @falls[b].tile }
  }
  // The two lists tell the same story.
  claim every position, fall in @falls {
    fall.tile < @fates.size and @fates[fall.tile] == :fell(position)
  }
  claim every tile, fate in @fates {
    if fate is :fell(position) { position < @falls.size and @falls[position].tile == tile }
  }

pub fn Toppling.fall_of(self, tile: Size) -> Fall? {
  if @fates[tile] is :fell(position) { @falls[position] } else { none }
}

pub fn Toppling.has_fallen(self, tile: Size) -> Bool { @fates[tile] is :fell(_) }

spec fn blow(setup: Setup, striker: Fall, tile: Size) -> Blow {
  setup.tiles[tile].pose.blow_from(setup.tiles[striker.tile].pose.direction(striker.way))
}

// Says that `striker`, as it falls, hits the face of the tile that `fall` is about.
spec fn strikes_face(setup: Setup, striker: Fall, fall: Fall) -> Bool {
  setup.can_hit(striker.tile, striker.way, fall.tile)
    and setup.is_unshielded(striker.tile, striker.way, fall.tile)
    and blow(setup, striker, fall.tile) == :face(fall.way)
}

// Says that the fall at this position is the starter's, or follows by one tick from an earlier one.
spec fn has_cause(setup: Setup, falls: [Fall], position: Int) -> Bool {
  fall = falls[position]
  if fall.cause is some(cause) {
    cause < position
      and fall.tick == falls[cause].tick + 1
      and strikes_face(setup, falls[cause], fall)
  } else {
    position == 0 and fall.tile == 0 and fall.tick == 0
  }
}

// Says that a blow from `striker` has had its effect. The tile has fallen by the next tick, or else
// it's pinned, which a blow on the face allows only if the pin came first.
spec fn feels_blow(setup: Setup, run: Toppling, striker: Fall, tile: Size) -> Bool {
  match run.fates[tile] {
    :untouched => false
    :fell(position) => position < run.falls.size and run.falls[position].tick <= striker.tick + 1
    :pinned(position) => position < run.falls.size
      and (run.falls[position].tick < striker.tick or blow(setup, striker, tile) is :edge)
  }
}

// Says that the fall at this position hit the edge of the tile.
spec fn is_pinned_by(setup: Setup, falls: [Fall], position: Size, tile: Size) -> Bool {
  position < falls.size
    and setup.can_hit(falls[position].tile, falls[position].way, tile)
    and setup.is_unshielded(falls[position].tile, falls[position].way, tile)
    and blow(setup, falls[position], tile) is :edge
}

// Says that the first `count` falls have had their effect, apart from the blows that are `waiting`.
spec fn blows_are_felt(setup: Setup, run: Toppling, count: Int, waiting: [(Size, Size)]) -> Bool {
  every position in 0..count {
    every tile in 0..setup.tiles.size {
      if setup.lands_on(run.falls[position].tile, run.falls[position].way, tile) {
        feels_blow(setup, run, run.falls[position], tile) or waiting.has((tile, position))
      }
    }
  }
}

// Says that each pinned tile was hit on its edge by one of the first `count` falls.
spec fn pins_have_causes(setup: Setup, run: Toppling, count: Int) -> Bool {
  every tile, fate in run.fates {
    if fate is :pinned(position) {
      position < count and is_pinned_by(setup, run.falls, position, tile)
    }
  }
}

// The rules of the model, which every Run keeps.
pub spec fn follows_model(setup: Setup, run: Toppling) -> Bool {
  run.fates.size == setup.tiles.size
    and (setup.tiles.size == 0 or run.fates[0] == :fell(0))
    // A tile that had no room isn't there, so it never falls and never strikes another.
    and (every fall in run.falls { setup.stands(fall.tile) })
    // A domino falls only when it's the starter, or a falling neighbor strikes its face.
    and (every position in 0..run.falls.size { has_cause(setup, run.falls, position) })
    // A run never stops for no reason: a tile that's struck on its face falls, unless it was
    // pinned.
    and blows_are_felt(setup, run, run.falls.size, [])
    and pins_have_causes(setup, run, run.falls.size)
}

// Pushes the starter, and works out all that follows.
pub fn topple(setup: Setup) -> Toppling uses nothing {
  claim follows_model(setup, result)

  var run = Toppling { falls: [], fates: List.filled(setup.tiles.size, Fate.untouched) }
  if setup.tiles.is_empty() { return run }
  run.record(Fall { tile: 0, tick: 0, way: :forward, cause: none })

  var done: Size = 0
  spec var now = 0
  while done < run.falls.size {
    invariant is_mid_wave(setup, run, done, run.falls.size, now, [])
    invariant blows_are_felt(setup, run, done, [])

    wave_end = run.falls.size
    var edge_blows = List<(Size, Size)>()
    for position in done..wave_end {
      invariant is_mid_wave(setup, run, done, wave_end, now, edge_blows)
      invariant blows_are_felt(setup, run, position, edge_blows)

      striker = run.falls[position]
      direction = setup.tiles[striker.tile].pose.direction(striker.way)
      struck = setup.struck_by(striker.tile, striker.way)
      for seen, tile in struck {
        invariant is_mid_wave(setup, run, done, wave_end, now, edge_blows)
        invariant run.falls[position] == striker
        invariant blows_are_felt(setup, run, position, edge_blows)
        invariant every earlier in struck[..seen] {
          feels_blow(setup, run, striker, earlier) or edge_blows.has((earlier, position))
        }

        if run.fates[tile] is not :untouched { continue }
        match setup.tiles[tile].pose.blow_from(direction) {
          :face(way) => run.record(Fall { tile, tick: striker.tick + 1, way, cause: position })
          :edge => edge_blows.push((tile, position))
        }
      }
    }

    // These come last, so that a blow on the face wins over one on the edge at the same tick.
    for seen, (tile, position) in edge_blows {
      invariant pins_have_causes(setup, run, wave_end)
      invariant blows_are_felt(setup, run, wave_end, edge_blows)
      invariant every hit in edge_blows[..seen] { run.fates[hit.0] is not :untouched }

      if run.fates[tile] is :untouched { run.fates[tile] = :pinned(position) }
    }

    prove every hit in edge_blows { feels_blow(setup, run, run.falls[hit.1], hit.0) }
    done = wave_end
    spec now += 1
  }

  run
}

fn Toppling.record(edit self, fall: Fall) {
  require fall.tile < @fates.size and @fates[fall.tile] is :untouched

  @fates[fall.tile] = :fell(@falls.size)
  @falls.push(fall)
}
