// The toppling model. The starter falls at tick 0, and each tile strikes its neighbors one tick
// after it was struck. A tile that's struck on a face falls away from the blow. One that's struck
// on an edge stays up, and is pinned for good by the tile that leans on it.
import ./pose { Way }
import ./setup { Setup }

// `cause` is the position, among the falls, of the one that struck this tile.
pub data Fall { tile: Size, tick: Size, way: Way, cause: Size? }

// A case holds a position among the falls: the tile's own fall, or that of the tile that pins it.
pub type Fate = untouched | fell(Size) | pinned(Size)

// `falls` is in the order of time, and `fates` has an entry for each tile.
pub type Toppling { pub readonly falls: List<Fall>, pub readonly fates: List<Fate> }
  // A domino falls at most once.
  claim every a in 0..@falls.size {
    every b in 0..a { @falls[a].tile != @falls[b].tile }
  }
  // The two lists tell the same story.
  claim every position, fall in @falls {
    fall.tile < @fates.size and @fates[fall.tile] == :fell(position)
  }
  claim every tile, fate in @fates {
    if fate is :fell(position) { position < @falls.size and @falls[position].tile == tile }
  }

pub fn Toppling.fall_of(self, tile: Size) -> Fall? {
  if @fates[tile] is :fell(position) { @falls[position] } else { none }
}

pub fn Toppling.has_fallen(self, tile: Size) -> Bool { @fates[tile] is :fell(_) }

// Says that `striker`, as it falls, hits the face of the tile that `fall` is about.
spec fn strikes_face(setup: Setup, striker: Fall, fall: Fall) -> Bool {
  setup.can_hit(striker.tile, striker.way, fall.tile)
    and setup.tiles[fall.tile].pose.blow_from(setup.tiles[striker.tile].pose.direction(striker.way))
      == :face(fall.way)
}

// Says that the fall at this position is the starter's, or follows by one tick from an earlier one.
spec fn has_cause(setup: Setup, falls: [Fall], position: Int) -> Bool {
  fall = falls[position]
  if fall.cause is some(cause) {
    cause < position
      and fall.tick == falls[cause].tick + 1
      and strikes_face(setup, falls[cause], fall)
  } else {
    position == 0 and fall.tile == 0 and fall.tick == 0
  }
}

// Pushes the starter, and works out all that follows.
pub fn topple(setup: Setup) -> Toppling uses nothing {
  claim result.fates.size == setup.tiles.size
  claim if setup.tiles.size > 0 { result.fates[0] == :fell(0) }

  // A domino falls only when it's the starter, or a falling neighbor strikes its face.
  claim every position in 0..result.falls.size { has_cause(setup, result.falls, position) }

  // A tile that had no room isn't there, so it never falls and never strikes another.
  claim every fall in result.falls { setup.stands(fall.tile) }

  var run = Toppling { falls: [], fates: List.filled(setup.tiles.size, Fate.untouched) }
  if setup.tiles.is_empty() { return run }
  run.record(Fall { tile: 0, tick: 0, way: :forward, cause: none })

  var done: Size = 0
  while done < run.falls.size {
    wave_end = run.falls.size
    var edge_blows = List<(Size, Size)>()
    for position in done..wave_end {
      striker = run.falls[position]
      direction = setup.tiles[striker.tile].pose.direction(striker.way)
      for tile in setup.struck_by(striker.tile, striker.way) {
        if run.fates[tile] is not :untouched { continue }
        match setup.tiles[tile].pose.blow_from(direction) {
          :face(way) => run.record(Fall { tile, tick: striker.tick + 1, way, cause: position })
          :edge => edge_blows.push((tile, position))
        }
      }
    }

    // These come last, so that a blow on the face wins over one on the edge at the same tick.
    for (tile, position) in edge_blows {
      if run.fates[tile] is :untouched { run.fates[tile] = :pinned(position) }
    }

    done = wave_end
  }

  run
}

fn Toppling.record(edit self, fall: Fall) {
  require fall.tile < @fates.size and @fates[fall.tile] is :untouched

  @fates[fall.tile] = :fell(@falls.size)
  @falls.push(fall)
}
