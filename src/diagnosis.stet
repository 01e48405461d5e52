// Explains each tile that didn't fall. A tile's *chain* is its feeder, its feeder's feeder and so
// on back to the starter.
import ./setup { Setup }
import ./topple { Toppling }

// The cases that hold a tile are the ways of being cut off by it.
pub type Reason =
  | too_tight
  | no_room(Size)      // It stands where this tile should.
  | pinned(Size)       // It fell against this tile's edge first.
  | turned_back(Size)  // It knocked this tile's feeder over backward.
  | shielded(Size)     // It took the blow that was meant for this tile.
  | missed             // This tile wasn't in the feeder's path.

// A place where a chain failed. `tile` didn't fall, though its feeder did.
pub data Break { tile: Size, reason: Reason }

// `blame` has, for each tile that didn't fall, a position in `breaks`.
pub data Diagnosis { breaks: List<Break>, blame: List<Size?> }

// A tile that gets in the way of one this few places along its own chain is a sign of a hairpin,
// and not of another branch.
const hairpin_tiles = 6

// Goes back along a chain for as long as its tiles didn't fall.
spec fn first_unfallen(setup: Setup, run: Toppling, tile: Int) -> Int {
  require 0 <= tile < setup.tiles.size and run.fates.size == setup.tiles.size
  decreases tile

  if setup.tiles[tile].feeder is some(feeder) and not run.has_fallen(feeder) {
    first_unfallen(setup, run, feeder)
  } else {
    tile
  }
}

// Says that a tile has no blame if it fell, and otherwise that of the place where its chain failed.
spec fn is_explained(setup: Setup, run: Toppling, diagnosis: Diagnosis, tile: Int) -> Bool {
  if diagnosis.blame[tile] is some(position) {
    not run.has_fallen(tile)
      and position < diagnosis.breaks.size
      and diagnosis.breaks[position].tile == first_unfallen(setup, run, tile)
  } else {
    run.has_fallen(tile)
  }
}

// Says that the run got as far as the tile before this one, and no farther.
spec fn stops_at(setup: Setup, run: Toppling, tile: Int) -> Bool {
  tile < setup.tiles.size
    and not run.has_fallen(tile)
    and setup.tiles[tile].feeder is some(feeder)
    and run.has_fallen(feeder)
}

pub spec fn explains(setup: Setup, run: Toppling, diagnosis: Diagnosis) -> Bool {
  run.fates.size == setup.tiles.size
    and diagnosis.blame.size == setup.tiles.size
    // Every tile left standing has a place where its chain failed.
    and (every tile in 0..setup.tiles.size { is_explained(setup, run, diagnosis, tile) })
    // The player is never sent to a place that worked, or that the run never reached.
    and (every found in diagnosis.breaks { stops_at(setup, run, found.tile) })
}

pub fn diagnose(setup: Setup, run: Toppling) -> Diagnosis {
  require run.fates.size == setup.tiles.size
  require setup.tiles.is_empty() or run.has_fallen(0)

  claim explains(setup, run, result)

  var diagnosis = Diagnosis { breaks: [], blame: [] }
  for index, tile in setup.tiles {
    if run.has_fallen(index) {
      diagnosis.blame.push(none)
      continue
    }

    feeder = tile.feeder else panic("the starter always falls")
    if run.has_fallen(feeder) {
      diagnosis.blame.push(diagnosis.breaks.size)
      diagnosis.breaks.push(Break { tile: index, reason: reason_for(setup, run, index, feeder) })
    } else {
      diagnosis.blame.push(diagnosis.blame[feeder])
    }
  }

  diagnosis
}

fn reason_for(setup: Setup, run: Toppling, tile: Size, feeder: Size) -> Reason {
  if turns_too_tightly(setup, tile) { return :too_tight }
  reason = obstacle(setup, run, tile, feeder)
  if reason is :no_room(other) | :pinned(other) | :turned_back(other) | :shielded(other) {
    if is_just_before(setup, other, tile) or is_just_before(setup, tile, other) {
      return :too_tight
    }
  }

  reason
}

fn obstacle(setup: Setup, run: Toppling, tile: Size, feeder: Size) -> Reason {
  if setup.tiles[tile].crowded_by is some(other) { return :no_room(other) }
  if run.fates[tile] is :pinned(fall) { return :pinned(run.falls[fall].tile) }

  fall = run.fall_of(feeder) else panic("the chain failed here, so the feeder fell")
  if fall.way is :backward and fall.cause is some(cause) {
    return :turned_back(run.falls[cause].tile)
  }

  if not setup.in_path_of(feeder, fall.way).has(tile) { return :missed }
  :shielded(setup.struck_by(feeder, fall.way).first() else panic("a tile is in the feeder's path"))
}

fn is_just_before(setup: Setup, earlier: Size, later: Size) -> Bool {
  var tile = later
  for _ in 0..hairpin_tiles {
    tile = setup.tiles[tile].feeder else return false
    if tile == earlier { return true }
  }

  false
}

fn turns_too_tightly(setup: Setup, tile: Size) -> Bool {
  feeder = setup.tiles[tile].feeder else return false
  setup.tiles[tile].pose.blow_from(setup.tiles[feeder].pose.heading) != :face(:forward)
}

// A fault that's plain from the floor alone, whether or not the run gets that far.
pub table Snag | message: Str {
  tight_turn   | "this turn is too tight"
  crossing     | "another line is in the way"
}

pub fn snag_at(setup: Setup, tile: Size) -> Snag? {
  if turns_too_tightly(setup, tile) { return :tight_turn }
  other = try setup.tiles[tile].crowded_by
  if is_just_before(setup, other, tile) { :tight_turn } else { :crossing }
}

// Returns the first tile of each stretch that has a snag.
pub fn find_snags(setup: Setup) -> List<Size> {
  var firsts = List<Size>()
  for index, tile in setup.tiles {
    feeder = tile.feeder else continue
    if snag_at(setup, index) is not none and snag_at(setup, feeder) is none { firsts.push(index) }
  }

  firsts
}
