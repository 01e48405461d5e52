// A design, with all that follows from it.
import ./design { Design }
import ./diagnosis { Diagnosis, diagnose, explains, find_snags }
import ./finale { BranchEnd, are_ends_of, common_finish, find_ends, follow_marks, latest_finish }
import ./floor { square }
import ./layout { Layout }
import ./setup { Tile }
import ./topple { Fall, Toppling, follows_model, topple }
import ./vector { Vector }

pub type Run {
  pub readonly design: Design,
  pub readonly layout: Layout,
  pub readonly toppling: Toppling,
  pub readonly diagnosis: Diagnosis,
  snags: List<Size>,
  // The finales and the side shows, in the order of their lines.
  pub readonly ends: List<BranchEnd>,
  pub readonly finales: List<BranchEnd>,
}
  // What the screen and the plan read is never out of date, and follows from the design alone.
  claim identical(@layout, Layout.of(@design))
  claim identical(@toppling, topple(@layout.setup))
  claim follows_model(@layout.setup, @toppling)
  claim explains(@layout.setup, @toppling, @diagnosis)
  claim are_ends_of(@layout.lines, @toppling, @ends)
  claim follow_marks(@design, @ends)
  claim @finales == @ends.filter(end => not end.is_side_show)

// The same design always gives the same timings: this can't read a clock, a random number or
// anything else but the design, and it counts only in whole numbers.
pub fn Run.of(take design: Design) -> Run uses nothing {
  claim result.design == old design

  layout = Layout.of(design)
  toppling = topple(layout.setup)
  diagnosis = diagnose(layout.setup, toppling)
  ends = find_ends(design, layout, toppling)
  finales = ends.filter(end => not end.is_side_show)
  Run { snags: find_snags(layout.setup), design, layout, toppling, diagnosis, ends, finales }
}

// When the finales all finish, and the later tick at which the last side show does.
pub data Overrun { finales: Size, side_show: Size }

pub fn Overrun.message(self) -> Text {
  "The finales finish at tick {@finales}, but a side show runs until {@side_show}."
}

// How a run ends. For the first two, it has no break and its finales finish together.
pub type Conclusion =
  | grand(Size)       // Nothing is left to fall after this tick.
  | overrun(Overrun)  // A side show finishes later.
  | plain

pub fn Run.conclusion(self) -> Conclusion {
  if not @diagnosis.breaks.is_empty() { return :plain }
  finish = common_finish(@finales) else return :plain
  if @toppling.falls.all(fall => fall.tick <= finish) { return :grand(finish) }

  // What outlasts the finales may be no side show, but tiles that fall out of turn.
  side_show = latest_finish(@side_shows()) else return :plain
  if side_show > finish { :overrun(Overrun { finales: finish, side_show }) } else { :plain }
}

// Returns the tick of the grand ending, if every tile falls and the finales finish together, with
// nothing left to fall.
pub fn Run.grand_ending(self) -> Size? {
  claim if result is not none {
    @finales.size >= 2 and @all_fall() and @all_finish_at(result)
  }

  // It's the end of the run.
  claim if result is some(tick) { @is_over_by(tick) }

  claim if @finales.size >= 2 and @all_fall() and @all_finish_at(@finales[0].finish) {
    if @finales[0].finish is some(tick) and @is_over_by(tick) { result == tick }
  }

  if @conclusion() is :grand(tick) { tick } else { none }
}

// This includes the tiles that had no room, which never fall.
spec fn Run.all_fall(self) -> Bool {
  every fate in @toppling.fates { fate is :fell(_) }
}

spec fn Run.all_finish_at(self, tick: Size?) -> Bool {
  every finale in @finales { finale.finish == tick }
}

spec fn Run.is_over_by(self, tick: Size) -> Bool {
  every fall in @toppling.falls { fall.tick <= tick }
}

// Returns whether a tile falls at another tick than the one after its feeder, as when one branch
// sets off another. Then a branch's time is no longer its number of tiles.
pub fn Run.has_fall_out_of_turn(self) -> Bool {
  @toppling.falls.any(fall => {
    @tiles()[fall.tile].feeder is some(feeder) and @toppling.fall_of(feeder)?.tick != fall.tick - 1
  })
}

pub fn Run.is_sound(self) -> Bool {
  // Every tile falls, and each but the starter a tick after the one before it.
  claim if result {
    @all_fall() and every fall in @toppling.falls {
      if @tiles()[fall.tile].feeder is some(feeder) {
        @toppling.fall_of(feeder)?.tick == fall.tick - 1
      }
    }
  }

  @diagnosis.breaks.is_empty() and not @has_fall_out_of_turn()
}

pub fn Run.side_shows(self) -> List<BranchEnd> { @ends.filter(end => end.is_side_show) }

// Returns the finales and the side shows that a leg leads to.
pub fn Run.ends_beyond(self, leg: Size) -> List<BranchEnd> {
  is_beyond = @design.branch_members(leg)
  @ends.filter(end => is_beyond[end.peg])
}

pub fn Run.finales_beyond(self, leg: Size) -> List<BranchEnd> {
  @ends_beyond(leg).filter(end => not end.is_side_show)
}

pub fn Run.leads_to_finale(self, leg: Size) -> Bool { not @finales_beyond(leg).is_empty() }

pub fn Run.tiles(self) -> [Tile] { @layout.setup.tiles }

// Counts the tiles that there's room for.
pub fn Run.tile_count(self) -> Size { @tiles().count(tile => tile.is_on_floor()) }

// Returns the tile that's nearest to a point, if one is within a square of it.
pub fn Run.tile_at(self, point: Vector) -> Size? {
  nearest = try @tiles().find_min_by(tile => {
    apart = tile.pose.at.minus(point)
    apart.dot(apart)
  })

  if @tiles()[nearest].pose.at.minus(point).length() < square { nearest } else { none }
}

// Returns, for each break, how many tiles it leaves standing.
pub fn Run.stranded_counts(self) -> List<Size> {
  var counts = List.filled(@diagnosis.breaks.size, Size(0))
  for index, tile in @tiles() {
    if @diagnosis.blame[index] is some(position) and tile.is_on_floor() { counts[position] += 1 }
  }

  counts
}

// Says why the chain failed at one of the breaks, in words for the player.
pub fn Run.explain(self, position: Size) -> Text {
  match @diagnosis.breaks[position].reason {
    :too_tight => "the turn is too tight"
    :no_room(other) => "cut off by the {@color_name(other)} line, which is in the way"
    :pinned(other) => "cut off by the {@color_name(other)} line, which falls on it first"
    :turned_back(other) => "cut off by the {@color_name(other)} line, which topples it backward"
    :shielded(other) => "cut off by the {@color_name(other)} line, which takes the blow"
    :missed => "the tile before it falls wide"
  }
}

fn Run.color_name(self, tile: Size) -> Str { @tiles()[tile].color.name }

pub fn Run.break_tiles(self) -> List<Size> { @diagnosis.breaks.map(found => found.tile) }

// Returns the tiles that have a snag and aren't breaks already.
pub fn Run.other_snags(self) -> List<Size> {
  breaks = Set.of(@break_tiles())
  @snags.filter(tile => not breaks.has(tile))
}

// Returns the tiles that need the player's attention, in the order that n visits them.
pub fn Run.trouble_spots(self) -> List<Size> { @break_tiles() + @other_snags() }

// Returns the tick of the last fall.
pub fn Run.last_tick(self) -> Size { @toppling.falls.last()?.tick else 0 }

pub fn Run.fallen_by(self, tick: Size) -> Size {
  @toppling.falls.partition_point(fall => fall.tick <= tick)
}

// Returns the top left and bottom right corners of a box around the tiles' centers.
pub fn Run.bounds(self) -> (Vector, Vector)? {
  var low = (try @tiles().first()).pose.at, high = low
  for tile in @tiles() {
    low = Vector { x: min(low.x, tile.pose.at.x), y: min(low.y, tile.pose.at.y) }
    high = Vector { x: max(high.x, tile.pose.at.x), y: max(high.y, tile.pose.at.y) }
  }

  (low, high)
}
