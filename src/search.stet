// Looks for detours that delay each finale to a target. It works outward from the starter, so each
// shared line takes as much as it can, and the lines after it take what's left.
import ./design { Design, longest_detour }
import ./finale { latest_finish }
import ./pose { Pose }
import ./room { longest_detours }
import ./run { Run }
import ./stretch { Stretch }

// A search's effort is counted and not timed, so that it always ends the same way. It may work out
// a run this many times, or more often if it has fewer tiles than `usual_tiles`.
const trials = 180
const usual_tiles = 2000

// Each line gets this many, even after the others have used up the effort. One that a side show
// forks from doesn't, since there may be any number of those for each finale.
const least_trials = 3

// Rounding a corner and shaping a detour take about as long as this many tiles do.
const corner_effort = 3
const detour_effort = 150

// One side of a stretch, with the most ticks that may fit there.
data Site { stretch: Stretch, is_on_right: Bool, room: Int }

// Of the sites that could take all that's owed, the best needs the fewest pegs. Of the others, it
// takes the most.
fn Site.merit(self, owed: Int) -> (Int, Int, Int) {
  if @room >= owed { (owed, -@stretch.new_pegs, @room) } else { (@room, 0, 0) }
}

// `run` is always sound.
type Search { run: Run, target: Size, baseline: Baseline, effort_left: Int }

// What an added peg mustn't change in the bare run: when each branch finishes, and where the last
// tile of each field stands, which says where the others do.
data Baseline { finishes: List<Size?>, field_ends: List<Pose> }

fn Baseline.of(bare: Run) -> Baseline {
  Baseline {
    finishes: bare.ends.map(end => end.finish),
    field_ends: bare.layout.lines.filter_map(line => {
      if line.ending is :field(last) { bare.tiles()[last].pose } else { none }
    }),
  }
}

// Returns a sound run. If it isn't tuned, its first early finale is one that couldn't be delayed.
// Nothing in the bare run may finish after the target.
pub fn with_delays(bare: Run, target: Size, may_add_pegs: Bool) -> Run {
  var search = Search {
    run: bare,
    target,
    baseline: Baseline.of(bare),
    effort_left: trials * max(bare.tiles().size, usual_tiles),
  }

  for index, line in bare.layout.lines {
    if search.ticks_owed(index) == 0 { continue }
    if search.effort_left <= 0 and search.forks_to_side_show(index) { continue }

    // The lines after a fork can make up for a shared one, so it leaves them most of the effort.
    is_shared = line.ending is :fork
    effort = search.effort_left / if is_shared { 4 } else { 1 }
    if may_add_pegs {
      search.delay_with_pegs(index, effort)
    } else {
      search.delay_on_whole_legs(index, effort)
    }

    if not is_shared and search.ticks_owed(index) != 0 { break }
  }

  search.run
}

// Returns how early the last of the ends beyond a line is. A side show needs no delay of its own,
// but it limits a line that it shares, since it has to be down by the grand ending.
fn Search.ticks_owed(self, line: Size) -> Int {
  ends = @run.ends_beyond(@run.layout.lines[line].end_peg)
  if ends.all(end => end.is_side_show) { return 0 }
  @target - (latest_finish(ends) else panic("no branch is broken"))
}

fn Search.forks_to_side_show(self, line: Size) -> Bool {
  @run.design.branches()[@run.layout.lines[line].end_peg].any(leg => not @run.leads_to_finale(leg))
}

// Beside a fork or a corner there can be more room than there seems, so this first tries all that's
// owed on each side of each leg.
fn Search.delay_on_whole_legs(edit self, line: Size, effort: Int) {
  owed = @ticks_owed(line)
  sites = @unlocked_legs(line).flat_map(leg => @sites_on(stretch.whole(@run.design, leg)))
  at_start = @effort_left
  for site in sites.sorted_by(site => -site.room) {
    if owed > longest_detour or at_start - @effort_left >= effort / 4 { break }
    if @try_detour(site, owed) is :kept { return }
  }

  @spread_delay(line, sites, effort - (at_start - @effort_left))
}

// If whole legs aren't enough, this starts the line again, since their detours are in the way.
fn Search.delay_with_pegs(edit self, line: Size, effort: Int) {
  before = @run
  @delay_on_whole_legs(line, effort / 4)
  (on_whole_legs, owed) = (@run, @ticks_owed(line))
  if owed == 0 { return }

  @run = before
  parts = @unlocked_legs(line).flat_map(leg => stretch.whole_and_parts(@run.design, leg))
  @spread_delay(line, parts.flat_map(part => @sites_on(part)), effort * 3 / 4)
  if @ticks_owed(line) >= owed { @run = on_whole_legs }
}

// Adds detours at the best of the sites, until the line owes nothing or has no more room or effort.
fn Search.spread_delay(edit self, line: Size, take sites: List<Site>, effort: Int) {
  reserve = @effort_left - effort
  var owed = @ticks_owed(line), tried = 0
  while owed > 0 and (@effort_left > reserve or tried < least_trials) {
    sites.retain(site => site.room > 0)
    best = sites.find_max_by(site => site.merit(owed)) else return
    site = sites[best]

    // A detour that was added since may have taken some of the room.
    room = @sites_on(site.stretch)[if site.is_on_right { 0 } else { 1 }].room
    if room < site.room {
      sites[best].room = room
      continue
    }

    ticks = min(site.room, owed)
    match @try_detour(site, ticks) {
      :kept => sites.retain(other => not other.stretch.overlaps(site.stretch))
      :unsound => sites[best].room = ticks * 2 / 3
      :harmful_pegs => sites.retain(other => other.stretch != site.stretch)
    }

    owed = @ticks_owed(line)
    tried += 1
  }
}

// Returns them from the end of the line back to its start, which is the order for sites of equal
// merit. A deep detour in the middle would leave no room on the legs at either side.
fn Search.unlocked_legs(self, line: Size) -> List<Size> {
  branches = @run.design.branches()
  var legs = List<Size>(), leg = @run.layout.lines[line].end_peg
  while @run.design.pegs[leg].from is some(from) {
    if not @run.design.is_locked(leg) { legs.push(leg) }
    if branches[from].size > 1 { break }
    leg = from
  }

  legs
}

fn Search.sites_on(self, part: Stretch) -> List<Site> {
  [right, left] = longest_detours(@run.tiles(), part.start.center(), part.end.center())
  [
    Site { stretch: part, is_on_right: true, room: right },
    Site { stretch: part, is_on_right: false, room: left },
  ]
}

type Trial = kept | unsound | harmful_pegs

fn Search.try_detour(edit self, site: Site, ticks: Int) -> Trial {
  (design, leg) = site.stretch.cut_from(@run.design) catch _ { return :harmful_pegs }
  detour = if site.is_on_right { ticks } else { -ticks }
  run = @work_out(design.with_change(leg, peg => peg.detour = detour))
  if not run.is_sound() { return :unsound }

  // Added pegs stay when the run is next tuned, so they mustn't spoil the bare run either.
  if design.pegs.size > @run.design.pegs.size {
    bare = @work_out(design.bare())
    if not bare.is_sound() or Baseline.of(bare) != @baseline { return :harmful_pegs }
  }

  @run = run
  :kept
}

fn Search.work_out(edit self, take design: Design) -> Run {
  run = Run.of(design)
  @effort_left -= run.tiles().size
    + run.design.pegs.sum(peg => if peg.detour == 0 { corner_effort } else { detour_effort })
  run
}
