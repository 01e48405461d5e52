// Looks for detours that delay each finale to a target. It works outward from the starter, so each
// shared line takes as much as it can, and the lines after it take what's left.
import ./design { Design, Detour }
import ./finale { latest_finish }
import ./layout { Line }
import ./pose { Pose }
import ./room { longest_detours }
import ./run { Run }
import ./stretch { Stretch }

// A search's effort is counted and not timed, so that it always ends the same way. It may work out
// a run this many times, or more often if it has fewer tiles than `usual_tiles`.
const trials = 200
const usual_tiles = 2000

// Each line gets this many, even after the others have used up the effort.
const least_trials = 3

// Shaping a detour takes about as long as standing and toppling this many tiles.
const detour_effort = 150

// One side of a stretch, with the longest detour that may fit there.
data Site { stretch: Stretch, room: Detour }

// Of the sites that could take all that's owed, the best needs the fewest pegs. Of the others, it
// takes the most.
fn Site.merit(self, owed: Int) -> (Int, Int, Int) {
  room = @room.abs()
  if room >= owed { (owed, -@stretch.new_pegs, room) } else { (room, 0, 0) }
}

// `run` is always sound.
type Search { run: Run, target: Size, landmarks: Landmarks, effort_left: Int }

// What an added peg mustn't change in the bare run: when each finale finishes, and where the last
// tile of each field stands, which says where the others do.
data Landmarks { finishes: List<Size?>, field_ends: List<Pose> }

fn Landmarks.of(bare: Run) -> Landmarks {
  Landmarks {
    finishes: bare.finales.map(finale => finale.finish),
    field_ends: bare.layout.lines.filter_map(line => {
      if line.ending is :field(last) { bare.tiles()[last].pose } else { none }
    }),
  }
}

// Returns a sound run. If it isn't tuned, its first early finale is one that couldn't be delayed.
pub fn with_delays(bare: Run, target: Size, may_add_pegs: Bool) -> Run {
  var search = Search {
    run: bare,
    target,
    landmarks: Landmarks.of(bare),
    effort_left: trials * max(bare.tiles().size, usual_tiles),
  }

  for index, line in bare.layout.lines {
    if search.ticks_owed(index) == 0 { continue }

    // The lines after a fork can make up for a shared one, so it leaves them most of the effort.
    is_shared = line.ending is :fork
    effort = search.effort_left / if is_shared { 4 } else { 1 }
    if may_add_pegs { search.delay_with_pegs(index, effort) } else { search.delay(index, effort) }
    if not is_shared and search.ticks_owed(index) != 0 { break }
  }

  search.run
}

// Returns how early the last of the finales beyond a line is.
fn Search.ticks_owed(self, line: Size) -> Int {
  is_beyond = @run.design.branch_members(@run.layout.lines[line].end_peg)
  finish = latest_finish(@run.finales.filter(finale => is_beyond[finale.peg]))
  @target - (finish else panic("every line leads to a finale, and none is broken"))
}

// If whole legs aren't enough, this starts the line again, since their detours are in the way.
fn Search.delay_with_pegs(edit self, line: Size, effort: Int) {
  before = @run
  @delay(line, effort / 4)
  (on_whole_legs, owed) = (@run, @ticks_owed(line))
  if owed == 0 { return }

  @run = before
  @delay(line, effort * 3 / 4, may_add_pegs: true)
  if @ticks_owed(line) >= owed { @run = on_whole_legs }
}

// Adds detours to a line until it owes nothing, or has no more room or effort.
fn Search.delay(edit self, line: Size, effort: Int, may_add_pegs: Bool = false) {
  stretches = unlocked_legs(@run.design, @run.layout.lines[line]).flat_map(leg => {
    if may_add_pegs {
      stretch.whole_and_parts(@run.design, leg)
    } else {
      [stretch.whole(@run.design, leg)]
    }
  })

  reserve = @effort_left - effort
  var sites = stretches.flat_map(part => @sites_on(part)), owed = @ticks_owed(line), tried = 0
  while owed > 0 and (@effort_left > reserve or tried < least_trials) {
    sites.retain(site => site.room != 0)
    best = sites.find_max_by(site => site.merit(owed)) else return
    site = sites[best]

    // A detour that was added since may have taken some of the room.
    room = @sites_on(site.stretch)[if site.room > 0 { 0 } else { 1 }].room
    if room.abs() < site.room.abs() {
      sites[best].room = room
      continue
    }

    tried += 1
    (design, leg) = @design_with_pegs(site.stretch) else {
      sites.retain(other => other.stretch != site.stretch)
      continue
    }

    detour = min(site.room.abs(), owed) * site.room.sign()
    run = @work_out(design.with_change(leg, peg => peg.detour = detour))
    if run.is_sound() {
      @run = run
      sites.retain(other => not other.stretch.overlaps(site.stretch))
      owed = @ticks_owed(line)
    } else {
      sites[best].room = detour * 2 / 3
    }
  }
}

// Returns them from the end of the line back to its start, which is the order for sites of equal
// merit. A deep detour in the middle would leave no room on the legs at either side.
fn unlocked_legs(design: Design, line: Line) -> List<Size> {
  branches = design.branches()
  var legs = List<Size>(), leg = line.end_peg
  while design.pegs[leg].from is some(from) {
    if not design.is_locked(leg) { legs.push(leg) }
    if branches[from].size > 1 { break }
    leg = from
  }

  legs
}

fn Search.sites_on(self, part: Stretch) -> List<Site> {
  rooms = longest_detours(@run.tiles(), part.start.center(), part.end.center())
  rooms.map(room => Site { stretch: part, room })
}

// Makes a stretch into a leg, unless its pegs would do harm. They stay when the run is next tuned,
// so they mustn't spoil the bare run either.
fn Search.design_with_pegs(edit self, part: Stretch) -> (Design, Size)? {
  (design, leg) = part.cut_from(@run.design) catch _ { return none }
  if design.pegs.size > @run.design.pegs.size {
    bare = @work_out(design.bare())
    if not bare.is_sound() or Landmarks.of(bare) != @landmarks { return none }
  }

  (design, leg)
}

fn Search.work_out(edit self, take design: Design) -> Run {
  run = Run.of(design)
  @effort_left -= run.tiles().size + detour_effort * run.design.pegs.count(peg => peg.detour != 0)
  run
}
