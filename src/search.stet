// Looks for detours that delay each finale to a target. It works outward from the starter, so each
// shared line takes as much as it can, and the lines after it take what's left.
import ./design { Design, Detour }
import ./finale { latest_finish }
import ./layout { Line }
import ./room { longest_detours }
import ./run { Run }

// A search's effort is counted and not timed, so that it always ends the same way. It may work out
// a run this many times, or more often if it has fewer tiles than `usual_tiles`.
const trials = 200
const usual_tiles = 2000

// Each line gets this many, even after the others have used up the effort.
const least_trials = 3

// Shaping a detour takes about as long as standing and toppling this many tiles.
const detour_effort = 150

// One side of a leg, with the longest detour that may fit there.
data Site { leg: Size, room: Detour }

// `run` is always sound.
type Search { run: Run, target: Size, effort_left: Int }

// Returns a sound run. If it isn't tuned, its first early finale is one that couldn't be delayed.
pub fn with_delays(bare: Run, target: Size) -> Run {
  var search = Search {
    run: bare,
    target,
    effort_left: trials * max(bare.tiles().size, usual_tiles),
  }

  for index, line in bare.layout.lines {
    // The lines after a fork can make up for a shared one, so it leaves them most of the effort.
    is_shared = line.ending is :fork
    search.delay(index, effort: search.effort_left / if is_shared { 4 } else { 1 })
    if not is_shared and search.ticks_owed(index) != 0 { break }
  }

  search.run
}

// Returns how early the last of the finales beyond a line is.
fn Search.ticks_owed(self, line: Size) -> Int {
  is_beyond = @run.design.branch_members(@run.layout.lines[line].end_peg)
  finish = latest_finish(@run.finales.filter(finale => is_beyond[finale.peg]))
  @target - (finish else panic("every line leads to a finale, and none is broken"))
}

// Adds detours to a line until it owes nothing, or has no more room or effort.
fn Search.delay(edit self, line: Size, effort: Int) {
  var owed = @ticks_owed(line)
  if owed <= 0 { return }

  var sites = unlocked_legs(@run.design, @run.layout.lines[line]).flat_map(leg => @sites_on(leg))
  reserve = @effort_left - effort
  var tried = 0
  while owed > 0 and (@effort_left > reserve or tried < least_trials) {
    sites.retain(site => site.room != 0)
    best = sites.find_max_by(site => site.room.abs()) else return
    site = sites[best]

    // A detour that was added since may have taken some of the room.
    room = @sites_on(site.leg)[if site.room > 0 { 0 } else { 1 }].room
    if room.abs() < site.room.abs() {
      sites[best].room = room
      continue
    }

    tried += 1
    detour = min(site.room.abs(), owed) * site.room.sign()
    if @try_detour(site, detour) {
      sites.retain(other => other.leg != site.leg)
      owed = @ticks_owed(line)
    } else {
      sites[best].room = detour * 2 / 3
    }
  }
}

// Returns them from the end of the line back to its start.
fn unlocked_legs(design: Design, line: Line) -> List<Size> {
  branches = design.branches()
  var legs = List<Size>(), leg = line.end_peg
  while design.pegs[leg].from is some(from) {
    if not design.is_locked(leg) { legs.push(leg) }
    if branches[from].size > 1 { break }
    leg = from
  }

  legs
}

fn Search.sites_on(self, leg: Size) -> List<Site> {
  peg = @run.design.pegs[leg]
  from = @run.design.pegs[peg.from else panic("a leg has a start")].at
  longest_detours(@run.tiles(), from.center(), peg.at.center()).map(room => Site { leg, room })
}

// Keeps the detour if the run is still sound, and returns whether it did.
fn Search.try_detour(edit self, site: Site, detour: Detour) -> Bool {
  run = @work_out(@run.design.with_change(site.leg, peg => peg.detour = detour))
  if not run.is_sound() { return false }
  @run = run
  true
}

fn Search.work_out(edit self, take design: Design) -> Run {
  run = Run.of(design)
  @effort_left -= run.tiles().size + detour_effort * run.design.pegs.count(peg => peg.detour != 0)
  run
}
