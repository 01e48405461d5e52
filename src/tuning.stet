// Works out the detour that makes a branch finish with the others, or keeps it to its time.
import ./design { Design, Detour, longest_detour }
import ./finale { latest_finish }
import ./floor { Spot }
import ./layout { Layout }
import ./run { Run }

// Why t refuses a leg, or another key that changes its detour does.
pub table UntunableLeg | message: Str {
  no_finale            | "This leg leads to no finale."
  locked               | "This leg is locked. Press o to unlock it."
  shared_leg           | "This leg delays every finale alike. Pick one that's after a fork."
  broken               | "Mend the breaks first. Press n to find them."
  too_late             | "This branch finishes last, even with no detour here. Tune the others."
  too_long             | "A detour can add at most 999 ticks. Put the rest on another leg."
  out_of_turn          | "Tiles fall out of turn, so a detour can't time this. Spread the lines out."
}

pub fn check_unlocked(design: Design, leg: Size) {
  claim if succeeds { not design.is_locked(leg) }

  if design.is_locked(leg) { fail UntunableLeg.locked }
}

// Returns the design with a detour on this leg that makes the last of the finales beyond it finish
// with the last of the others. If the detour has no room, the player is left to mend its breaks.
pub fn with_matching_detour(run: Run, leg: Size) -> Design {
  claim if succeeds { not run.design.is_locked(leg) }

  // This comes first, since it wouldn't help to unlock the leg or mend the run.
  if not run.leads_to_finale(leg) { fail UntunableLeg.no_finale }
  check_unlocked(run.design, leg)
  if not run.diagnosis.breaks.is_empty() { fail UntunableLeg.broken }

  design = with_detour(run.design, leg, ticks_to_match(run, leg))
  tuned = Run.of(design)
  if tuned.diagnosis.breaks.is_empty() and ticks_early(tuned, leg) != 0 {
    fail UntunableLeg.out_of_turn
  }

  design
}

fn ticks_to_match(run: Run, leg: Size) -> Int {
  ticks = run.design.pegs[leg].detour.abs() + ticks_early(run, leg)
  if ticks < 0 { fail UntunableLeg.too_late }
  ticks
}

// Returns how long before the last of the other finales the last of those beyond this leg finishes.
fn ticks_early(run: Run, leg: Size) -> Int {
  own = run.finales_beyond(leg)
  own_pegs = Set.of(own.map(finale => finale.peg))
  others = run.finales.filter(finale => not own_pegs.has(finale.peg))
  own_finish = latest_finish(own) else panic("this leg leads to a finale, and none is broken")
  target = latest_finish(others) else fail UntunableLeg.shared_leg
  target - own_finish
}

// Returns the design with a detour of this many ticks on a leg. It stays on its side, unless
// there's less trouble on the other.
pub fn with_detour(design: Design, leg: Size, ticks: Int) -> Design {
  require ticks >= 0

  side = if design.pegs[leg].detour < 0 { -1 } else { 1 }
  detour = Detour.of(ticks * side) else fail UntunableLeg.too_long
  same_side = design.with_change(leg, peg => peg.detour = detour)
  trouble = trouble_in(same_side)
  if trouble == (0, false) { return same_side }

  other_side = design.with_change(leg, peg => peg.detour = -detour)
  if trouble_in(other_side) < trouble { other_side } else { same_side }
}

// Falls that are out of turn only decide between sides that have as many trouble spots.
fn trouble_in(design: Design) -> (Size, Bool) {
  run = Run.of(design)
  (run.trouble_spots().size, run.has_fall_out_of_turn())
}

// Returns the design with a peg added inside a leg. If that has a detour, it's resized so that the
// line keeps its number of tiles, or comes as close as a detour can.
pub fn with_peg_in_time(run: Run, leg: Size, at: Spot) -> Design {
  bent = run.design.with_peg_inside(leg, at)
  detour = run.design.pegs[leg].detour
  if detour == 0 { return bent }

  gained = line_length(bent, Layout.of(bent), leg) - line_length(run.design, run.layout, leg)
  ticks = (detour.abs() - gained).clamp(0, longest_detour)
  bent.with_change(leg + 1, peg => peg.detour = ticks * detour.sign())
}

// Counts the tiles of the line that has this leg, which is begun before any that follow from it.
fn line_length(design: Design, layout: Layout, leg: Size) -> Int {
  is_beyond = design.branch_members(leg)
  line =
    layout.lines.first_where(line => is_beyond[line.end_peg]) else panic("every leg is in a line")
  line.last - line.first + 1
}
