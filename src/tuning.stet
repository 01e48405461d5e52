// Works out the detour that makes a branch finish with the others.
import ./design { Design, Detour }
import ./finale { Finale, latest_finish }
import ./run { Run }

pub table Untunable | message: Str {
  shared_leg        | "This leg delays every finale alike. Pick one that's after a fork."
  broken            | "Mend the breaks first. Press n to find them."
  too_late          | "This branch finishes last, even with no detour here. Tune the others."
  too_long          | "A detour can add at most 999 ticks. Put the rest on another leg."
}

// Returns how many ticks a detour on this leg needs, for the last of the finales beyond it to
// finish with the last of the others.
pub fn ticks_to_match(run: Run, leg: Size) -> Int {
  if not run.diagnosis.failures.is_empty() { fail Untunable.broken }
  is_beyond = run.design.branch_members(leg)
  var own = List<Finale>(), others = List<Finale>()
  for finale in run.finales {
    if is_beyond[finale.peg] { own.push(finale) } else { others.push(finale) }
  }

  own_finish = latest_finish(own) else panic("every leg leads to a finale, and none is broken")
  target = latest_finish(others) else fail Untunable.shared_leg
  ticks = run.design.pegs[leg].detour.abs() + target - own_finish
  if ticks < 0 { fail Untunable.too_late }
  ticks
}

// Returns the design with a detour of this many ticks on a leg. It stays on its side, unless
// there's less trouble on the other.
pub fn with_detour(design: Design, leg: Size, ticks: Int) -> Design {
  require ticks >= 0

  side = if design.pegs[leg].detour < 0 { -1 } else { 1 }
  detour = Detour.of(ticks * side) else fail Untunable.too_long
  same_side = design.with_change(leg, peg => peg.detour = detour)
  trouble = trouble_count(same_side)
  if trouble == 0 { return same_side }

  other_side = design.with_change(leg, peg => peg.detour = -detour)
  if trouble_count(other_side) < trouble { other_side } else { same_side }
}

fn trouble_count(design: Design) -> Size { Run.of(design).trouble_spots().size }
