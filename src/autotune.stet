// Tunes a whole run at once. The *bare run* has no detour on any unlocked leg, and the *target* is
// the tick of its last finale.
import ./design { Design }
import ./finale { latest_finish }
import ./run { Run }
import ./search
import ./tuning { with_matching_detour }

// Why T refuses. `no_room` has a finale that couldn't be delayed, and how early it is in the bare
// run.
pub type UntunableRun =
  | too_few_finales
  | unsound
  | late_side_show
  | no_room(finale: Text, ticks: Int)

pub fn UntunableRun.message(self) -> Text {
  match self {
    :too_few_finales => "Tuning needs at least two finales."
    :unsound => "Mend the run first, or lock the detours that it needs."
    :late_side_show =>
      "A side show would finish after the finales. Shorten it, or make it a finale."
    :no_room(finale, ticks) => {
      noun = if ticks == 1 { "tick" } else { "ticks" }
      "No room to delay {finale} by {ticks} {noun}. Move or unlock its legs."
    }
  }
}

// The ways to tune a run, in the order that they're preferred.
type Method = whole_legs | last_legs | added_pegs

// Says that a run is sound, and has a grand ending at the design's target.
pub spec fn is_tuning_of(design: Design, run: Run) -> Bool {
  run.is_sound()
    and run.grand_ending() is some(tick)
    and latest_finish(Run.of(design.bare()).finales) == tick
}

// Returns the run with a grand ending at the target, which is the same run if it has one already.
// This can read nothing but the run, so the same design always tunes the same way.
pub fn tune(run: Run) -> Run uses nothing {
  claim if succeeds { is_tuning_of(run.design, result) }

  // It doesn't refuse a run that needs nothing, or disturb it.
  claim if is_tuning_of(run.design, run) { succeeds and result.design == run.design }

  if run.finales.size < 2 { fail UntunableRun.too_few_finales }
  bare = Run.of(run.design.bare())
  target = latest_finish(bare.finales) else fail UntunableRun.unsound
  if is_tuned(run, target) { return run }
  if not bare.is_sound() { fail UntunableRun.unsound }
  if bare.last_tick() > target { fail UntunableRun.late_side_show }

  // The finale to blame is the one that stopped the attempt that got farthest.
  var farthest = 0
  for method in Method.all {
    attempt = match method {
      :whole_legs => search.with_delays(bare, target, may_add_pegs: false)
      :last_legs => by_last_legs(bare, target)
      :added_pegs => search.with_delays(bare, target, may_add_pegs: true)
    }

    if is_tuned(attempt, target) { return attempt }
    early = attempt.finales.find_where(finale => finale.finish != target)
    farthest = max(farthest, early else panic("a sound run is tuned unless a finale is early"))
  }

  stuck = bare.finales[farthest]
  fail UntunableRun.no_room(stuck.name, target - (stuck.finish else panic("the bare run is sound")))
}

fn is_tuned(run: Run, target: Size) -> Bool { run.is_sound() and run.grand_ending() == target }

// Does just what `t` on each early finale's last leg would, in letter order, until one breaks the
// run. Returns the last run that was sound. One that isn't may be mended by the next detour.
fn by_last_legs(bare: Run, target: Size) -> Run {
  var run = bare, sound = bare
  for finale in bare.finales {
    if finale.finish == target { continue }
    design = with_matching_detour(run, finale.peg) catch _ { continue }
    run = Run.of(design)
    if run.is_sound() { sound = run }
  }

  sound
}
