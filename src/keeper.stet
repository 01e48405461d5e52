// Keeps the player's work on disk: in the design's own file, or else in a rescue file beside it.
import file_details
import io
import ./storage { Stored }
import ./undo { Timeline }

// Why the design isn't in its own file, and where it is instead, unless the rescue failed too.
pub data Problem { cause: io.Error, rescued_to: Path? }

// `problem` is that of the last save.
pub type Keeper { own: Stored, rescue: Stored? = none, pub readonly problem: Problem? = none }

pub fn Keeper.new(take own: Stored) -> Keeper { Keeper { own } }

// Returns why the file that has the design has no history.
pub fn Keeper.history_problem(self) -> io.Error? {
  if @problem is none { @own.history_problem } else { @rescue?.history_problem }
}

// The design's own file is tried first each time, until something else has changed it.
pub fn Keeper.save(edit self, timeline: Timeline) {
  if @problem?.cause.reason is not :changed {
    @problem = none
    @own.save(timeline) catch cause { @problem = Problem { cause, rescued_to: none } }
  }

  cause = copy (@problem else return).cause
  @problem = Problem { cause, rescued_to: @save_rescue(timeline) catch _ { none } }
}

// Saves as if there had just been an edit, since the files may not be as the last save left them.
pub fn Keeper.save_afresh(edit self, timeline: Timeline) {
  @own.owe_save()
  if edit @rescue is some(rescue) { rescue.owe_save() }
  @save(timeline)
}

// This keeps to one file, unless something else writes to that too, or puts what can't be read in
// its place. It looks even if there's been no edit, since the player is told that her work is
// there.
fn Keeper.save_rescue(edit self, timeline: Timeline) -> Path? {
  if edit @rescue is some(rescue) {
    rescue.recheck() catch e {
      if e.reason is not :denied | :is_folder | :not_file { fail e }
      @rescue = none
    }
  }

  loop {
    if @rescue is none {
      @rescue = Stored.new(free_rescue_path(@own.path), @own.privacy)
    }

    edit rescue = @rescue else panic("one was just begun")
    rescue.save(timeline) catch io.Error { reason: :changed, .. } {
      @rescue = none
      continue
    }

    return rescue.path
  }
}

// Anything takes up a name, even a link that leads nowhere.
fn free_rescue_path(path: Path) -> Path {
  var candidate: Path = "{path}.rescued", number = 1
  while file_details.metadata(candidate, follow: false) is not none {
    number += 1
    candidate = "{path}.rescued-{number}"
  }

  candidate
}
