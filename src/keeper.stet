// Decides when a save is owed, and whether it goes to the design's own file or to a rescue file
// beside it. A *revision* is the editor's count of changes, which is 0 until the first.
import file_details
import io
import ./storage { Stored }
import ./undo { Timeline }

// Why the design isn't in its own file, and where it is instead, unless the rescue failed too.
pub data Problem { cause: io.Error, rescued_to: Path? }

// `saved_revision` and `problem` are those of the last save.
pub type Keeper {
  own: Stored,
  rescue: Stored? = none,
  saved_revision: Size = 0,
  pub readonly problem: Problem? = none,
}

pub fn Keeper.new(take own: Stored) -> Keeper { Keeper { own } }

// Returns why the file that has the design has no history.
pub fn Keeper.history_problem(self) -> io.Error? {
  if @problem is none { @own.history_problem } else { @rescue?.history_problem }
}

// A save that had a problem stays owed. So it's tried again, and a rescue file is watched for as
// long as the player is told that her work is there.
pub fn Keeper.is_save_owed(self, revision: Size) -> Bool {
  revision != @saved_revision or @problem is not none or @history_problem() is not none
}

pub fn Keeper.save(edit self, revision: Size, timeline: Timeline) {
  @save_somewhere(timeline, is_in_doubt: false)
  @saved_revision = revision
}

// If the player has changed nothing, nothing is written. Otherwise there's no later save to count
// on, and the files may not be as the last one left them.
pub fn Keeper.save_on_exit(edit self, revision: Size, timeline: Timeline) {
  if revision > 0 { @save_somewhere(timeline, is_in_doubt: true) }
}

type Owed = nothing | history | design_and_history

// A file that's in doubt may not be as the last save left it.
fn owed_to(file: Stored, timeline: Timeline, is_in_doubt: Bool) -> Owed {
  if is_in_doubt or file.has_failed or file.timeline() != timeline { return :design_and_history }
  if file.history_problem is none { :nothing } else { :history }
}

fn save_what_is_owed(edit file: Stored, timeline: Timeline, is_in_doubt: Bool) {
  match owed_to(file, timeline, is_in_doubt) {
    :nothing => {}
    :history => file.retry_history()
    :design_and_history => file.save(timeline)
  }
}

// The design's own file is tried first each time, until something else has changed it.
fn Keeper.save_somewhere(edit self, timeline: Timeline, is_in_doubt: Bool) {
  if @problem?.cause.reason is not :changed {
    @problem = none
    save_what_is_owed(edit @own, timeline, is_in_doubt) catch cause {
      @problem = Problem { cause, rescued_to: none }
    }
  }

  cause = copy (@problem else return).cause
  @problem = Problem { cause, rescued_to: @save_rescue(timeline, is_in_doubt) catch _ { none } }
}

// This keeps to one file, unless something else writes to that too, or puts what can't be read in
// its place.
fn Keeper.save_rescue(edit self, timeline: Timeline, is_in_doubt: Bool) -> Path? {
  has_changed = (@rescue is some(used) and used.has_changed()) catch e {
    if e.reason is not :denied | :is_folder | :not_file { fail e }
    @rescue = none
    true
  }

  loop {
    if @rescue is none {
      @rescue = Stored.new(free_rescue_path(@own.path), @own.privacy)
    }

    edit rescue = @rescue else panic("one was just begun")

    // A new one has to be made, even if the design is empty.
    is_missing_or_in_doubt = not rescue.exists() or has_changed or is_in_doubt
    save_what_is_owed(edit rescue, timeline, is_missing_or_in_doubt) catch e {
      if e.reason is not :changed { fail e }
      @rescue = none
      continue
    }

    return rescue.path
  }
}

// Anything takes up a name, even a link that leads nowhere.
fn free_rescue_path(path: Path) -> Path {
  var candidate: Path = "{path}.rescued", number = 1
  while file_details.metadata(candidate, follow: false) is not none {
    number += 1
    candidate = "{path}.rescued-{number}"
  }

  candidate
}
