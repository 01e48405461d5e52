// Reads and writes a design's two files: its own, and the history beside that. It's for the keeper
// to say when.
import file_changes { Snapshot }
import file_details
import io
import system { Disk }
import ./design { Design }
import ./design_json { is_design }
import ./history
import ./privacy { Privacy }
import ./undo { Timeline }

// The bytes of a design's file, which are none if it's missing, and the timeline that's at them.
data Contents { bytes: List<u8>?, timeline: Timeline }

// A design's file. `known` is what it held when this program last read or wrote it. A save that
// fails may still have replaced the file, so it may now hold one of the `unconfirmed` contents
// instead.
pub type Stored {
  pub readonly path: Path,
  pub readonly privacy: Privacy,
  known: Contents,
  unconfirmed: List<Contents> = [],
  // The last save of the design failed.
  pub readonly has_failed: Bool = false,
  // Why the design was last saved without its history.
  pub readonly history_problem: io.Error? = none,
}

// A missing file holds an empty design.
pub fn load(path: Path) -> Stored {
  privacy = Privacy.of(mode_of(path))
  bytes = file_changes.snapshot(path).bytes
  design = if bytes is some(found) { design_json.decode(found) } else { Design.empty() }
  Stored { path, privacy, known: Contents { bytes, timeline: Timeline.of(design) } }
}

// For a file that's yet to be made.
pub fn Stored.new(path: Path, privacy: Privacy) -> Stored {
  Stored { path, privacy, known: Contents { bytes: none, timeline: Timeline.of(Design.empty()) } }
}

// The player didn't name this file, so a link there isn't trusted, and a pipe could hang.
fn Stored.history_path(self) -> Path {
  file: Path = "{@path}.history"
  if file_details.metadata(file, follow: false) is some(found) and found.kind is not :file {
    fail io.error(file, :not_file)
  }

  file
}

// If anything is wrong with the history, there's just nothing to undo.
pub fn Stored.load_history(edit self) {
  encoded = io.read(@history_path()) catch _ { return }
  @known.timeline = history.timeline_at(@known.timeline.present, encoded) else return
}

pub fn Stored.exists(self) -> Bool { @known.bytes is not none }

pub fn Stored.timeline(self) -> read Timeline { @known.timeline }

// Looks at whether something else has deleted or changed the design's file.
pub fn Stored.has_changed(self) -> Bool { @current_bytes() != @known.bytes }

// Something else may have put a pipe in the file's place, and reading that could hang.
fn Stored.current_bytes(self) -> List<u8>? {
  if io.stat(@path)?.kind == :pipe { fail io.error(@path, :not_file) }
  file_changes.snapshot(@path).bytes
}

// This fails if someone else has changed the file, such as a second copy of this program, since
// saving would erase their work. A file that was deleted is made again.
pub fn Stored.save(edit self, timeline: Timeline) {
  // This comes first, since the history holds the design even if the save can't go on.
  narrowing_problem = @narrow_history()
  @has_failed = true  // until the design is in its file
  @write_design(timeline, is_history_private: narrowing_problem is none)
  @has_failed = false
  @finish_history(narrowing_problem)
}

// For a design that was saved without its history.
pub fn Stored.retry_history(edit self) { @finish_history(@narrow_history()) }

// Returns why the history may still be too open. Then nothing may be written to it, since a file
// keeps its mode when it's replaced. A design that has the history's name is someone else's.
fn Stored.narrow_history(self) -> io.Error? {
  {
    file = @history_path()
    if @privacy.narrower_mode(mode_of(file)) is some(mode) and not is_design(io.read(file)) {
      file_details.chmod(file, mode)
    }
  } catch e {
    return e
  }

  none
}

fn Stored.write_design(edit self, timeline: Timeline, is_history_private: Bool) {
  found = @last_written()
  is_there = found.bytes is not none and found.timeline.present == timeline.present
  if is_there and @unconfirmed.is_empty() {
    @known = Contents { ..found, timeline }
    return
  }

  // The two files can't be replaced at once. So first the history is made to suit both designs,
  // since a crash could leave either. If that fails, the design is saved all the same.
  bytes = design_json.encode(timeline.present.value).into_bytes()
  if is_history_private {
    @write_history(found, [timeline, found.timeline], room_to_leave: bytes.size) catch _ {}
  }

  // The new file gets the old one's mode. That's opened because chmod doesn't follow a link.
  if @privacy.narrower_mode(mode_of(@path)) is some(mode) {
    file_details.set_metadata(io.open_to_write(@path), mode: mode)
  }

  @unconfirmed.push_unique(Contents { bytes, timeline })
  Snapshot { bytes: found.bytes }.replace_if_unchanged(@path, bytes, mode: @privacy.new_file_mode())
  @known = Contents { bytes, timeline }
  @unconfirmed.clear()
}

// Returns what the file holds, or fails if that's someone else's. This forgets the failed saves
// that turn out to have had no effect.
fn Stored.last_written(edit self) -> Contents {
  bytes = @current_bytes()
  @unconfirmed.retain(contents => contents.bytes == bytes)
  if @unconfirmed.last() is some(contents) { return contents }
  if bytes is not none and bytes != @known.bytes { fail io.error(@path, :changed) }
  Contents { ..@known, bytes }
}

// Leaves the history with just the saved design's timeline, or notes why it can't. If another
// editor has saved its design by now, the history is that editor's too, so that's no problem.
fn Stored.finish_history(edit self, narrowing_problem: io.Error?) {
  @history_problem = none
  {
    if narrowing_problem is some(problem) { fail problem }
    @write_history(@known, [@known.timeline], room_to_leave: @known.bytes?.size else 0)
  } catch e {
    if e.reason is not :changed { @history_problem = e }
  }
}

// The history mustn't take the time or the room that the design needs. A disk rounds each file up
// to whole blocks, so some more is left spare.
const history_wait = 50ms
const spare_bytes = 64 * 1024

// This fails unless the design's file is as expected. Editors take turns at an update, so that's
// looked at inside it.
fn Stored.write_history(self, expected: Contents, timelines: [Timeline], room_to_leave: Size) {
  file = @history_path()

  // An update can't be given a mode for a file that it makes, so it has to find one there.
  if not io.exists(file) {
    file_details.append(file, [], mode: @privacy.new_file_mode())
  }

  free = free_bytes(@path)
  io.update(file, wait: history_wait, had => {
    if @current_bytes() != expected.bytes { fail io.error(@path, :changed) }
    if is_design(had else fail io.error(file, :missing)) { fail io.error(file, :exists) }
    encoded = history.encode(timelines)
    if free is some(room) and room < encoded.size + room_to_leave + spare_bytes {
      fail io.error(file, :full)
    }

    encoded
  })
}

fn mode_of(path: Path) -> Int? { file_details.metadata(path, follow: true)?.mode }

// Some disks don't say.
fn free_bytes(path: Path) -> Int? {
  file_details.with_parent(path, (folder, _) => {
    if Disk.free_space(folder.handle) is :ok(free) { free } else { none }
  })
}
