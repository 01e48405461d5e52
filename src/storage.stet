// Keeps a design in a JSON file, and its history in a file beside that.
import file_changes { Snapshot }
import io
import json { Json }
import ./design { Design, Peg, Refusal }
import ./history { Timeline }

data Saved { pegs: List<Peg> }

Saved is Json { is_saved = true }

pub data Unreadable { reason: LogLine }

pub fn encode(design: Design) -> Text { json.encode(Saved { pegs: design.pegs }) + "\n" }

pub fn decode(bytes: [u8]) -> Design {
  Design.of(json.decode_saved<Saved>(bytes).pegs) catch e {
    fail Unreadable {
      reason: match e {
        json.Error(problem) => "{problem}"
        Refusal(refusal) => "its pegs break a rule ({refusal.name})"
      },
    }
  }
}

// The bytes of a design's file, which are none if it's missing, and the timeline that's at them.
data Contents { bytes: List<u8>?, timeline: Timeline }

// What the file held when this program last read or wrote it. A save that fails may still have
// replaced the file, so it may now hold one of the `unconfirmed` contents instead.
pub type Stored { known: Contents, unconfirmed: List<Contents> = [], is_behind: Bool = false }

// A missing file holds an empty design.
pub fn load(path: Path) -> Stored {
  bytes = file_changes.snapshot(path).bytes
  design = if bytes is some(found) { decode(found) } else { Design.empty() }
  Stored { known: Contents { bytes, timeline: Timeline.of(design) } }
}

// For a file that's yet to be made, even if the design is empty.
pub fn Stored.new() -> Stored {
  Stored { known: Contents { bytes: none, timeline: Timeline.of(Design.empty()) }, is_behind: true }
}

fn history_path(path: Path) -> Path { "{path}.history" }

// If anything is wrong with the history, there's just nothing to undo.
pub fn Stored.load_history(edit self, path: Path) {
  encoded = io.read(history_path(path)) catch _ { return }
  @known.timeline = history.timeline_at(@known.timeline.present, encoded) else return
}

pub fn Stored.exists(self) -> Bool { @known.bytes is not none }

pub fn Stored.timeline(self) -> read Timeline { @known.timeline }

pub fn Stored.holds(self, timeline: Timeline) -> Bool {
  not @is_behind and timeline == @known.timeline
}

// This fails if someone else has changed the file, such as a second copy of this program, since
// saving would erase their work. A file that was deleted is made again.
pub fn Stored.save(edit self, path: Path, timeline: Timeline) {
  if @holds(timeline) { return }
  @save_design(path, timeline)
  save_history(path, @known, [timeline]) catch _ {}
}

fn Stored.save_design(edit self, path: Path, timeline: Timeline) {
  @is_behind = true  // until this has succeeded
  found = @last_written(path)
  is_there = found.bytes is not none and found.timeline.present == timeline.present
  if is_there and @unconfirmed.is_empty() {
    self = Stored { known: Contents { ..found, timeline } }
    return
  }

  // The two files can't be replaced at once. So first the history is made to suit both designs,
  // since a crash could leave either.
  save_history(path, found, [timeline, found.timeline]) catch _ {}

  bytes = encode(timeline.present.value).into_bytes()
  @unconfirmed.push_unique(Contents { bytes, timeline })
  Snapshot { bytes: found.bytes }.replace_if_unchanged(path, bytes)
  self = Stored { known: Contents { bytes, timeline } }
}

// Returns what the file holds, or fails if that's someone else's. This forgets the failed saves
// that turn out to have had no effect.
fn Stored.last_written(edit self, path: Path) -> Contents {
  bytes = file_changes.snapshot(path).bytes
  @unconfirmed.retain(contents => contents.bytes == bytes)
  if @unconfirmed.last() is some(contents) { return contents }
  if bytes is not none and bytes != @known.bytes { fail io.error(path, :changed) }
  Contents { ..@known, bytes }
}

// Another editor may have saved its design by now, and then the history is that editor's too. They
// take turns at an update, so the design's file is looked at inside it.
fn save_history(path: Path, expected: Contents, timelines: [Timeline]) {
  io.update(history_path(path), _ => {
    if file_changes.snapshot(path).bytes != expected.bytes { fail io.error(path, :changed) }
    history.encode(timelines)
  })
}
