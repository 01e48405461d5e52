// Keeps a design in a JSON file.
import file_changes { Snapshot }
import io
import json { Json }
import ./design { Design, Peg, Refusal }

data Saved { pegs: List<Peg> }

Saved is Json { is_saved = true }

pub data Unreadable { reason: LogLine }

pub fn encode(design: Design) -> Text { json.encode(Saved { pegs: design.pegs }) + "\n" }

pub fn decode(bytes: [u8]) -> Design {
  Design.of(json.decode_saved<Saved>(bytes).pegs) catch e {
    fail Unreadable {
      reason: match e {
        json.Error(problem) => "{problem}"
        Refusal(refusal) => "its pegs break a rule ({refusal.name})"
      },
    }
  }
}

// What the file held when this program last read or wrote it. A save that fails may still have
// replaced the file, so it may now hold one of the `unconfirmed` contents instead.
pub type Stored {
  pub readonly design: Design,
  snapshot: Snapshot,
  unconfirmed: List<List<u8>> = [],
  is_behind: Bool = false,
}

// A missing file holds an empty design.
pub fn load(path: Path) -> Stored {
  snapshot = file_changes.snapshot(path)
  Stored {
    design: if snapshot.bytes is some(bytes) { decode(bytes) } else { Design.empty() },
    snapshot,
  }
}

// For a file that's yet to be made, even if the design is empty.
pub fn Stored.new() -> Stored {
  Stored { design: Design.empty(), snapshot: Snapshot { bytes: none }, is_behind: true }
}

pub fn Stored.exists(self) -> Bool { @snapshot.bytes is not none }

pub fn Stored.holds(self, design: Design) -> Bool { not @is_behind and design == @design }

// This fails if someone else has changed the file, such as a second copy of this program, since
// saving would erase their work. A file that was deleted is made again.
pub fn Stored.save(edit self, path: Path, design: Design) {
  if @holds(design) { return }
  @is_behind = true  // until this has succeeded
  replaceable = @last_written(path)
  if design == @design and replaceable.bytes is not none and @unconfirmed.is_empty() {
    @is_behind = false
    return
  }

  bytes = encode(design).into_bytes()
  @unconfirmed.push_unique(bytes)
  replaceable.replace_if_unchanged(path, bytes)
  self = Stored { design, snapshot: Snapshot { bytes } }
}

// Returns what the file holds, or fails if that's someone else's. This forgets the failed saves
// that turn out to have had no effect.
fn Stored.last_written(edit self, path: Path) -> Snapshot {
  found = file_changes.snapshot(path)
  @unconfirmed.retain(bytes => found.bytes == bytes)
  if found.bytes is not none and found.bytes != @snapshot.bytes and @unconfirmed.is_empty() {
    fail io.error(path, :changed)
  }

  found
}
