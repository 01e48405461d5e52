// Keeps a design in a JSON file.
import file_changes { Snapshot }
import json { Json }
import ./design { Design, Peg, Refusal }

data Saved { pegs: List<Peg> }

Saved is Json { is_saved = true }

pub data Unreadable { reason: LogLine }

pub fn encode(design: Design) -> Text { json.encode(Saved { pegs: design.pegs }) + "\n" }

pub fn decode(bytes: [u8]) -> Design {
  Design.of(json.decode_saved<Saved>(bytes).pegs) catch e {
    fail Unreadable {
      reason: match e {
        json.Error(problem) => "{problem}"
        Refusal(refusal) => "its pegs break a rule ({refusal.name})"
      },
    }
  }
}

// What the file held when this program last read or wrote it.
pub type Stored { pub readonly design: Design, snapshot: Snapshot }

// A missing file holds an empty design.
pub fn load(path: Path) -> Stored {
  snapshot = file_changes.snapshot(path)
  Stored {
    design: if snapshot.bytes is some(bytes) { decode(bytes) } else { Design.empty() },
    snapshot,
  }
}

pub fn Stored.exists(self) -> Bool { @snapshot.bytes is not none }

// This fails if someone else has changed the file, such as a second copy of this program, since
// saving would erase their work.
pub fn Stored.save(edit self, path: Path, design: Design) {
  if design == @design { return }
  bytes = encode(design).into_bytes()
  @snapshot.replace_if_unchanged(path, bytes)
  self = Stored { design, snapshot: Snapshot { bytes } }
}
