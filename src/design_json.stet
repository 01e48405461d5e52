// The form that a design has in its file.
import json { Json }
import ./design { Design, Peg, Refusal }

data Saved { pegs: List<Peg> }

Saved is Json { is_saved = true }

pub data Unreadable { reason: LogLine }

pub fn encode(design: Design) -> Text { json.encode(Saved { pegs: design.pegs }) + "\n" }

pub fn decode(bytes: [u8]) -> Design {
  Design.of(json.decode_saved<Saved>(bytes).pegs) catch e {
    fail Unreadable {
      reason: match e {
        json.Error(problem) => "{problem}"
        Refusal(refusal) => "its pegs break a rule ({refusal.name})"
      },
    }
  }
}

pub fn is_design(bytes: [u8]) -> Bool {
  _ = decode(bytes) catch _ { return false }
  true
}
