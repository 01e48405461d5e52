// The form that timelines are saved in, so that undo and redo outlast the program.
import bytes { Bytes }
import crc { crc32 }
import ./design { Design, Peg }
import ./undo { Role, Step, Timeline }

// An older history has no roles, and each of its edits is a streak of its own.
data SavedTimeline {
  present: List<Peg>,
  past: List<List<Peg>>,
  future: List<List<Peg>>,
  past_roles: List<Role> = [],
  future_roles: List<Role> = [],
}

data SavedHistory { timelines: List<SavedTimeline> }

SavedHistory is Bytes { is_saved = true }

// A checksum comes last, since a damaged history might still read as some other designs.
pub fn encode(timelines: [Timeline]) -> List<u8> {
  var encoded = bytes.encode(SavedHistory {
    timelines: timelines.map(timeline => SavedTimeline {
      present: timeline.present.pegs,
      past: timeline.past.map(step => step.design.pegs),
      future: timeline.future.map(step => step.design.pegs),
      past_roles: timeline.past.map(step => step.role),
      future_roles: timeline.future.map(step => step.role),
    }),
  })

  encoded.put_be32(crc32(0, encoded))
  encoded
}

// Returns the first timeline that's at this design, or none if the history is damaged or has none.
pub fn timeline_at(design: Frozen<Design>, encoded: [u8]) -> Timeline? {
  // Another design's history can never take the place of this one.
  claim if result is some(timeline) { timeline.present == design }

  body = try encoded.slice(0, encoded.size - 4)
  if encoded.be32(body.size) != crc32(0, body) { return none }
  history = try bytes.try_decode<SavedHistory>(body)
  saved = try history.timelines.first_where(timeline => timeline.present == design.pegs)
  Timeline {
    present: design,
    past: try steps_of(saved.past, saved.past_roles, older_role: :opens_streak),
    future: try steps_of(saved.future, saved.future_roles, older_role: :landmark),
  }
}

fn steps_of(saved: [List<Peg>], roles: [Role], older_role: Role) -> List<Step>? {
  var steps = List<Step>()
  for index, pegs in saved {
    design = Design.of(pegs) catch _ { return none }
    steps.push(Step { design: Frozen.of(design), role: roles.get(index) else older_role })
  }

  steps
}
