// What lets undo and redo outlast the program, and the form that it's saved in.
import bytes { Bytes }
import crc { crc32 }
import ./design { Design, Peg }

// How many edits can be undone after reopening.
pub const undo_depth = 10

// A design, with those that undo and redo lead to. In each list the nearest is last.
pub data Timeline {
  present: Frozen<Design>,
  past: List<Frozen<Design>> = [],
  future: List<Frozen<Design>> = [],
}

pub fn Timeline.of(take design: Design) -> Timeline { Timeline { present: Frozen.of(design) } }

data SavedTimeline { present: List<Peg>, past: List<List<Peg>>, future: List<List<Peg>> }
data SavedHistory { timelines: List<SavedTimeline> }

SavedHistory is Bytes { is_saved = true }

// A checksum comes last, since a damaged history might still read as some other designs.
pub fn encode(timelines: [Timeline]) -> List<u8> {
  var encoded = bytes.encode(SavedHistory {
    timelines: timelines.map(timeline => SavedTimeline {
      present: timeline.present.pegs,
      past: timeline.past.map(design => design.pegs),
      future: timeline.future.map(design => design.pegs),
    }),
  })

  encoded.put_be32(crc32(0, encoded))
  encoded
}

// Returns the first timeline that's at this design, or none if the history is damaged or has none.
pub fn timeline_at(design: Frozen<Design>, encoded: [u8]) -> Timeline? {
  // Another design's history can never take the place of this one.
  claim if result is some(timeline) { timeline.present == design }

  body = try encoded.slice(0, encoded.size - 4)
  if encoded.be32(body.size) != crc32(0, body) { return none }
  history = try bytes.try_decode<SavedHistory>(body)
  saved = try history.timelines.first_where(timeline => timeline.present == design.pegs)
  Timeline {
    present: design,
    past: try designs_of(saved.past),
    future: try designs_of(saved.future),
  }
}

fn designs_of(saved: [List<Peg>]) -> List<Frozen<Design>>? {
  saved.map(pegs => Frozen.of(Design.of(pegs))) catch _ { return none }
}
