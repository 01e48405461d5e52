// Which designs u and U can reach, and which of those outlast quitting.
//
// Until the player quits, every design that she's had is kept. After that, only the last few edits
// are kept singly. A key that's held down by mistake could use all of those up, so the design from
// before each of the last few *streaks* is kept too. A streak is the edits that one key makes in a
// row.
import extra/tui { Key, Mods }
import ./design { Design }

// After reopening, this many edits can be undone singly, and this many streaks.
const undo_depth = 10

// An edit's role says how long the design from before it outlasts quitting. Histories hold these
// names.
pub type Role =
  | opens_streak  // for the last ten streaks
  | landmark      // for as long, without counting as one of them
  | repeat        // for the last ten edits

// An edit that can be undone or redone, with the design and the pen that this leads to.
pub data Step { design: Frozen<Design>, role: Role, pen: Size? = none }

// A design, with those that undo and redo lead to. In each list the nearest is last.
pub data Timeline { present: Frozen<Design>, past: List<Step> = [], future: List<Step> = [] }

pub fn Timeline.of(take design: Design) -> Timeline { Timeline { present: Frozen.of(design) } }

// The timeline while it's being edited, with what it takes to tell one streak from the next.
pub type Edits {
  pub readonly timeline: Timeline,
  last_key: (Key, Mods)? = none,
  // That key has made or redone an edit since any other was pressed, as when it's held down.
  is_repeating: Bool = false,
}

pub fn Edits.new(take timeline: Timeline) -> Edits { Edits { timeline } }

// Returns the part of the timeline that outlasts quitting. That includes all that can be redone, or
// holding down u and quitting would lose the latest design.
pub fn Edits.lasting(self) -> Timeline {
  var kept = List<Step>(), streaks = 0
  for step in reverse @timeline.past {
    if kept.size < undo_depth or step.role is not :repeat { kept.push(step) }
    if step.role is :opens_streak { streaks += 1 }
    if streaks == undo_depth { break }
  }

  Timeline {
    present: @timeline.present,
    past: without_pens(kept.reversed()),
    future: without_pens(@timeline.future),
  }
}

fn without_pens(steps: [Step]) -> List<Step> { steps.map(step => Step { ..step, pen: none }) }

// Any other key ends a streak, even one that does nothing.
pub fn Edits.note_key(edit self, key: Key, mods: Mods) {
  if @last_key != (key, mods) { @is_repeating = false }
  @last_key = (key, mods)
}

// Makes an edit. Here and below, `pen` is where the pen is in the design that's being left.
pub fn Edits.add(edit self, take design: Design, pen: Size?) {
  if not @timeline.future.is_empty() { @count_undoing_as_edit(pen) }
  @advance(Frozen.of(design), if @is_repeating { :repeat } else { :opens_streak }, pen)
  @is_repeating = true
}

// Changes what the last edit led to, so that one undo takes back both.
pub fn Edits.amend(edit self, take design: Design) { @timeline.present = Frozen.of(design) }

// Keeps all that could be redone, as if it had been, and one more edit had then led back here.
fn Edits.count_undoing_as_edit(edit self, pen: Size?) {
  here = copy @timeline.present
  var pen_there = pen
  while @timeline.future.pop() is some(later) {
    @advance(later.design, later.role, pen_there)
    pen_there = later.pen
  }

  @advance(here, :opens_streak, pen_there)
}

// Returns the step that it took, or none if there's nothing to undo.
pub fn Edits.undo(edit self, pen: Size?) -> Step? {
  earlier = try @timeline.past.pop()

  // A streak that's been undone no longer counts as one of the last ten. Otherwise a wrong key that
  // brought many of them back into the past would push designs out of the saved history.
  role: Role = if earlier.role is :repeat { :repeat } else { :landmark }
  @timeline.future.push(Step { design: replace(edit @timeline.present, earlier.design), role, pen })
  earlier
}

// Returns the step that it took, or none if there's nothing to redo.
pub fn Edits.redo(edit self, pen: Size?) -> Step? {
  later = try @timeline.future.pop()

  // U may be held down by mistake, so the design that it starts from is a landmark.
  @advance(later.design, if @is_repeating { later.role } else { :landmark }, pen)
  @is_repeating = true
  later
}

// Goes on to a design, by an edit that has this role.
fn Edits.advance(edit self, take design: Frozen<Design>, role: Role, pen: Size?) {
  @timeline.past.push(Step { design: replace(edit @timeline.present, design), role, pen })
}
