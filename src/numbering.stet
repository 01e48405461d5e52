// Finds room on the screen for the breaks' numbers. From far away several breaks may be in one
// character, or in neighboring ones, where 1 and 2 would read as 12.
import ./canvas { Canvas }

// A column and a row of the screen.
pub type Place = (Int, Int)

// `start` is the place of the first digit. A number that isn't on its break is near it.
pub data Label { text: Text, start: Place, is_on_break: Bool }

// A number may be this many rows from its break, or twice as many columns.
const farthest = 4

const steps_aside: List<Place> = nearest_first()

fn nearest_first() -> List<Place> {
  var steps = List<Place>()
  for down in -farthest..=farthest {
    for right in reverse -2 * farthest..2 * farthest + 1 { steps.push((right, down)) }
  }

  // A character is twice as tall as it's wide.
  steps.sorted_by(((right, down)) => right * right + 4 * down * down)
}

type Sheet { canvas: read Canvas, marks: Set<Place>, digits: Set<Place> = Set() }

// `marks` has the places of all the breaks and the other snags. A break gets no label if it's off
// the screen, or if there's no room anywhere near it.
pub fn label_breaks(canvas: Canvas, breaks: [Place], marks: [Place]) -> List<Label> {
  var sheet = Sheet { canvas, marks: Set.of(marks) }
  var labels = List<Label>(), displaced = List<(Text, Place)>()
  for position, place in breaks {
    if not canvas.shows(place.0, place.1) { continue }
    text = "{position + 1}"
    steps = List.filled_by(text.size, digit => (-digit, 0))
    if sheet.write(text, place, steps) is some(start) {
      labels.push(Label { text, start, is_on_break: true })
    } else {
      displaced.push((text, place))
    }
  }

  // These come last, so that they don't crowd out a number that fits on its break.
  for (text, place) in displaced {
    start = sheet.write(text, place, steps_aside) else continue
    labels.push(Label { text, start, is_on_break: false })
  }

  labels
}

// Writes a number at the first of these steps from its break that has room, and returns that place.
fn Sheet.write(edit self, text: Str, home: Place, steps: [Place]) -> Place? {
  for (right, down) in steps {
    (first, row) = (home.0 + right, home.1 + down)
    if not @has_room(first, first + text.size - 1, row, home) { continue }
    for column in first..first + text.size { @digits.add((column, row)) }
    return (first, row)
  }

  none
}

// A number hides no other mark and no other tile that's left standing, and touches no other number.
fn Sheet.has_room(self, first: Int, last: Int, row: Int, home: Place) -> Bool {
  for column in first..=last {
    if (column, row) == home { continue }
    if not @canvas.shows(column, row) or @canvas.is_flagged(column, row) { return false }
    if @marks.has((column, row)) { return false }
  }

  for column in first - 1..=last + 1 {
    if @digits.has((column, row)) { return false }
  }

  true
}
