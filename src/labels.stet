// Finds room on the screen or the map for numbers and names. From far away several things may be in
// one character, or in neighboring ones, where 1 and 2 would read as 12.
import extra/tui { Frame, Style }
import ./canvas { Canvas }
import ./run { Run }

// A column and a row of the screen.
pub type Place = (Int, Int)

// `start` is the place of the first character. A label that doesn't cover its home is near it.
pub data Label { text: Text, start: Place, is_at_home: Bool }

pub fn Label.put(self, edit frame: Frame, style: Style) {
  frame.put(@start.0, @start.1, @text, style)
}

// A label may be this many rows from its home, or twice as many columns.
const farthest = 4

// The name of a branch's end belongs this many dots beyond its last tile.
const name_distance = 5

const steps_aside: List<Place> = nearest_first()

fn nearest_first() -> List<Place> {
  var steps = List<Place>()
  for down in -farthest..=farthest {
    for right in reverse -2 * farthest..2 * farthest + 1 { steps.push((right, down)) }
  }

  // A character is twice as tall as it's wide.
  steps.sorted_by(((right, down)) => right * right + 4 * down * down)
}

// A number may cover its own mark and tiles that fall. A name needs bare floor.
type Kind = number | name

// `marks` has the places of the signs that no label may hide, such as a break's * or a snag's !.
pub type Sheet { canvas: read Canvas, marks: Set<Place>, written: Set<Place> = Set() }

pub fn Sheet.new(canvas: Canvas, marks: [Place]) -> Sheet { Sheet { canvas, marks: Set.of(marks) } }

pub fn Sheet.mark(edit self, places: [Place]) { @marks.extend(places) }

// Keeps the labels that are written from now on out of a place, and from touching it.
pub fn Sheet.reserve(edit self, place: Place) { @written.add(place) }

// Numbers the places from 1. One gets no label if it's off the screen, or if there's no room
// anywhere near it.
pub fn Sheet.number(edit self, places: [Place]) -> List<Label> {
  var labels = List<Label>(), displaced = List<(Text, Place)>()
  for position, place in places {
    if not @canvas.shows(place.0, place.1) { continue }
    text = "{position + 1}"
    steps = List.filled_by(text.size, digit => (-digit, 0))
    if @write(:number, text, place, steps) is some(label) {
      labels.push(label)
    } else {
      displaced.push((text, place))
    }
  }

  // These come last, so that they don't crowd out a number that fits on its place.
  for (text, place) in displaced {
    labels.push(@write(:number, text, place, steps_aside) else continue)
  }

  labels
}

// Names each finale or side show that's on the screen, if there's room anywhere near it.
pub fn Sheet.name_ends(edit self, run: Run) -> List<Label> {
  camera = @canvas.camera
  var labels = List<Label>()
  for end in run.ends {
    pose = run.tiles()[end.last_tile].pose
    if not camera.shows(pose.at) { continue }
    home = camera.character_at(pose.at.moved(pose.heading, camera.zoom.dot * name_distance))
    labels.push(@write(:name, end.name, home, steps_aside) else continue)
  }

  labels
}

// Writes a label at the first of these steps from its home that has room.
fn Sheet.write(edit self, kind: Kind, text: Str, home: Place, steps: [Place]) -> Label? {
  for (right, down) in steps {
    (first, row) = (home.0 + right, home.1 + down)
    end = first + text.size
    if not @has_room(kind, first, end, row, home) { continue }
    for column in first..end { @written.add((column, row)) }
    return Label { text, start: (first, row), is_at_home: down == 0 and first <= home.0 < end }
  }

  none
}

// A label hides nothing that matters, and touches no other label.
fn Sheet.has_room(self, kind: Kind, first: Int, end: Int, row: Int, home: Place) -> Bool {
  for column in first..end {
    if kind is :number and (column, row) == home { continue }
    if not @canvas.shows(column, row) or @marks.has((column, row)) { return false }
    hides_tile = match kind {
      :number => @canvas.is_flagged(column, row)
      :name => not @canvas.is_bare(column, row)
    }

    if hides_tile { return false }
  }

  for column in first - 1..=end {
    if @written.has((column, row)) { return false }
  }

  true
}
