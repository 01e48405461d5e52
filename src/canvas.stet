// Draws tiles as seen from above. A standing tile is a stroke of Braille dots, and a fallen one is
// a patch of solid half blocks.
import extra/tui { Frame, Style }
import ./camera { Camera }
import ./pose { Pose, width }
import ./vector { Vector, mm, unit }

// Braille numbers its dots in this order, by row and then by column.
const dot_bits: [[u8; 2]; 4] = [[0x01, 0x08], [0x02, 0x10], [0x04, 0x20], [0x40, 0x80]]
const blank_braille = 0x2800

const alarm_shade: u8 = 52

// A character's dots have one color, which is that of the last ones drawn. Dots hide `halves`, so a
// standing tile is never lost among fallen ones.
data Cell { dots: u8 = 0, shade: u8 = 0, is_flagged: Bool = false, halves: [u8?; 2] = [none, none] }

pub type Canvas { pub readonly camera: Camera, cells: List<Cell> }

pub fn Canvas.new(camera: Camera) -> Canvas {
  Canvas { camera, cells: List.filled(camera.columns * camera.rows, Cell {}) }
}

// A tile in the same character keeps its color.
pub fn Canvas.draw_dot(edit self, point: Vector, shade: u8) {
  dot = @camera.dot_at(point)
  cell = @cells[@cell_of(dot) else return]
  @set_dot(dot, if cell.dots == 0 { shade } else { cell.shade })
}

pub fn Canvas.draw_standing(edit self, pose: Pose, shade: u8) {
  (x, y) = @camera.dot_at(pose.at)
  across = pose.heading.right()
  half = width / 2 / @camera.zoom.dot
  for step in -half..=half {
    @set_dot((x + rounded(step * across.x), y + rounded(step * across.y)), shade)
  }
}

// A fallen tile is mostly under the next one, so it shows about a square of its color.
pub fn Canvas.draw_fallen(edit self, pose: Pose, shade: u8) {
  samples = if @camera.zoom is :close | :normal { 2 } else { 0 }
  for along in -samples..=samples {
    for across in -samples..=samples {
      point =
        pose.at.moved(pose.heading, along * 6 * mm).moved(pose.heading.right(), across * 5 * mm)
      dot = @camera.dot_at(point)
      @cells[@cell_of(dot) else continue].halves[dot.1 % 4 / 2] = shade
    }
  }
}

// Makes the character at a point stand out, even on a terminal that has no colors.
pub fn Canvas.flag(edit self, point: Vector) {
  @cells[@cell_of(@camera.dot_at(point)) else return].is_flagged = true
}

// Rounding is the same on both sides of 0, so that a stroke is symmetrical.
fn rounded(scaled: Int) -> Int { (scaled + scaled.sign() * unit / 2) / unit }

// Returns the position in `cells` of the character that holds a dot, if that's on the screen.
fn Canvas.cell_of(self, dot: (Int, Int)) -> Size? {
  (x, y) = dot
  if not (0 <= x < @camera.columns * 2 and 0 <= y < @camera.rows * 4) { return none }
  y / 4 * @camera.columns + x / 2
}

fn Canvas.set_dot(edit self, dot: (Int, Int), shade: u8) {
  edit cell = @cells[@cell_of(dot) else return]
  cell.dots |= dot_bits[dot.1 % 4][dot.0 % 2]
  cell.shade = shade
}

// Returns how a character of the screen looks, or none if it's off the screen.
pub fn Canvas.look_at(self, column: Int, row: Int) -> (Char, Style)? {
  cell = @cells[try @cell_of((column * 2, row * 4))]
  if cell.dots == 0 { return blocks(cell.halves) }
  braille = Char.of(blank_braille + u32(cell.dots)) else panic("Braille has all 256 patterns")
  (braille, @with_flag(column, row, Style { color: :numbered(cell.shade), bold: true }))
}

pub fn Canvas.shows(self, column: Int, row: Int) -> Bool {
  @cell_of((column * 2, row * 4)) is not none
}

pub fn Canvas.is_bare(self, column: Int, row: Int) -> Bool { @look_at(column, row)?.0 == ' ' }

pub fn Canvas.is_flagged(self, column: Int, row: Int) -> Bool {
  @cells[@cell_of((column * 2, row * 4)) else return false].is_flagged
}

// Returns the style with the character's flag, if it has one, so that a sign that's drawn over a
// tile doesn't hide that it's left standing.
pub fn Canvas.with_flag(self, column: Int, row: Int, style: Style) -> Style {
  if not @is_flagged(column, row) { return style }
  Style { ..style, background: :numbered(alarm_shade), underline: true }
}

fn blocks(halves: [u8?; 2]) -> (Char, Style) {
  match (halves[0], halves[1]) {
    (none, none) => (' ', Style {})
    (some(upper), none) => ('▀', Style { color: :numbered(upper) })
    (none, some(lower)) => ('▄', Style { color: :numbered(lower) })
    (some(upper), some(lower)) if upper == lower => ('█', Style { color: :numbered(upper) })
    (some(upper), some(lower)) =>
      ('▀', Style { color: :numbered(upper), background: :numbered(lower) })
  }
}

pub fn Canvas.paint(self, edit frame: Frame) {
  for row in 0..@camera.rows {
    for column in 0..@camera.columns {
      if @look_at(column, row) is some((glyph, style)) and glyph != ' ' {
        frame.put(column, row, "{glyph}", style)
      }
    }
  }
}
