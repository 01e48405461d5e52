// Draws the floor: the tiles, the marks on them and the cursor.
import extra/tui { Frame, Style }
import ./app { App }
import ./camera { Camera }
import ./canvas { Canvas }
import ./floor { Square }
import ./labels { Label, Place, Sheet }
import ./run { Run }

const guide_shade: u8 = 244

pub fn draw(edit frame: Frame, app: App) {
  var canvas = Canvas.new(app.camera)
  draw_tiles(edit canvas, app.run, app.playback?.tick)
  breaks = places_of(app, app.run.break_tiles())
  snags = places_of(app, app.run.other_snags())

  // The guide is drawn afterward, so that it doesn't push a name aside.
  (numbers, names) = find_labels(canvas, app, breaks, snags)
  if app.playback is none { draw_guide(edit canvas, app) }

  canvas.paint(edit frame)
  draw_cursor(edit frame, canvas, app)
  if app.playback is none { draw_pegs(edit frame, canvas, app) }
  draw_snags(edit frame, canvas, snags)
  draw_breaks(edit frame, breaks, numbers)
  for name in names { name.put(edit frame, Style { color: :green, bold: true }) }
}

fn places_of(app: App, tiles: [Size]) -> List<Place> {
  tiles.map(tile => app.camera.character_at(app.run.tiles()[tile].pose.at))
}

// Returns the breaks' numbers, which come first and may hide a peg or the cursor, and then the
// names of the branches' ends.
fn find_labels(
  canvas: Canvas,
  app: App,
  breaks: [Place],
  snags: [Place],
) -> (List<Label>, List<Label>) {
  var sheet = Sheet.new(canvas, breaks + snags)
  numbers = sheet.number(breaks)
  (column, row) = first_character(app.camera, app.cursor)
  sheet.mark([(column, row), (column + 1, row)])
  sheet.mark(app.run.design.pegs.map(peg => first_character(app.camera, peg.at.square())))
  (numbers, sheet.name_ends(app.run))
}

// Draws the tiles as they are at a tick, or with no tick, before the starter is pushed.
fn draw_tiles(edit canvas: Canvas, run: Run, tick: Size?) {
  for index, tile in run.tiles() {
    if not tile.is_on_floor() { continue }
    fall = run.toppling.fall_of(index)
    if fall?.tick is some(fell_at) and tick is some(now) and fell_at <= now {
      canvas.draw_fallen(tile.pose, tile.color.shade)
    } else {
      canvas.draw_standing(tile.pose, tile.color.shade)
    }

    if fall is none { canvas.flag(tile.pose.at) }
  }
}

// Dots the way from the pen to the cursor, where the next leg would go.
fn draw_guide(edit canvas: Canvas, app: App) {
  from = app.run.design.pegs[app.pen else return].at.center()
  to = app.cursor.center()
  dots = to.minus(from).length() / (app.camera.zoom.dot * 4)
  for step in 1..dots { canvas.draw_dot(from.toward(to, step, dots), guide_shade) }
}

// A square's center is in the second of its two characters, so a mark in the first seldom hides a
// tile.
fn first_character(camera: Camera, at: Square) -> (Int, Int) {
  (column, row) = camera.character_at(at.center())
  (column - 1, row)
}

fn draw_cursor(edit frame: Frame, canvas: Canvas, app: App) {
  (first, row) = first_character(app.camera, app.cursor)
  for column in first..first + 2 {
    (glyph, style) = canvas.look_at(column, row) else continue

    // Reversing a solid block would look like a hole in the line.
    shown = if glyph is '█' | '▀' | '▄' { '▒' } else { glyph }
    frame.put(column, row, "{shown}", Style { ..style, reverse: true })
  }
}

fn draw_pegs(edit frame: Frame, canvas: Canvas, app: App) {
  for index, peg in app.run.design.pegs {
    has_pen = app.pen == index
    (column, row) = first_character(app.camera, peg.at.square())
    glyph = peg_glyph(index == 0, has_pen, app.run.design.is_locked(index))
    color: tui.Color = if has_pen { :cyan } else { :numbered(guide_shade) }
    style = Style { color, reverse: peg.at.square() == app.cursor }
    frame.put(column, row, glyph, canvas.with_flag(column, row, style))
  }
}

table peg_glyph(is_starter: Bool, has_pen: Bool, is_locked: Bool) -> Str {
  true  | _     | _     => "►"
  false | true  | _     => "●"
  false | false | true  => "■"
  false | false | false => "○"
}

fn draw_snags(edit frame: Frame, canvas: Canvas, snags: [Place]) {
  style = Style { color: :yellow, bold: true, reverse: true }
  for (column, row) in snags {
    frame.put(column, row, "!", canvas.with_flag(column, row, style))
  }
}

// A break shows its number, or a * if that has to go beside it.
fn draw_breaks(edit frame: Frame, breaks: [Place], numbers: [Label]) {
  style = Style { color: :red, bold: true, reverse: true }
  for (column, row) in breaks { frame.put(column, row, "*", style) }
  for number in numbers {
    number.put(edit frame, Style { ..style, reverse: number.is_at_home })
  }
}
