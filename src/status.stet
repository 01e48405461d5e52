// The words around the floor.
import ./app { App }

pub fn summary(app: App) -> Text { app.run.tile_count().with_noun("tile", "tiles") }

// Describes what's under the cursor, or else says what to do next.
pub fn at_cursor(app: App) -> Text {
  if app.run.design.pegs.is_empty() { return "Press Space to stand the starter." }
  if app.is_carrying() {
    return "The peg moves with the cursor. Press Space to put it down."
  }

  tile = app.run.tile_at(app.cursor) else return advice(app)
  color = app.run.tiles()[tile].color.name
  if app.run.toppling.fall_of(tile) is some(fall) {
    "This {color} tile falls at tick {fall.tick}."
  } else {
    "This {color} tile is left standing."
  }
}

fn advice(app: App) -> Text {
  if app.pen is none {
    return "Press Space on a peg to draw from it. A second leg makes a fork."
  }

  "Press Space to draw to here, or Esc to lift the pen."
}
