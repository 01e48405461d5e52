// Puts the cursor where a test needs it.

// The cursor takes longer steps from far away, so this zooms first.
pub fn place_cursor(edit app: App, at: Square) {
  app.zoom_to(:normal)
  app.move_cursor(at.x - app.cursor.x, at.y - app.cursor.y)
}

// Opens the design with the cursor on this leg's peg.
pub fn on_leg(design: Design, leg: Size) -> App {
  var app = App.new(design)
  place_cursor(edit app, design.pegs[leg].at.square())
  app
}
