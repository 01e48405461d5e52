// What the screen shows.
import extra/term_ui as ui
import extra/tui { Frame, Style }
import ./app { App }
import ./keys

// This runs again after every key or timer.
pub fn show(edit app: App) {
  ui.intercept_keys(event => keys.handle(edit app, event))
  ui.label(" Domino Run Designer", style: Style { bold: true, reverse: true })
  ui.with_size((columns, rows) => {
    app.fit_screen(columns, rows)
    ui.canvas((edit frame) => draw_floor(edit frame, app))
  })

  ui.label("arrows move  z Z zoom  q quit", style: Style { dim: true })
}

fn draw_floor(edit frame: Frame, app: App) {
  (column, row) = app.camera.character_at(app.cursor.center())
  frame.put(column - 1, row, "  ", Style { reverse: true })
}
