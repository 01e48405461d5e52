// What the screen shows.
import extra/term_ui as ui
import extra/tui { Run, Style }
import ./app { App }
import ./color { Color }
import ./keys
import ./playback
import ./scene
import ./status

// This runs again after every key or timer.
pub fn show(edit app: App) {
  ui.intercept_keys(event => keys.handle(edit app, event))
  if app.playback?.is_playing == true and ui.every("tick", playback.tick_time) {
    app.advance_playback()
  }

  ui.row(gap: 2, () => {
    ui.label(" Domino Run Designer ", style: Style { bold: true, reverse: true })
    ui.label(status.summary(app.run), width: :fill)
    ui.styled_text(palette(app), wraps: false)
  })

  ui.with_size((columns, rows) => {
    app.fit_screen(columns, rows)
    ui.canvas((edit frame) => scene.draw(edit frame, app))
  })

  is_grand = app.run.grand_ending() is not none
  ui.label(status.finales(app.run), style: Style {
    color: if is_grand { :green } else { :usual },
    bold: true,
  })

  status_line(app)
  ui.label(
    "Space draw  f fork  p picture  + - detour  t tune  r run  n next break  u undo  q quit",
    style: Style { dim: true },
  )
}

fn status_line(app: App) {
  if app.notice.is_empty() { return ui.label(status.at_cursor(app)) }
  ui.label(app.notice, style: Style { color: :yellow, bold: true })
}

// Shows each color's key, with the brush's picked out.
fn palette(app: App) -> List<Run> {
  Color.all.map(color => Run {
    text: if color == app.brush { "[{Int(color) + 1}]" } else { "{Int(color) + 1}" },
    style: Style { color: :numbered(color.shade), reverse: true },
  })
}
