// What the screen shows.
import extra/term_ui as ui
import extra/tui { Run, Style }
import ./app { App }
import ./color { Color }
import ./keys
import ./playback
import ./scene
import ./status

// This runs again after every key or timer.
pub fn show(edit app: App) {
  page = copy app.page
  match page {
    :floor => floor_page(edit app)
    :help => help_page(edit app)
    :plan(lines) => plan_page(edit app, lines.value)
  }
}

const legend = "A tile on dark red is left standing. A red number or * is a break, where a chain "
  + "fails. ! is another tight turn or crossing, and a letter is a finale. Turns of up to 40 degrees a tile "
  + "work, and lines can't cross."

fn help_page(edit app: App) {
  ui.scroll("help", () => {
    for (names, effect) in keys.help {
      ui.row(() => {
        ui.label(names, style: Style { bold: true }, width: :fixed(16))
        ui.text(effect, width: :fill)
      })
    }

    ui.label("")
    ui.text(legend)
  })

  ui.label("Esc back", style: Style { dim: true })
  if is_closed_by('?') { app.page = :floor }
}

// A page is closed by Esc, q or the key that opened it.
fn is_closed_by(opener: Char) -> Bool {
  ui.is_pressed(:escape) or ui.is_pressed(:char('q')) or ui.is_pressed(:char(opener))
}

fn plan_page(edit app: App, lines: [Text]) {
  ui.scroll_list("plan", lines.size, row => ui.text(lines[row]))
  ui.label("↑ ↓ PgUp PgDn scroll  Enter quit and print  Esc back", style: Style { dim: true })
  if is_closed_by('s') { app.page = :floor }

  if ui.is_pressed(:enter) {
    app.wants_printout = true
    ui.quit()
  }
}

fn floor_page(edit app: App) {
  ui.intercept_keys(event => keys.handle(edit app, event))
  if app.playback?.is_playing == true and ui.every("tick", playback.tick_time) {
    app.advance_playback()
  }

  ui.row(gap: 2, () => {
    ui.label(" Domino Run Designer ", style: Style { bold: true, reverse: true })
    ui.label(status.summary(app.run), width: :fill)
    ui.styled_text(palette(app), wraps: false)
  })

  ui.with_size((columns, rows) => {
    app.fit_screen(columns, rows)
    ui.canvas((edit frame) => scene.draw(edit frame, app))
  })

  is_grand = app.run.grand_ending() is not none
  ui.label(status.finales(app.run), style: Style {
    color: if is_grand { :green } else { :usual },
    bold: true,
  })

  status_line(app)
  ui.label(
    "Space draw  f fork  p picture  + - detour  t tune  r run  s plan  ? help  q quit",
    style: Style { dim: true },
  )
}

fn status_line(app: App) {
  if app.notice.is_empty() { return ui.label(status.at_cursor(app)) }
  ui.label(app.notice, style: Style { color: :yellow, bold: true })
}

// Shows each color's key, with the brush's picked out.
fn palette(app: App) -> List<Run> {
  Color.all.map(color => Run {
    text: if color == app.brush { "[{Int(color) + 1}]" } else { "{Int(color) + 1}" },
    style: Style { color: :numbered(color.shade), reverse: true },
  })
}
