// What each key does.
import extra/term_ui as ui
import extra/tui { Event, Key }
import ./app { App }

// How many steps the cursor takes with Shift.
const leap = 5

// Returns false for an event that means nothing here, such as Ctrl-C, which the library handles.
pub fn handle(edit app: App, event: Event) -> Bool {
  :key(key, mods) = event else return false
  if mods is not :plain | :shift { return false }

  if cursor_move(key) is some((right, down)) {
    steps = if mods is :shift { leap } else { 1 }
    app.move_cursor(right * steps, down * steps)
    return true
  }

  match key {
    :char('z') => app.zoom_to(app.camera.zoom.farther())
    :char('Z') => app.zoom_to(app.camera.zoom.closer())
    :char('q') => ui.quit()
    else => return false
  }

  true
}

fn cursor_move(key: Key) -> (Int, Int)? {
  match key {
    :left | :char('h') => (-1, 0)
    :down | :char('j') => (0, 1)
    :up | :char('k') => (0, -1)
    :right | :char('l') => (1, 0)
    :char('H') => (-leap, 0)
    :char('J') => (0, leap)
    :char('K') => (0, -leap)
    :char('L') => (leap, 0)
    else => none
  }
}
