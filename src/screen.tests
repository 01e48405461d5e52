// Types into the editor and reads its screen. A Session runs the view with no terminal.
import extra/term_ui as ui
import extra/tui { Frame }
import ./app { App, place_cursor }
import ./design { Design }
import ./floor { Square }
import ./view

pub data Screen {
  app: App = App.new(Design.empty()),
  session: ui.Session = ui.Session.new((80, 24)),
}

pub fn Screen.frame(edit self) -> Frame {
  @session.render((edit provider) => with ui.View = edit provider { view.show(edit @app) })
}

// Types the keys, and returns the text on the screen.
pub fn Screen.press(edit self, typed: Str) -> Text {
  _ = @frame()
  @session.send_keys(typed, uses_alt: false)
  @frame().text()
}

pub fn Screen.press_at(edit self, x: Int, y: Int, typed: Str) -> Text {
  _ = @frame()
  place_cursor(edit @app, Square { x, y })
  @press(typed)
}

pub fn after_typing(typed: Str) -> App {
  var screen = Screen {}
  _ = screen.press(typed)
  screen.app
}

// A line with two hairpins.
pub const zigzag = " LL HHjjj LLjjj \x1b"

// A fork whose upper branch is 10 ticks longer. The cursor ends in the lower one's last leg.
pub const uneven = " LL LK LLLL HHHHHJ LJ LL \x1bH"
