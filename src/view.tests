// A Session runs the view with no terminal.
import ./floor { Spot }

type Screen { app: App = App {}, session: ui.Session = ui.Session.new((80, 24)) }

fn Screen.frame(edit self) -> Frame {
  @session.render((edit provider) => with ui.View = edit provider { show(edit @app) })
}

// Types the keys, and returns the text on the screen.
fn Screen.press(edit self, typed: Str) -> Text {
  _ = @frame()
  @session.send_keys(typed, uses_alt: false)
  @frame().text()
}

fn after_typing(typed: Str) -> App {
  var screen = Screen {}
  _ = screen.press(typed)
  screen.app
}

test "letters and arrows move the cursor, and leap with Shift" {
  expect after_typing("llj\x1b[A\x1b[A").cursor == Spot { x: 2, y: -1 }
  expect after_typing("H\x1b[1;2B").cursor == Spot { x: -5, y: 5 }
}

test "the cursor takes longer steps from far away" {
  expect after_typing("zzzzzl").cursor == Spot { x: 8, y: 0 }
  expect after_typing("zZZZl").cursor == Spot { x: 1, y: 0 }
}
