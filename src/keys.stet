// What each key does.
import extra/term_ui as ui
import extra/tui { Event, Key, Mods }
import ./app { App, Hint }
import ./autotune { UntunableRun }
import ./color { Color }
import ./design { Refusal }
import ./tuning { UntunableLeg }

// How many steps the cursor takes with Shift.
const leap = 5

pub const help: List<(Text, Text)> = [
  ("arrows h j k l", "Move the cursor. With Shift it leaps."),
  ("Space Enter", "Draw to here. On a peg, put the pen down or lift it."),
  ("f", "Put the pen down in the middle of a line, to fork it."),
  ("m", "Move a peg or a field, or bend a line, until Space."),
  ("x X", "Remove a peg or a field. Remove a whole branch."),
  ("1 to 8", "Choose a color, and paint the leg or picture tile here."),
  ("p", "End a branch with a picture field. Again for another."),
  ("[ ] \{ }", "Make a picture narrower, wider, shorter or taller."),
  ("+ - d", "Lengthen or shorten this leg's detour by a tick. Flip it."),
  ("t T", "Tune this leg so that the finales coincide. Tune the whole run."),
  ("o", "Lock or unlock this leg. A locked one (■) isn't tuned."),
  ("a", "Make this branch a side show (~), or a finale again."),
  ("n Tab", "Go to this tile's break, or to the next trouble."),
  ("r , .", "Run or pause. Step a tick back or on."),
  ("Esc", "Stand the tiles up again, or lift the pen."),
  ("z Z v", "Zoom out. Zoom in. View the whole design."),
  ("s", "Show the setup plan, and print it."),
  ("e", "Load an example onto an empty floor."),
  ("u U q", "Undo. Redo. Quit. The design is saved as you go."),
]

// Returns false for an event that means nothing here, such as Ctrl-C, which the library handles.
pub fn handle(edit app: App, event: Event) -> Bool {
  :key(key, mods) = event else return false
  app.note_key(key, mods)
  if mods is not :plain | :shift { return false }

  app.notice = ""
  command(edit app, key, mods) catch e {
    app.notice = match e {
      Hint(hint) => hint.message
      Refusal(refusal) => refusal.message
      UntunableLeg(reason) => reason.message
      UntunableRun(reason) => reason.message()
    }
  }

  true
}

fn command(edit app: App, key: Key, mods: Mods) {
  if cursor_move(key) is some((right, down)) {
    steps = if mods is :shift { leap } else { 1 }
    return app.move_cursor(right * steps, down * steps)
  }

  // Any other key puts a carried peg down, and these do nothing more.
  was_carrying = app.is_carrying()
  app.put_down()
  if was_carrying and key is :char(' ') | :enter | :escape | :char('m') { return }

  match key {
    :char(' ') | :enter => app.place_peg()
    :char('f') => app.start_fork()
    :char('m') => app.pick_up()
    :char('x') | :backspace | :delete => app.remove()
    :char('X') => app.remove_branch()
    :char(digit) if digit is '1'..='8' => app.paint(Color.all[Int(digit) - Int('1')])
    :escape => app.cancel()
    :char('p') => app.add_field()
    :char(']') => app.resize_field(wider: 2, taller: 0)
    :char('[') => app.resize_field(wider: -2, taller: 0)
    :char('}') => app.resize_field(wider: 0, taller: 2)
    :char('{') => app.resize_field(wider: 0, taller: -2)
    :char('+') | :char('=') => app.lengthen_detour(1)
    :char('-') => app.lengthen_detour(-1)
    :char('d') => app.flip_detour()
    :char('t') => app.match_finales()
    :char('T') => app.tune_all()
    :char('o') => app.toggle_lock()
    :char('a') => app.toggle_side_show()
    :char('n') | :tab => app.visit_trouble()
    :char('r') => app.play_or_pause()
    :char('.') => app.step_playback(1)
    :char(',') => app.step_playback(-1)
    :char('v') => app.view_all()
    :char('s') => app.open_plan()
    :char('e') => app.load_example()
    :char('?') => app.page = :help
    :char('u') => app.undo()
    :char('U') => app.redo()
    :char('z') => app.zoom_to(app.camera.zoom.farther())
    :char('Z') => app.zoom_to(app.camera.zoom.closer())
    :char('q') => ui.quit()
    else => {}
  }
}

fn cursor_move(key: Key) -> (Int, Int)? {
  match key {
    :left | :char('h') => (-1, 0)
    :down | :char('j') => (0, 1)
    :up | :char('k') => (0, -1)
    :right | :char('l') => (1, 0)
    :char('H') => (-leap, 0)
    :char('J') => (0, leap)
    :char('K') => (0, -leap)
    :char('L') => (leap, 0)
    else => none
  }
}
