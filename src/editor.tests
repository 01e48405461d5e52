// Works the real program in a scene, as a player at a terminal would. `play` in main.tests begins
// the scene.
import tasks
import unix
import extra/tui
import server/scenarios {
  HostProcess, becomes_true, main_host, read_file, run_command, start_command, write_file,
}
import ./design { Design }
import ./design_json
import ./helpers { plain_line }

pub fn screen(editor: HostProcess) -> Text {
  var pane = tui.Pane.new(80, 24, 0)
  _ = pane.push(editor.terminal_output().bytes)
  pane.frame(0).text()
}

// Types the keys, and waits for the screen to show the text.
pub fn press(editor: HostProcess, keys: Str, expected: Str) {
  editor.type_text(keys)
  expect becomes_true(2s, () => screen(editor).contains(expected))
}

pub fn open_editor(name: Str = "run.json") -> HostProcess {
  editor = start_command(name, has_terminal: true)
  press(editor, "", "Domino Run Designer")
  editor
}

// The cursor begins in the middle of the line.
pub fn open_plain_line() -> HostProcess {
  write_file("run.json", design_json.encode(plain_line()))
  open_editor()
}

// From the last peg, + and - find the leg however far it has bowed.
pub fn open_at_last_peg() -> HostProcess {
  editor = open_plain_line()
  editor.type_text("LL")
  editor
}

pub type Exit = keys(Text) | signal(unix.SignalKind) | end_of_input | power_cut

// Returns the exit code, or none if the editor hasn't ended within a second.
pub fn leave(editor: HostProcess, how: Exit) -> Int? {
  match how {
    :keys(keys) => editor.type_text(keys)
    :signal(kind) => editor.signal(kind)
    :end_of_input => editor.close_input()
    :power_cut => {
      main_host().power_loss()
      main_host().start()
    }
  }

  editor.wait_for_exit(1s)
}

// Returns whether the editor has given the terminal's usual screen back.
pub fn has_left_screen(editor: HostProcess) -> Bool {
  editor.terminal_output().contains("\x1b[?1049l")
}

// Returns what the editor printed once it had given the screen back.
pub fn last_words(editor: HostProcess) -> Text {
  editor.terminal_output().cut_text("\x1b[?1049l").1 else ""
}

pub fn saved(name: Str = "run.json") -> Design? { design_json.decode(try read_file(name)) }

// Types the keys, and returns what the file holds once they're saved.
pub fn saved_after(editor: HostProcess, keys: Str) -> Design {
  editor.type_text(keys)
  _ = tasks.sleep(250ms)
  saved() else panic("the file is missing")
}

pub fn plan_of(name: Str) -> Text { run_command("{name} --plan").stdout }
