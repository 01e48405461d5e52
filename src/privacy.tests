// The modes of the files that the real program writes.
import file_details
import io
import tasks
import server/scenarios { read_file, write_file }
import ./design { Design }
import ./design_json
import ./editor { leave, open_editor, press, saved_after, screen }
import ./example { example }
import ./helpers { plain_line }
import ./main { play }
import ./meddling { Meddling, meddle, rescue_named_in }

fn mode_of(name: Str) -> Int? { file_details.metadata("./{name}", follow: true)?.mode }

// The permissions of the group and others.
type Access = Int where 0 <= it <= 0o77

fn gives_more_than(name: Str, access: Access) -> Bool {
  mode_of(name) is some(mode) and (mode & 0o77 & ~access) != 0
}

test "a design's other files are as private as its own was when I opened it" with scenarios {
  mode = each(0o600, 0o644)
  has_history = each(false, true)
  play(() => {
    write_file("run.json", design_json.encode(plain_line()))
    file_details.chmod("run.json", mode)
    if has_history {
      write_file("run.json.history", "")
      file_details.chmod("run.json.history", 0o644)
    }

    editor = open_editor()
    _ = saved_after(editor, "+")
    expect mode_of("run.json.history") == mode

    io.remove("run.json")
    _ = saved_after(editor, "+")
    expect mode_of("run.json") == mode

    write_file("run.json", design_json.encode(example()))
    _ = saved_after(editor, "+")
    expect mode_of("run.json.rescued") == mode and mode_of("run.json.rescued.history") == mode
  })
}

test "a mode that I widen while editing lasts only if I make no edit" with scenarios {
  (keys, mode, history_mode) = each<(Text, Int, Int?)>(("", 0o644, none), ("+", 0o600, 0o600))
  play(() => {
    write_file("run.json", design_json.encode(plain_line()))
    file_details.chmod("run.json", 0o600)
    editor = open_editor()
    file_details.chmod("run.json", 0o644)
    editor.type_text("LL{keys}")
    expect leave(editor, :keys("q")) == 0
    expect mode_of("run.json") == mode and mode_of("run.json.history") == history_mode
  })
}

test "a history that's too open is put right though my work is rescued, unless it's a design"
    with scenarios {
  (contents, mode) = each((Text("a history"), 0o600), (design_json.encode(example()), 0o644))
  play(() => {
    write_file("run.json", design_json.encode(plain_line()))
    file_details.chmod("run.json", 0o600)
    write_file("run.json.history", contents)
    file_details.chmod("run.json.history", 0o644)
    editor = open_editor()
    write_file("run.json", "shopping list")
    press(editor, "+", "rescued")
    expect mode_of("run.json.history") == mode and read_file("run.json.history") == contents
  })
}

test "a new design's files follow the umask, and so do those of one that's open to all"
    with scenarios {
  is_new = each(true, false)
  play(() => {
    if not is_new {
      write_file("run.json", design_json.encode(Design.empty()))
      file_details.chmod("run.json", 0o777)
    }

    editor = open_editor()
    io.remove("run.json")
    _ = saved_after(editor, " ")
    expect mode_of("run.json") == 0o644 and mode_of("run.json.history") == 0o644
  })
}

test "whatever happens to the files, none that's written gives more access than I opened with" (
  access: Access,
  is_read_only: Bool,
  rounds: List<(Meddling?, Access?)>,
) with scenarios {
  play(() => {
    write_file("run.json", design_json.encode(plain_line()))
    file_details.chmod("run.json", access | if is_read_only { 0o400 } else { 0o600 })
    editor = open_editor()
    var theirs = Map<Text, Text>()
    for round, (meddling, opened_up) in rounds.first_items(6) {
      if meddling is some(act) { meddle(act, round, edit theirs) }
      if opened_up is some(extra) {
        for name in io.list_names(".") {
          file_details.chmod("./{name}", ((mode_of(name) else 0) | extra) & 0o777)
        }
      }

      editor.type_text("+")
      _ = tasks.sleep(250ms)
      mine = rescue_named_in(screen(editor)) else "run.json"
      expect read_file(mine) == design_json.encode(plain_line(detour: round + 1))
      expect mode_of("{mine}.history") is not none and not screen(editor).contains("Undo won't")
      expect not gives_more_than(mine, access) and not gives_more_than("{mine}.history", access)
    }
  })
}

test "no file of a private design is open to others, even in the middle of a save" with scenarios {
  is_rescued = each(false, true)
  play(() => {
    already_there = io.list_names(".")
    write_file("run.json", design_json.encode(plain_line()))
    file_details.chmod("run.json", 0o600)
    editor = open_editor()
    if is_rescued { write_file("run.json", "shopping list") } else { io.remove("run.json") }
    simulate(only: [:crash], () => {
      editor.type_text("+")
      _ = tasks.sleep(1s)
    })

    made = io.list_names(".").filter(name => not already_there.has(name))
    expect made.filter(name => gives_more_than(name, 0)) == []
  })
}
