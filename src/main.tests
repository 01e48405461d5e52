// The command line, and when a change is saved.
import file_details
import tasks
import unix
import server/scenarios { main_host, read_file, run_command, write_file }
import ./design { Design }
import ./editor {
  Exit, has_left_screen, last_words, leave, open_editor, open_plain_line, plan_of, press, saved,
  saved_after, screen,
}
import ./example { example }
import ./helpers { plain_line, sketch }
import ./meddling { Meddling, meddle, rescue_named_in }

// Runs a scene on a simulated machine that has the real main, where waiting takes no time.
pub fn play(scene: fn()) { scenarios.run(main, autostart: false, scene) }

test "a design is saved on quitting, and is there next time" with scenarios {
  play(() => {
    first = open_editor()
    expect leave(first, :keys(" LL q")) == 0 and saved() == sketch([(10, 0, 0)])
    expect has_left_screen(first)
    press(open_editor(), "", "11 tiles")
  })
}

test "Ctrl-C isn't a success, but it saves" with scenarios {
  play(() => {
    editor = open_editor()
    expect leave(editor, :keys(" L \x03")) == 130 and saved() == sketch([(5, 0, 0)])
  })
}

test "SIGTERM and a hangup save the last edit" with scenarios {
  signal = each<unix.SignalKind>(:term, :hup)
  play(() => {
    editor = open_editor()
    press(editor, " L ", "6 tiles")
    _ = leave(editor, :signal(signal))
    expect saved() == sketch([(5, 0, 0)]) and has_left_screen(editor)
  })
}

test "a kill loses only the last moment's work" with scenarios {
  play(() => {
    editor = open_editor()
    press(editor, " L ", "6 tiles")
    _ = tasks.sleep(1s)
    press(editor, "L ", "11 tiles")
    _ = tasks.sleep(50ms * each(0..8))
    _ = leave(editor, :signal(:kill))
    expect saved() == sketch([(5, 0, 0)]) or saved() == sketch([(5, 0, 0), (10, 0, 1)])
  })
}

test "an edit outlasts a kill that comes 300 ms later" with scenarios {
  play(() => {
    editor = open_plain_line()
    editor.type_text("+")
    _ = tasks.sleep(300ms)
    _ = leave(editor, :signal(:kill))
    expect saved() == plain_line(detour: 1)
  })
}

test "each edit is saved within a quarter of a second, however fast they come" with scenarios {
  pause = each(10ms, 50ms, 125ms, 250ms)
  play(() => {
    editor = open_plain_line()
    for typed in 1..=30 {
      editor.type_text("+")
      _ = tasks.sleep(pause)
      due = typed + 1 - 250 / pause.ms()
      expect saved() is some(design) and design.pegs[1].detour >= due
    }
  })
}

test "an edit is saved while the program is suspended" with scenarios {
  play(() => {
    editor = open_plain_line()
    editor.type_text("+\x1a")
    _ = tasks.sleep(1s)
    expect has_left_screen(editor) and saved() == plain_line(detour: 1)

    editor.signal(:cont)
    press(editor, "+", "A 22")
  })
}

test "however the player gets back to her shell, from any page, the last edit is saved"
    with scenarios {
  page = each("", "?", "s", "r")
  pause = each(1ms, 100ms)
  how = each<Exit>(
    :keys("qq"),
    :keys("\x03"),
    :keys("\x1a"),
    :signal(:term),
    :signal(:hup),
    :signal(:int),
    :signal(:quit),
    :end_of_input,
  )

  play(() => {
    editor = open_plain_line()
    editor.type_text("+{page}")
    _ = tasks.sleep(pause)
    _ = leave(editor, how)
    expect has_left_screen(editor) and saved() == plain_line(detour: 1)
  })
}

test "a file that isn't a design is left alone" with scenarios {
  play(() => {
    write_file("run.json", "shopping list")
    result = run_command("run.json")
    expect result.exit_code == 1 and result.stderr.contains("that file doesn't hold a design")
    expect read_file("run.json") == "shopping list"
  })
}

test "it says so if there's no terminal" with scenarios {
  play(() => {
    result = run_command("run.json")
    expect result.exit_code == 1 and result.stderr.contains("can't use the terminal")
  })
}

test "the plan is printed by Enter on its page, or later by --plan" with scenarios {
  play(() => {
    editor = open_editor()
    press(editor, "2 LL s", "SETUP PLAN")
    expect leave(editor, :keys("\r")) == 0
    expect last_words(editor).contains("11 red (R)")

    result = run_command("run.json --plan")
    expect result.exit_code == 0 and result.stdout.contains("11 red (R)")
  })
}

test "Enter prints the plan of a design that has to be rescued" with scenarios {
  play(() => {
    editor = open_plain_line()
    _ = saved_after(editor, "+")
    write_file("run.json", design_json.encode(example()))
    expect leave(editor, :keys("s\r")) == 1 and saved() == example()
    expect last_words(editor).contains("A finishes at tick 21")
    expect last_words(editor).contains("run.json.rescued")
    expect plan_of("run.json.rescued").contains("A finishes at tick 21")
  })
}

test "wherever the design ends up, Enter prints its whole plan first, and then what q would"
    with scenarios {
  meddling = each<Meddling?>(none, :write(0), :write_protect, :delete(0), :put_folder(0))
  is_full = each(false, true)
  play(() => {
    [after_q, after_enter] = ["q", "s\r"].map(keys => {
      main_host().edit_disk(disk => disk.free_bytes = 1 << 20)
      for name in io.list_names(".") { io.remove("./{name}") }
      editor = open_plain_line()
      var theirs = Map<Text, Text>()
      if meddling is some(act) { meddle(act, 0, edit theirs) }
      if is_full { main_host().edit_disk(disk => disk.free_bytes = 0) }
      code = leave(editor, :keys("+{keys}"))
      (code, last_words(editor).lines().map(line => Text(line)))
    }) else panic("there are two")

    expect after_enter == (after_q.0, plan_lines(Run.of(plain_line(detour: 1))) + after_q.1)
  })
}

test "a missing file has no plan" with scenarios {
  play(() => {
    result = run_command("run.json --plan")
    expect result.exit_code == 1 and result.stderr.contains("no such file")
  })
}

// Time stands still here while T works, so this looks before the timer would have saved.
test "an edit is saved before T begins, since that can take longer than a save may" with scenarios {
  play(() => {
    editor = open_plain_line()
    editor.type_text("+T")
    _ = tasks.sleep(save_interval / 2)
    expect saved() == plain_line(detour: 1)
  })
}

fn mode_of(name: Str) -> Int? { file_details.metadata("./{name}", follow: true)?.mode }

test "a design's other files are as private as its own was when I opened it" with scenarios {
  mode = each(0o600, 0o644)
  has_history = each(false, true)
  play(() => {
    write_file("run.json", design_json.encode(plain_line()))
    file_details.chmod("run.json", mode)
    if has_history {
      write_file("run.json.history", "")
      file_details.chmod("run.json.history", 0o644)
    }

    editor = open_editor()
    _ = saved_after(editor, "+")
    expect mode_of("run.json.history") == mode

    io.remove("run.json")
    _ = saved_after(editor, "+")
    expect mode_of("run.json") == mode

    write_file("run.json", design_json.encode(example()))
    _ = saved_after(editor, "+")
    expect mode_of("run.json.rescued") == mode and mode_of("run.json.rescued.history") == mode
  })
}

test "a mode that I widen while editing lasts only if I make no edit" with scenarios {
  (keys, mode, history_mode) = each<(Text, Int, Int?)>(("", 0o644, none), ("+", 0o600, 0o600))
  play(() => {
    write_file("run.json", design_json.encode(plain_line()))
    file_details.chmod("run.json", 0o600)
    editor = open_editor()
    file_details.chmod("run.json", 0o644)
    editor.type_text("LL{keys}")
    expect leave(editor, :keys("q")) == 0
    expect mode_of("run.json") == mode and mode_of("run.json.history") == history_mode
  })
}

// The permissions of the group and others.
type Access = Int where 0 <= it <= 0o77

fn gives_more_than(name: Str, access: Access) -> Bool {
  mode_of(name) is some(mode) and (mode & 0o77 & ~access) != 0
}

test "whatever happens to the files, none that's written gives more access than I opened with" (
  access: Access,
  is_read_only: Bool,
  rounds: List<(Meddling?, Access?)>,
) with scenarios {
  play(() => {
    write_file("run.json", design_json.encode(plain_line()))
    file_details.chmod("run.json", access | if is_read_only { 0o400 } else { 0o600 })
    editor = open_editor()
    var theirs = Map<Text, Text>()
    for round, (meddling, opened_up) in rounds.first_items(6) {
      if meddling is some(act) { meddle(act, round, edit theirs) }
      if opened_up is some(extra) {
        for name in io.list_names(".") {
          file_details.chmod("./{name}", ((mode_of(name) else 0) | extra) & 0o777)
        }
      }

      editor.type_text("+")
      _ = tasks.sleep(250ms)
      mine = rescue_named_in(screen(editor)) else "run.json"
      expect read_file(mine) == design_json.encode(plain_line(detour: round + 1))
      expect mode_of("{mine}.history") is not none and not screen(editor).contains("Undo won't")
      expect not gives_more_than(mine, access) and not gives_more_than("{mine}.history", access)
    }
  })
}

test "no file of a private design is open to others, even in the middle of a save" with scenarios {
  is_rescued = each(false, true)
  play(() => {
    already_there = io.list_names(".")
    write_file("run.json", design_json.encode(plain_line()))
    file_details.chmod("run.json", 0o600)
    editor = open_editor()
    if is_rescued { write_file("run.json", "shopping list") } else { io.remove("run.json") }
    simulate(only: [:crash], () => {
      editor.type_text("+")
      _ = tasks.sleep(1s)
    })

    made = io.list_names(".").filter(name => not already_there.has(name))
    expect made.filter(name => gives_more_than(name, 0)) == []
  })
}

test "a history that's too open is put right though my work is rescued, unless it's a design"
    with scenarios {
  (contents, mode) = each((Text("a history"), 0o600), (design_json.encode(example()), 0o644))
  play(() => {
    write_file("run.json", design_json.encode(plain_line()))
    file_details.chmod("run.json", 0o600)
    write_file("run.json.history", contents)
    file_details.chmod("run.json.history", 0o644)
    editor = open_editor()
    write_file("run.json", "shopping list")
    press(editor, "+", "rescued")
    expect mode_of("run.json.history") == mode and read_file("run.json.history") == contents
  })
}

test "a new design's files follow the umask, and so do those of one that's open to all"
    with scenarios {
  is_new = each(true, false)
  play(() => {
    if not is_new {
      write_file("run.json", design_json.encode(Design.empty()))
      file_details.chmod("run.json", 0o777)
    }

    editor = open_editor()
    io.remove("run.json")
    _ = saved_after(editor, " ")
    expect mode_of("run.json") == 0o644 and mode_of("run.json.history") == 0o644
  })
}
