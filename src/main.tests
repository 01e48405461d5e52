// When a change is saved, and what the program prints. `play` is for other files' scenes too.
import tasks
import unix
import server/scenarios { main_host, read_file, run_command, write_file }
import ./editor {
  Exit, has_left_screen, last_words, leave, open_editor, open_plain_line, plan_of, press, saved,
  saved_after, screen,
}
import ./example { example }
import ./helpers { plain_line, sketch }
import ./meddling { Meddling, meddle }

// Runs a scene on a simulated machine that has the real main, where waiting takes no time.
pub fn play(scene: fn()) { scenarios.run(main, autostart: false, scene) }

test "a design is saved on quitting, and is there next time" with scenarios {
  play(() => {
    first = open_editor()
    expect leave(first, :keys(" LL q")) == 0 and saved() == sketch([(10, 0, 0)])
    expect has_left_screen(first)
    press(open_editor(), "", "11 tiles")
  })
}

test "Ctrl-C isn't a success, but it saves" with scenarios {
  play(() => {
    editor = open_editor()
    expect leave(editor, :keys(" L \x03")) == 130 and saved() == sketch([(5, 0, 0)])
  })
}

test "SIGTERM and a hangup save the last edit" with scenarios {
  signal = each<unix.SignalKind>(:term, :hup)
  play(() => {
    editor = open_editor()
    press(editor, " L ", "6 tiles")
    _ = leave(editor, :signal(signal))
    expect saved() == sketch([(5, 0, 0)]) and has_left_screen(editor)
  })
}

test "a kill loses only the last moment's work" with scenarios {
  play(() => {
    editor = open_editor()
    press(editor, " L ", "6 tiles")
    _ = tasks.sleep(1s)
    press(editor, "L ", "11 tiles")
    _ = tasks.sleep(50ms * each(0..8))
    _ = leave(editor, :signal(:kill))
    expect saved() == sketch([(5, 0, 0)]) or saved() == sketch([(5, 0, 0), (10, 0, 1)])
  })
}

test "an edit outlasts a kill that comes 300 ms later" with scenarios {
  play(() => {
    editor = open_plain_line()
    editor.type_text("+")
    _ = tasks.sleep(300ms)
    _ = leave(editor, :signal(:kill))
    expect saved() == plain_line(detour: 1)
  })
}

test "each edit is saved within a quarter of a second, however fast they come" with scenarios {
  pause = each(10ms, 50ms, 125ms, 250ms)
  play(() => {
    editor = open_plain_line()
    for typed in 1..=30 {
      editor.type_text("+")
      _ = tasks.sleep(pause)
      due = typed + 1 - 250 / pause.ms()
      expect saved() is some(design) and design.pegs[1].detour >= due
    }
  })
}

test "an edit is saved while the program is suspended" with scenarios {
  play(() => {
    editor = open_plain_line()
    editor.type_text("+\x1a")
    _ = tasks.sleep(1s)
    expect has_left_screen(editor) and saved() == plain_line(detour: 1)

    editor.signal(:cont)
    press(editor, "+", "A 22")
  })
}

// Time stands still here while T works, so this looks before the timer would have saved.
test "an edit is saved before T begins, since that can take longer than a save may" with scenarios {
  play(() => {
    editor = open_plain_line()
    editor.type_text("+T")
    _ = tasks.sleep(save_interval / 2)
    expect saved() == plain_line(detour: 1)
  })
}

test "however the player gets back to her shell, from any page, the last edit is saved"
    with scenarios {
  page = each("", "?", "s", "r")
  pause = each(1ms, 100ms)
  how = each<Exit>(
    :keys("qq"),
    :keys("\x03"),
    :keys("\x1a"),
    :signal(:term),
    :signal(:hup),
    :signal(:int),
    :signal(:quit),
    :end_of_input,
  )

  play(() => {
    editor = open_plain_line()
    editor.type_text("+{page}")
    _ = tasks.sleep(pause)
    _ = leave(editor, how)
    expect has_left_screen(editor) and saved() == plain_line(detour: 1)
  })
}

test "a file that isn't a design is left alone" with scenarios {
  play(() => {
    write_file("run.json", "shopping list")
    result = run_command("run.json")
    expect result.exit_code == 1 and result.stderr.contains("that file doesn't hold a design")
    expect read_file("run.json") == "shopping list"
  })
}

test "it says so if there's no terminal" with scenarios {
  play(() => {
    result = run_command("run.json")
    expect result.exit_code == 1 and result.stderr.contains("can't use the terminal")
  })
}

test "the plan is printed by Enter on its page, or later by --plan" with scenarios {
  play(() => {
    editor = open_editor()
    press(editor, "2 LL s", "SETUP PLAN")
    expect leave(editor, :keys("\r")) == 0
    expect last_words(editor).contains("11 red (R)")

    result = run_command("run.json --plan")
    expect result.exit_code == 0 and result.stdout.contains("11 red (R)")
  })
}

test "Enter prints the plan of a design that has to be rescued" with scenarios {
  play(() => {
    editor = open_plain_line()
    _ = saved_after(editor, "+")
    write_file("run.json", design_json.encode(example()))
    expect leave(editor, :keys("s\r")) == 1 and saved() == example()
    expect last_words(editor).contains("A finishes at tick 21")
    expect last_words(editor).contains("run.json.rescued")
    expect plan_of("run.json.rescued").contains("A finishes at tick 21")
  })
}

test "wherever the design ends up, Enter prints its whole plan first, and then what q would"
    with scenarios {
  meddling = each<Meddling?>(none, :write(0), :write_protect, :delete(0), :put_folder(0))
  is_full = each(false, true)
  play(() => {
    [after_q, after_enter] = ["q", "s\r"].map(keys => {
      main_host().edit_disk(disk => disk.free_bytes = 1 << 20)
      for name in io.list_names(".") { io.remove("./{name}") }
      editor = open_plain_line()
      var theirs = Map<Text, Text>()
      if meddling is some(act) { meddle(act, 0, edit theirs) }
      if is_full { main_host().edit_disk(disk => disk.free_bytes = 0) }
      code = leave(editor, :keys("+{keys}"))
      (code, last_words(editor).lines().map(line => Text(line)))
    }) else panic("there are two")

    expect after_enter == (after_q.0, plan_lines(Run.of(plain_line(detour: 1))) + after_q.1)
  })
}

test "a missing file has no plan" with scenarios {
  play(() => {
    result = run_command("run.json --plan")
    expect result.exit_code == 1 and result.stderr.contains("no such file")
  })
}

test "the example in README.md runs as shown" with scenarios {
  play(() => {
    editor = open_editor()
    press(
      editor,
      " LL " + "LK LLLL " + "HHHHHJ " + "LJ LL " + "r",
      "Finales: A 36, B 26 (10 early)",
    )
    press(editor, "T", "Tuned 2 finales to tick 36.")
    expect screen(editor).contains("★") and leave(editor, :keys("s\r")) == 0

    plan = plan_of("run.json")
    expect last_words(editor).lines() == plan.lines()
    expect plan.lines().first_items(12) == [
      "DOMINO RUN SETUP PLAN",
      "Clear 117.0 by 65.0 cm of floor, for tiles of 48 by 24 by 8 mm.",
      "A place is (right, down) in cm, from the top left corner to a tile's center.",
      "",
      "TILES TO BRING",
      "     67 white (W)",
      "     67 in all",
      "",
      "FINALES",
      "  A finishes at tick 36",
      "  B finishes at tick 36",
      "  They finish together, in a grand ending.",
    ]
  })
}
