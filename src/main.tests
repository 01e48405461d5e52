// The command line, and when a change is saved.
import codec
import file_details
import tasks
import unix
import server/scenarios {
  becomes_true, main_host, read_file, read_file_bytes, run_command, write_file,
}
import ./design { Design }
import ./editor {
  Exit, has_left_screen, last_words, leave, open_at_last_peg, open_editor, open_plain_line, plan_of,
  press, saved, saved_after, screen,
}
import ./example { example }
import ./helpers { plain_line, sketch, three_branches, with_locks, with_side_shows }
import ./meddling { Meddling, meddle, rescue_named_in }
import ./picture

// Runs a scene on a simulated machine that has the real main, where waiting takes no time.
pub fn play(scene: fn()) { scenarios.run(main, autostart: false, scene) }

test "a design is saved on quitting, and is there next time" with scenarios {
  play(() => {
    first = open_editor()
    expect leave(first, :keys(" LL q")) == 0 and saved() == sketch([(10, 0, 0)])
    expect has_left_screen(first)
    press(open_editor(), "", "11 tiles")
  })
}

test "Ctrl-C isn't a success, but it saves" with scenarios {
  play(() => {
    editor = open_editor()
    expect leave(editor, :keys(" L \x03")) == 130 and saved() == sketch([(5, 0, 0)])
  })
}

test "SIGTERM and a hangup save the last edit" with scenarios {
  signal = each<unix.SignalKind>(:term, :hup)
  play(() => {
    editor = open_editor()
    press(editor, " L ", "6 tiles")
    _ = leave(editor, :signal(signal))
    expect saved() == sketch([(5, 0, 0)]) and has_left_screen(editor)
  })
}

test "a kill loses only the last moment's work" with scenarios {
  play(() => {
    editor = open_editor()
    press(editor, " L ", "6 tiles")
    _ = tasks.sleep(1s)
    press(editor, "L ", "11 tiles")
    _ = tasks.sleep(50ms * each(0..8))
    _ = leave(editor, :signal(:kill))
    expect saved() == sketch([(5, 0, 0)]) or saved() == sketch([(5, 0, 0), (10, 0, 1)])
  })
}

test "an edit outlasts a kill that comes 300 ms later" with scenarios {
  play(() => {
    editor = open_plain_line()
    editor.type_text("+")
    _ = tasks.sleep(300ms)
    _ = leave(editor, :signal(:kill))
    expect saved() == plain_line(detour: 1)
  })
}

test "each edit is saved within a quarter of a second, however fast they come" with scenarios {
  pause = each(10ms, 50ms, 125ms, 250ms)
  play(() => {
    editor = open_plain_line()
    for typed in 1..=30 {
      editor.type_text("+")
      _ = tasks.sleep(pause)
      due = typed + 1 - 250 / pause.ms()
      expect saved() is some(design) and design.pegs[1].detour >= due
    }
  })
}

test "an edit is saved while the program is suspended" with scenarios {
  play(() => {
    editor = open_plain_line()
    editor.type_text("+\x1a")
    _ = tasks.sleep(1s)
    expect has_left_screen(editor) and saved() == plain_line(detour: 1)

    editor.signal(:cont)
    press(editor, "+", "A 22")
  })
}

test "however the player gets back to her shell, from any page, the last edit is saved"
    with scenarios {
  page = each("", "?", "s", "r")
  pause = each(1ms, 100ms)
  how = each<Exit>(
    :keys("qq"),
    :keys("\x03"),
    :keys("\x1a"),
    :signal(:term),
    :signal(:hup),
    :signal(:int),
    :signal(:quit),
    :end_of_input,
  )

  play(() => {
    editor = open_plain_line()
    editor.type_text("+{page}")
    _ = tasks.sleep(pause)
    _ = leave(editor, how)
    expect has_left_screen(editor) and saved() == plain_line(detour: 1)
  })
}

test "a file that isn't a design is left alone" with scenarios {
  play(() => {
    write_file("run.json", "shopping list")
    result = run_command("run.json")
    expect result.exit_code == 1 and result.stderr.contains("that file doesn't hold a design")
    expect read_file("run.json") == "shopping list"
  })
}

test "it says so if there's no terminal" with scenarios {
  play(() => {
    result = run_command("run.json")
    expect result.exit_code == 1 and result.stderr.contains("can't use the terminal")
  })
}

test "the plan is printed by Enter on its page, or later by --plan" with scenarios {
  play(() => {
    editor = open_editor()
    press(editor, "2 LL s", "SETUP PLAN")
    expect leave(editor, :keys("\r")) == 0
    expect last_words(editor).contains("11 red (R)")

    result = run_command("run.json --plan")
    expect result.exit_code == 0 and result.stdout.contains("11 red (R)")
  })
}

test "Enter prints the plan of a design that has to be rescued" with scenarios {
  play(() => {
    editor = open_plain_line()
    _ = saved_after(editor, "+")
    write_file("run.json", design_json.encode(example()))
    expect leave(editor, :keys("s\r")) == 1 and saved() == example()
    expect last_words(editor).contains("A finishes at tick 21")
    expect last_words(editor).contains("run.json.rescued")
    expect plan_of("run.json.rescued").contains("A finishes at tick 21")
  })
}

test "wherever the design ends up, Enter prints its whole plan first, and then what q would"
    with scenarios {
  meddling = each<Meddling?>(none, :write(0), :write_protect, :delete(0), :put_folder(0))
  is_full = each(false, true)
  play(() => {
    [after_q, after_enter] = ["q", "s\r"].map(keys => {
      main_host().edit_disk(disk => disk.free_bytes = 1 << 20)
      for name in io.list_names(".") { io.remove("./{name}") }
      editor = open_plain_line()
      var theirs = Map<Text, Text>()
      if meddling is some(act) { meddle(act, 0, edit theirs) }
      if is_full { main_host().edit_disk(disk => disk.free_bytes = 0) }
      code = leave(editor, :keys("+{keys}"))
      (code, last_words(editor).lines().map(line => Text(line)))
    }) else panic("there are two")

    expect after_enter == (after_q.0, plan_lines(Run.of(plain_line(detour: 1))) + after_q.1)
  })
}

test "a missing file has no plan" with scenarios {
  play(() => {
    result = run_command("run.json --plan")
    expect result.exit_code == 1 and result.stderr.contains("no such file")
  })
}

test "a wrong key can be undone after quitting or a kill, even two sessions later" with scenarios {
  is_killed = each(false, true)
  play(() => {
    first = open_plain_line()
    first.type_text("HHX")
    _ = tasks.sleep(500ms)
    if is_killed { _ = leave(first, :signal(:kill)) } else { expect leave(first, :keys("q")) == 0 }
    expect saved() == Design.empty()
    expect leave(open_editor(), :keys("q")) == 0

    third = open_editor()
    press(third, "u", "21 tiles")
    expect screen(third).contains("A 20")
    press(third, "U", "Press Space to stand the starter")
  })
}

test "ten edits can be undone after reopening, unless the file has another design" with scenarios {
  play(() => {
    first = open_plain_line()
    press(first, "+".repeat(12), "A 32")
    expect leave(first, :keys("q")) == 0
    second = open_editor()
    press(second, "u".repeat(10), "A 22")
    expect leave(second, :keys("q")) == 0

    write_file("run.json", design_json.encode(example()))
    third = open_editor()
    press(third, "u", "There's nothing to undo.")
    expect screen(third).contains("151 tiles")
  })
}

test "after reopening, u takes ten edits singly, and then gets back to before each held key"
    with scenarios {
  play(() => {
    first = open_at_last_peg()
    press(first, "+".repeat(40) + "-".repeat(15), "A 45")
    expect leave(first, :keys("q")) == 0
    second = open_editor()
    for tick in 46..=55 { press(second, "u", "A {tick}") }
    for tick in [60, 20] { press(second, "u", "A {tick}") }
    press(second, "u", "There's nothing to undo.")
  })
}

test "a painted picture outlasts a hundred presses of p and a kill" with scenarios {
  play(() => {
    first = open_at_last_peg()
    painted = saved_after(first, "pLL7")
    expect painted.pegs[1].picture is some(shown) and not picture.samples.has(shown)
    first.type_text("HH" + "p".repeat(100))
    _ = tasks.sleep(500ms)
    _ = leave(first, :signal(:kill))
    expect saved_after(open_editor(), "u".repeat(11)) == painted
  })
}

test "an earlier save that's put back has nothing to undo, but a blank line changes nothing"
    with scenarios {
  (contents, after_undo) = each(
    (design_json.encode(plain_line(detour: 1)), "There's nothing to undo."),
    (design_json.encode(plain_line(detour: 2)) + "\n", "A 21"),
  )

  play(() => {
    editor = open_plain_line()
    for _ in 0..2 { _ = saved_after(editor, "+") }
    expect leave(editor, :keys("q")) == 0
    write_file("run.json", contents)
    press(open_editor(), "u", after_undo)
  })
}

test "holding down u and quitting loses nothing" with scenarios {
  play(() => {
    editor = open_plain_line()
    editor.type_text("+".repeat(25) + "u".repeat(30))
    expect leave(editor, :keys("q")) == 0
    press(open_editor(), "U".repeat(25), "A 45")
  })
}

test "a wrong key after u loses nothing that was undone, even if I then quit" with scenarios {
  reopens = each(false, true)
  play(() => {
    var editor = open_editor()
    press(editor, "eTuu ", " 1 tile ")
    if reopens {
      expect leave(editor, :keys("q")) == 0
      editor = open_editor()
    }

    for tiles in [0, 156, 151, 0] { press(editor, "u", " {tiles} tiles") }
    press(editor, "u", "There's nothing to undo.")
    for tiles in [151, 156, 0, 1] { press(editor, "U", " {tiles} tile") }
  })
}

// Each of these makes one edit at most.
const strokes: List<Text> = [
  "+", "+", "X", "x", "2", "f", "p", " ", "e", "a", "H", "Lj", "u", "u", "U",
]

const session_ends: List<Exit> = [:keys("q"), :signal(:hup), :signal(:kill), :power_cut]

test "whatever was typed, and however each session ended, u and U go through the saved designs" (
  sessions: List<(List<u8>, u8)>,
) with scenarios {
  play(() => {
    var editor = open_plain_line()

    // The designs that u and U have to reach, and the position of the one in the file.
    var designs: List<Design> = [plain_line()], at = 0
    for (choices, ending) in sessions.first_items(3) {
      for choice in choices.first_items(20) {
        keys = strokes[choice % strokes.size]
        if keys == "u" and at == 0 { continue }
        design = saved_after(editor, keys)
        if keys == "u" {
          at -= 1
        } else if keys == "U" {
          at = min(at + 1, designs.size - 1)
        } else if design != designs[at] {
          // Any undoing counts as an edit, from the farthest design back to this one.
          if at < designs.size - 1 { designs.push(copy designs[at]) }
          designs.push(design)
          at = designs.size - 1
        }

        expect design == designs[at]
      }

      how = session_ends[ending % session_ends.size]
      expect leave(editor, how) == 0 or how is not :keys(_)
      editor = open_editor()
      designs.remove_range(0, max(at - 10, 0))
      at = min(at, 10)
    }

    for earlier in reverse designs[..at] { expect saved_after(editor, "u") == earlier }
    for later in designs[1..] { expect saved_after(editor, "U") == later }
  })
}

test "a kill or a power cut at any point of a save leaves the file with its own history"
    with scenarios {
  play(() => {
    first = open_plain_line()
    _ = saved_after(first, "+")
    simulate(only: [:crash, :power_loss], () => {
      for _ in 0..2 {
        if first.exit_code() is none { first.type_text("+") }
        _ = tasks.sleep(1s)
      }
    })

    _ = leave(first, :signal(:kill))
    second = open_editor()
    some(design) = saved() else panic("the file is missing")
    expect design.pegs[1].detour >= 1
    for detour in reverse 0..design.pegs[1].detour {
      expect saved_after(second, "u") == plain_line(detour)
    }
  })
}

type HistoryTrouble = garbage | emptied | folder | unreadable | link | no_room | other_design

test "whatever is wrong with the history, the design opens and is saved on time" with scenarios {
  trouble = each(HistoryTrouble.all)
  play(() => {
    first = open_plain_line()
    first.type_text("+".repeat(10))
    expect leave(first, :keys("q")) == 0

    (name, theirs) = ("run.json.history", design_json.encode(example()))
    design_size = design_json.encode(plain_line(detour: 11)).size
    io.remove("run.json.history")
    match trouble {
      :garbage => write_file(name, "shopping list")
      :emptied => write_file(name, "")
      :folder => io.make_folders("run.json.history")
      :unreadable => {
        write_file(name, "")
        file_details.chmod("run.json.history", 0)
      }
      :link => file_details.make_symlink("elsewhere", "run.json.history")
      :no_room => main_host().edit_disk(disk => disk.free_bytes = design_size + 2)
      :other_design => write_file(name, theirs)
    }

    second = open_editor()
    press(second, "u", "There's nothing to undo.")
    expect saved_after(second, "KLL+") == plain_line(detour: 11)
    _ = tasks.sleep(1s)
    expect screen(second).contains("Undo won't outlast") == (trouble is not :garbage | :emptied)
    expect not screen(second).contains("Not saved")
    expect leave(second, :keys("q")) == 0
    expect read_file("elsewhere") is none
    if trouble is :other_design { expect read_file(name) == theirs }
  })
}

test "a history that couldn't be saved is tried again" with scenarios {
  play(() => {
    io.make_folders("run.json.history")
    editor = open_plain_line()
    press(editor, "HHX", "Undo won't outlast quitting")
    io.remove("run.json.history")
    expect becomes_true(1s, () => not screen(editor).contains("Undo won't"))
    _ = leave(editor, :signal(:kill))
    press(open_editor(), "u", "21 tiles")
  })
}

test "locks outlast quitting, and keep T and + from a leg until they're undone" with scenarios {
  play(() => {
    the_y = sketch([(10, 0, 0), (20, -10, 1), (60, -10, 2), (20, 10, 1), (40, 10, 4)])
    write_file("run.json", design_json.encode(the_y))
    plan = plan_of("run.json")

    // The cursor begins at (30, 0), and these keys take it to (20, 10) and on to (40, 10).
    (to_elbow, to_end) = ("ZZHHJJ", "LLLL")
    first = open_editor()
    press(first, "", "A 63, B 43 (20 early)")
    first.type_text("{to_elbow}o{to_end}o")
    expect leave(first, :keys("q")) == 0
    expect saved() == with_locks(the_y, [4, 5])
    locked = read_file("run.json")

    second = open_editor()
    expect screen(second).count("■") == 2
    for moves in [to_elbow, to_end] {
      press(second, "T", "No room to delay B by 20 ticks. Move or unlock its legs.")
      press(second, "{moves}+", "This leg is locked. Press o to unlock it.")
    }

    _ = tasks.sleep(1s)
    expect read_file("run.json") == locked and plan_of("run.json") == plan
    expect saved_after(second, "u") == with_locks(the_y, [4])
    press(second, "T", "★ A grand ending! All 2 finales finish together at tick 63.")
  })
}

// Time stands still here while T works, so this looks before the timer would have saved.
test "an edit is saved before T begins, since that can take longer than a save may" with scenarios {
  play(() => {
    editor = open_plain_line()
    editor.type_text("+T")
    _ = tasks.sleep(save_interval / 2)
    expect saved() == plain_line(detour: 1)
  })
}

test "a side show outlasts quitting, and one u then makes it a finale" with scenarios {
  play(() => {
    write_file("run.json", design_json.encode(three_branches()))
    first = open_editor()

    // The cursor begins at (45, 5), and these keys take it to (30, -10).
    press(first, "ZZZZHHHKKKa", "Finales: A 96, B 86 (10 early)")
    expect leave(first, :keys("q")) == 0
    expect saved() == with_side_shows(three_branches(), [3])
    expect plan_of("run.json").contains("The side show on line 2 finishes at tick 33")

    second = open_editor()
    expect screen(second).contains("Finales: A 96, B 86 (10 early)")
      and screen(second).count("~") == 1
    press(second, "u", "Finales: A 33 (63 early), B 96, C 86 (10 early)")
  })
}

// The program wrote these two before there were side shows. + and o were pressed on the last leg.
const old_file = Text(`{"pegs":[{"at":{"x":0,"y":0},"color":"white","detour":0,"locked":false},`)
  + `{"at":{"x":10,"y":0},"from":0,"color":"white","detour":0,"locked":false},`
  + `{"at":{"x":30,"y":-5},"from":1,"color":"white","detour":0,"locked":false},`
  + `{"at":{"x":20,"y":5},"from":1,"color":"white","detour":1,"locked":true}]}`

const old_history =
  "81534ea1036c02c06367fca406b815ad42265f858e61b9a6e2e0828badf8b20000c064d90000e000"
    + "828badf8b20a00c064d90000e001828badf8b2181e24c064d90000e001828badf8b21405c064d901"
    + "01e06062a406b815ad42265f858e61b9a6e2e0828badf8b20000c064d90000e000828badf8b20a00"
    + "c064d90000e001828badf8b2181e24c064d90000e001828badf8b21405c064d90000e0a406b815ad"
    + "42265f858e61b9a6e2e0828badf8b20000c064d90000e000828badf8b20a00c064d90000e001828b"
    + "adf8b2181e24c064d90000e001828badf8b21405c064d90001e05e551378"

test "a file and a history from before there were side shows open with none, and can be undone"
    with scenarios {
  play(() => {
    write_file("run.json", old_file)
    write_file("run.json.history", codec.from_hex(old_history) else panic("it's in hex"))
    editor = open_editor()
    press(editor, "", "Finales: A 30, B 22 (8 early)")

    drawn = sketch([(10, 0, 0), (30, -5, 1), (20, 5, 1)])
    expect saved_after(editor, "u") == drawn.with_change(3, peg => peg.detour = 1)
    expect saved_after(editor, "u") == drawn
  })
}

// An earlier build wrote these two, after forty presses of +, fifteen of - and two of u.
const streaks_file = Text(
  `{"pegs":[{"at":{"x":0,"y":0},"color":"white","detour":0,"locked":false,"side_show":false},`
)
  + `{"at":{"x":20,"y":0},"from":0,"color":"white","detour":27,"locked":false,"side_show":false}]}`
  + "\n"

const streaks_history =
  "81534ea1056c02c0632c9ba1a167fca207b815fe3cad42265f858e61b9a6e2e000828badf8b20000"
    + "c064d90000e00000828badf8b21400c064d900181be062a207b815fe3cad42265f858e61b9a6e2e0"
    + "00828badf8b20000c064d90000e00000828badf8b21400c064d9001819e0a207b815fe3cad42265f"
    + "858e61b9a6e2e000828badf8b20000c064d90000e00000828badf8b21400c064d900181ae06cc01b"
    + "94c01b94c0b171c0b171c0b171c0b171c0b171c0b171c0b171c0b171c0b171c0b17162c0b171c0b1"
    + "716ca207b815fe3cad42265f858e61b9a6e2e000828badf8b20000c064d90000e00000828badf8b2"
    + "1400c064d90000e0a207b815fe3cad42265f858e61b9a6e2e000828badf8b20000c064d90000e000"
    + "00828badf8b21400c064d9001828e0a207b815fe3cad42265f858e61b9a6e2e000828badf8b20000"
    + "c064d90000e00000828badf8b21400c064d9001825e0a207b815fe3cad42265f858e61b9a6e2e000"
    + "828badf8b20000c064d90000e00000828badf8b21400c064d9001824e0a207b815fe3cad42265f85"
    + "8e61b9a6e2e000828badf8b20000c064d90000e00000828badf8b21400c064d9001823e0a207b815"
    + "fe3cad42265f858e61b9a6e2e000828badf8b20000c064d90000e00000828badf8b21400c064d900"
    + "1822e0a207b815fe3cad42265f858e61b9a6e2e000828badf8b20000c064d90000e00000828badf8"
    + "b21400c064d9001821e0a207b815fe3cad42265f858e61b9a6e2e000828badf8b20000c064d90000"
    + "e00000828badf8b21400c064d9001820e0a207b815fe3cad42265f858e61b9a6e2e000828badf8b2"
    + "0000c064d90000e00000828badf8b21400c064d900181fe0a207b815fe3cad42265f858e61b9a6e2"
    + "e000828badf8b20000c064d90000e00000828badf8b21400c064d900181ee0a207b815fe3cad4226"
    + "5f858e61b9a6e2e000828badf8b20000c064d90000e00000828badf8b21400c064d900181de0a207"
    + "b815fe3cad42265f858e61b9a6e2e000828badf8b20000c064d90000e00000828badf8b21400c064"
    + "d900181ce0b8243129"

test "an earlier build's history opens with its streaks, and with what was undone" with scenarios {
  play(() => {
    write_file("run.json", streaks_file)
    write_file("run.json.history", codec.from_hex(streaks_history) else panic("it's in hex"))
    editor = open_editor()
    press(editor, "", "A 47")
    for tick in 48..=57 { press(editor, "u", "A {tick}") }
    for tick in [60, 20] { press(editor, "u", "A {tick}") }
    press(editor, "U", "A 60")
    for tick in reverse 45..=57 { press(editor, "U", "A {tick}") }
  })
}

test "the same keys still write the same two files" with scenarios {
  play(() => {
    editor = open_at_last_peg()
    press(editor, "+".repeat(40) + "-".repeat(15) + "uu", "A 47")
    expect leave(editor, :keys("q")) == 0
    expect read_file("run.json") == streaks_file
    expect read_file_bytes("run.json.history") == codec.from_hex(streaks_history)
  })
}

fn mode_of(name: Str) -> Int? { file_details.metadata("./{name}", follow: true)?.mode }

test "a design's other files are as private as its own was when I opened it" with scenarios {
  mode = each(0o600, 0o644)
  has_history = each(false, true)
  play(() => {
    write_file("run.json", design_json.encode(plain_line()))
    file_details.chmod("run.json", mode)
    if has_history {
      write_file("run.json.history", "")
      file_details.chmod("run.json.history", 0o644)
    }

    editor = open_editor()
    _ = saved_after(editor, "+")
    expect mode_of("run.json.history") == mode

    io.remove("run.json")
    _ = saved_after(editor, "+")
    expect mode_of("run.json") == mode

    write_file("run.json", design_json.encode(example()))
    _ = saved_after(editor, "+")
    expect mode_of("run.json.rescued") == mode and mode_of("run.json.rescued.history") == mode
  })
}

test "a mode that I widen while editing lasts only if I make no edit" with scenarios {
  (keys, mode, history_mode) = each<(Text, Int, Int?)>(("", 0o644, none), ("+", 0o600, 0o600))
  play(() => {
    write_file("run.json", design_json.encode(plain_line()))
    file_details.chmod("run.json", 0o600)
    editor = open_editor()
    file_details.chmod("run.json", 0o644)
    editor.type_text("LL{keys}")
    expect leave(editor, :keys("q")) == 0
    expect mode_of("run.json") == mode and mode_of("run.json.history") == history_mode
  })
}

// The permissions of the group and others.
type Access = Int where 0 <= it <= 0o77

fn gives_more_than(name: Str, access: Access) -> Bool {
  mode_of(name) is some(mode) and (mode & 0o77 & ~access) != 0
}

test "whatever happens to the files, none that's written gives more access than I opened with" (
  access: Access,
  is_read_only: Bool,
  rounds: List<(Meddling?, Access?)>,
) with scenarios {
  play(() => {
    write_file("run.json", design_json.encode(plain_line()))
    file_details.chmod("run.json", access | if is_read_only { 0o400 } else { 0o600 })
    editor = open_editor()
    var theirs = Map<Text, Text>()
    for round, (meddling, opened_up) in rounds.first_items(6) {
      if meddling is some(act) { meddle(act, round, edit theirs) }
      if opened_up is some(extra) {
        for name in io.list_names(".") {
          file_details.chmod("./{name}", ((mode_of(name) else 0) | extra) & 0o777)
        }
      }

      editor.type_text("+")
      _ = tasks.sleep(250ms)
      mine = rescue_named_in(screen(editor)) else "run.json"
      expect read_file(mine) == design_json.encode(plain_line(detour: round + 1))
      expect mode_of("{mine}.history") is not none and not screen(editor).contains("Undo won't")
      expect not gives_more_than(mine, access) and not gives_more_than("{mine}.history", access)
    }
  })
}

test "no file of a private design is open to others, even in the middle of a save" with scenarios {
  is_rescued = each(false, true)
  play(() => {
    already_there = io.list_names(".")
    write_file("run.json", design_json.encode(plain_line()))
    file_details.chmod("run.json", 0o600)
    editor = open_editor()
    if is_rescued { write_file("run.json", "shopping list") } else { io.remove("run.json") }
    simulate(only: [:crash], () => {
      editor.type_text("+")
      _ = tasks.sleep(1s)
    })

    made = io.list_names(".").filter(name => not already_there.has(name))
    expect made.filter(name => gives_more_than(name, 0)) == []
  })
}

test "a history that's too open is put right though my work is rescued, unless it's a design"
    with scenarios {
  (contents, mode) = each((Text("a history"), 0o600), (design_json.encode(example()), 0o644))
  play(() => {
    write_file("run.json", design_json.encode(plain_line()))
    file_details.chmod("run.json", 0o600)
    write_file("run.json.history", contents)
    file_details.chmod("run.json.history", 0o644)
    editor = open_editor()
    write_file("run.json", "shopping list")
    press(editor, "+", "rescued")
    expect mode_of("run.json.history") == mode and read_file("run.json.history") == contents
  })
}

test "a new design's files follow the umask, and so do those of one that's open to all"
    with scenarios {
  is_new = each(true, false)
  play(() => {
    if not is_new {
      write_file("run.json", design_json.encode(Design.empty()))
      file_details.chmod("run.json", 0o777)
    }

    editor = open_editor()
    io.remove("run.json")
    _ = saved_after(editor, " ")
    expect mode_of("run.json") == 0o644 and mode_of("run.json.history") == 0o644
  })
}
