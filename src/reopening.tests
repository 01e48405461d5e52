// What the next session finds: the history, whatever happened to it, and older builds' files.
import codec
import file_details
import io
import tasks
import server/scenarios { becomes_true, main_host, read_file, read_file_bytes, write_file }
import ./design { Design }
import ./design_json
import ./editor {
  Exit, leave, open_at_last_peg, open_editor, open_plain_line, plan_of, press, saved, saved_after,
  screen,
}
import ./example { example }
import ./helpers { plain_line, sketch, three_branches, with_locks, with_side_shows }
import ./main { play }
import ./picture

test "a wrong key can be undone after quitting or a kill, even two sessions later" with scenarios {
  is_killed = each(false, true)
  play(() => {
    first = open_plain_line()
    first.type_text("HHX")
    _ = tasks.sleep(500ms)
    if is_killed { _ = leave(first, :signal(:kill)) } else { expect leave(first, :keys("q")) == 0 }
    expect saved() == Design.empty()
    expect leave(open_editor(), :keys("q")) == 0

    third = open_editor()
    press(third, "u", "21 tiles")
    expect screen(third).contains("A 20")
    press(third, "U", "Press Space to stand the starter")
  })
}

test "ten edits can be undone after reopening, unless the file has another design" with scenarios {
  play(() => {
    first = open_plain_line()
    press(first, "+".repeat(12), "A 32")
    expect leave(first, :keys("q")) == 0
    second = open_editor()
    press(second, "u".repeat(10), "A 22")
    expect leave(second, :keys("q")) == 0

    write_file("run.json", design_json.encode(example()))
    third = open_editor()
    press(third, "u", "There's nothing to undo.")
    expect screen(third).contains("151 tiles")
  })
}

test "after reopening, u takes ten edits singly, and then gets back to before each held key"
    with scenarios {
  play(() => {
    first = open_at_last_peg()
    press(first, "+".repeat(40) + "-".repeat(15), "A 45")
    expect leave(first, :keys("q")) == 0
    second = open_editor()
    for tick in 46..=55 { press(second, "u", "A {tick}") }
    for tick in [60, 20] { press(second, "u", "A {tick}") }
    press(second, "u", "There's nothing to undo.")
  })
}

test "a painted picture outlasts a hundred presses of p and a kill" with scenarios {
  play(() => {
    first = open_at_last_peg()
    painted = saved_after(first, "pLL7")
    expect painted.pegs[1].picture is some(shown) and not picture.samples.has(shown)
    first.type_text("HH" + "p".repeat(100))
    _ = tasks.sleep(500ms)
    _ = leave(first, :signal(:kill))
    expect saved_after(open_editor(), "u".repeat(11)) == painted
  })
}

test "holding down u and quitting loses nothing" with scenarios {
  play(() => {
    editor = open_plain_line()
    editor.type_text("+".repeat(25) + "u".repeat(30))
    expect leave(editor, :keys("q")) == 0
    press(open_editor(), "U".repeat(25), "A 45")
  })
}

test "a wrong key after u loses nothing that was undone, even if I then quit" with scenarios {
  reopens = each(false, true)
  play(() => {
    var editor = open_editor()
    press(editor, "eTuu ", " 1 tile ")
    if reopens {
      expect leave(editor, :keys("q")) == 0
      editor = open_editor()
    }

    for tiles in [0, 156, 151, 0] { press(editor, "u", " {tiles} tiles") }
    press(editor, "u", "There's nothing to undo.")
    for tiles in [151, 156, 0, 1] { press(editor, "U", " {tiles} tile") }
  })
}

test "locks outlast quitting, and keep T and + from a leg until they're undone" with scenarios {
  play(() => {
    the_y = sketch([(10, 0, 0), (20, -10, 1), (60, -10, 2), (20, 10, 1), (40, 10, 4)])
    write_file("run.json", design_json.encode(the_y))
    plan = plan_of("run.json")

    // The cursor begins at (30, 0), and these keys take it to (20, 10) and on to (40, 10).
    (to_elbow, to_end) = ("ZZHHJJ", "LLLL")
    first = open_editor()
    press(first, "", "A 63, B 43 (20 early)")
    first.type_text("{to_elbow}o{to_end}o")
    expect leave(first, :keys("q")) == 0
    expect saved() == with_locks(the_y, [4, 5])
    locked = read_file("run.json")

    second = open_editor()
    expect screen(second).count("■") == 2
    for moves in [to_elbow, to_end] {
      press(second, "T", "No room to delay B by 20 ticks. Move or unlock its legs.")
      press(second, "{moves}+", "This leg is locked. Press o to unlock it.")
    }

    _ = tasks.sleep(1s)
    expect read_file("run.json") == locked and plan_of("run.json") == plan
    expect saved_after(second, "u") == with_locks(the_y, [4])
    press(second, "T", "★ A grand ending! All 2 finales finish together at tick 63.")
  })
}

test "a side show outlasts quitting, and one u then makes it a finale" with scenarios {
  play(() => {
    write_file("run.json", design_json.encode(three_branches()))
    first = open_editor()

    // The cursor begins at (45, 5), and these keys take it to (30, -10).
    press(first, "ZZZZHHHKKKa", "Finales: A 96, B 86 (10 early)")
    expect leave(first, :keys("q")) == 0
    expect saved() == with_side_shows(three_branches(), [3])
    expect plan_of("run.json").contains("The side show on line 2 finishes at tick 33")

    second = open_editor()
    expect screen(second).contains("Finales: A 96, B 86 (10 early)")
      and screen(second).count("~") == 1
    press(second, "u", "Finales: A 33 (63 early), B 96, C 86 (10 early)")
  })
}

// Each of these makes one edit at most.
const strokes: List<Text> = [
  "+", "+", "X", "x", "2", "f", "p", " ", "e", "a", "H", "Lj", "u", "u", "U",
]

const session_ends: List<Exit> = [:keys("q"), :signal(:hup), :signal(:kill), :power_cut]

test "whatever was typed, and however each session ended, u and U go through the saved designs" (
  sessions: List<(List<u8>, u8)>,
) with scenarios {
  play(() => {
    var editor = open_plain_line()

    // The designs that u and U have to reach, and the position of the one in the file.
    var designs: List<Design> = [plain_line()], at = 0
    for (choices, ending) in sessions.first_items(3) {
      for choice in choices.first_items(20) {
        keys = strokes[choice % strokes.size]
        if keys == "u" and at == 0 { continue }
        design = saved_after(editor, keys)
        if keys == "u" {
          at -= 1
        } else if keys == "U" {
          at = min(at + 1, designs.size - 1)
        } else if design != designs[at] {
          // Any undoing counts as an edit, from the farthest design back to this one.
          if at < designs.size - 1 { designs.push(copy designs[at]) }
          designs.push(design)
          at = designs.size - 1
        }

        expect design == designs[at]
      }

      how = session_ends[ending % session_ends.size]
      expect leave(editor, how) == 0 or how is not :keys(_)
      editor = open_editor()
      designs.remove_range(0, max(at - 10, 0))
      at = min(at, 10)
    }

    for earlier in reverse designs[..at] { expect saved_after(editor, "u") == earlier }
    for later in designs[1..] { expect saved_after(editor, "U") == later }
  })
}

test "a kill or a power cut at any point of a save leaves the file with its own history"
    with scenarios {
  play(() => {
    first = open_plain_line()
    _ = saved_after(first, "+")
    simulate(only: [:crash, :power_loss], () => {
      for _ in 0..2 {
        if first.exit_code() is none { first.type_text("+") }
        _ = tasks.sleep(1s)
      }
    })

    _ = leave(first, :signal(:kill))
    second = open_editor()
    some(design) = saved() else panic("the file is missing")
    expect design.pegs[1].detour >= 1
    for detour in reverse 0..design.pegs[1].detour {
      expect saved_after(second, "u") == plain_line(detour)
    }
  })
}

test "an earlier save that's put back has nothing to undo, but a blank line changes nothing"
    with scenarios {
  (contents, after_undo) = each(
    (design_json.encode(plain_line(detour: 1)), "There's nothing to undo."),
    (design_json.encode(plain_line(detour: 2)) + "\n", "A 21"),
  )

  play(() => {
    editor = open_plain_line()
    for _ in 0..2 { _ = saved_after(editor, "+") }
    expect leave(editor, :keys("q")) == 0
    write_file("run.json", contents)
    press(open_editor(), "u", after_undo)
  })
}

type HistoryTrouble = garbage | emptied | folder | unreadable | link | no_room | other_design

test "whatever is wrong with the history, the design opens and is saved on time" with scenarios {
  trouble = each(HistoryTrouble.all)
  play(() => {
    first = open_plain_line()
    first.type_text("+".repeat(10))
    expect leave(first, :keys("q")) == 0

    (name, theirs) = ("run.json.history", design_json.encode(example()))
    design_size = design_json.encode(plain_line(detour: 11)).size
    io.remove("run.json.history")
    match trouble {
      :garbage => write_file(name, "shopping list")
      :emptied => write_file(name, "")
      :folder => io.make_folders("run.json.history")
      :unreadable => {
        write_file(name, "")
        file_details.chmod("run.json.history", 0)
      }
      :link => file_details.make_symlink("elsewhere", "run.json.history")
      :no_room => main_host().edit_disk(disk => disk.free_bytes = design_size + 2)
      :other_design => write_file(name, theirs)
    }

    second = open_editor()
    press(second, "u", "There's nothing to undo.")
    expect saved_after(second, "KLL+") == plain_line(detour: 11)
    _ = tasks.sleep(1s)
    expect screen(second).contains("Undo won't outlast") == (trouble is not :garbage | :emptied)
    expect not screen(second).contains("Not saved")
    expect leave(second, :keys("q")) == 0
    expect read_file("elsewhere") is none
    if trouble is :other_design { expect read_file(name) == theirs }
  })
}

test "a history that couldn't be saved is tried again" with scenarios {
  play(() => {
    io.make_folders("run.json.history")
    editor = open_plain_line()
    press(editor, "HHX", "Undo won't outlast quitting")
    io.remove("run.json.history")
    expect becomes_true(1s, () => not screen(editor).contains("Undo won't"))
    _ = leave(editor, :signal(:kill))
    press(open_editor(), "u", "21 tiles")
  })
}

// The program wrote these two before there were side shows. + and o were pressed on the last leg.
const old_file = Text(`{"pegs":[{"at":{"x":0,"y":0},"color":"white","detour":0,"locked":false},`)
  + `{"at":{"x":10,"y":0},"from":0,"color":"white","detour":0,"locked":false},`
  + `{"at":{"x":30,"y":-5},"from":1,"color":"white","detour":0,"locked":false},`
  + `{"at":{"x":20,"y":5},"from":1,"color":"white","detour":1,"locked":true}]}`

const old_history =
  "81534ea1036c02c06367fca406b815ad42265f858e61b9a6e2e0828badf8b20000c064d90000e000"
    + "828badf8b20a00c064d90000e001828badf8b2181e24c064d90000e001828badf8b21405c064d901"
    + "01e06062a406b815ad42265f858e61b9a6e2e0828badf8b20000c064d90000e000828badf8b20a00"
    + "c064d90000e001828badf8b2181e24c064d90000e001828badf8b21405c064d90000e0a406b815ad"
    + "42265f858e61b9a6e2e0828badf8b20000c064d90000e000828badf8b20a00c064d90000e001828b"
    + "adf8b2181e24c064d90000e001828badf8b21405c064d90001e05e551378"

test "a file and a history from before there were side shows open with none, and can be undone"
    with scenarios {
  play(() => {
    write_file("run.json", old_file)
    write_file("run.json.history", codec.from_hex(old_history) else panic("it's in hex"))
    editor = open_editor()
    press(editor, "", "Finales: A 30, B 22 (8 early)")

    drawn = sketch([(10, 0, 0), (30, -5, 1), (20, 5, 1)])
    expect saved_after(editor, "u") == drawn.with_change(3, peg => peg.detour = 1)
    expect saved_after(editor, "u") == drawn
  })
}

// An earlier build wrote these two, after forty presses of +, fifteen of - and two of u.
const streaks_file = Text(
  `{"pegs":[{"at":{"x":0,"y":0},"color":"white","detour":0,"locked":false,"side_show":false},`
)
  + `{"at":{"x":20,"y":0},"from":0,"color":"white","detour":27,"locked":false,"side_show":false}]}`
  + "\n"

const streaks_history =
  "81534ea1056c02c0632c9ba1a167fca207b815fe3cad42265f858e61b9a6e2e000828badf8b20000"
    + "c064d90000e00000828badf8b21400c064d900181be062a207b815fe3cad42265f858e61b9a6e2e0"
    + "00828badf8b20000c064d90000e00000828badf8b21400c064d9001819e0a207b815fe3cad42265f"
    + "858e61b9a6e2e000828badf8b20000c064d90000e00000828badf8b21400c064d900181ae06cc01b"
    + "94c01b94c0b171c0b171c0b171c0b171c0b171c0b171c0b171c0b171c0b171c0b17162c0b171c0b1"
    + "716ca207b815fe3cad42265f858e61b9a6e2e000828badf8b20000c064d90000e00000828badf8b2"
    + "1400c064d90000e0a207b815fe3cad42265f858e61b9a6e2e000828badf8b20000c064d90000e000"
    + "00828badf8b21400c064d9001828e0a207b815fe3cad42265f858e61b9a6e2e000828badf8b20000"
    + "c064d90000e00000828badf8b21400c064d9001825e0a207b815fe3cad42265f858e61b9a6e2e000"
    + "828badf8b20000c064d90000e00000828badf8b21400c064d9001824e0a207b815fe3cad42265f85"
    + "8e61b9a6e2e000828badf8b20000c064d90000e00000828badf8b21400c064d9001823e0a207b815"
    + "fe3cad42265f858e61b9a6e2e000828badf8b20000c064d90000e00000828badf8b21400c064d900"
    + "1822e0a207b815fe3cad42265f858e61b9a6e2e000828badf8b20000c064d90000e00000828badf8"
    + "b21400c064d9001821e0a207b815fe3cad42265f858e61b9a6e2e000828badf8b20000c064d90000"
    + "e00000828badf8b21400c064d9001820e0a207b815fe3cad42265f858e61b9a6e2e000828badf8b2"
    + "0000c064d90000e00000828badf8b21400c064d900181fe0a207b815fe3cad42265f858e61b9a6e2"
    + "e000828badf8b20000c064d90000e00000828badf8b21400c064d900181ee0a207b815fe3cad4226"
    + "5f858e61b9a6e2e000828badf8b20000c064d90000e00000828badf8b21400c064d900181de0a207"
    + "b815fe3cad42265f858e61b9a6e2e000828badf8b20000c064d90000e00000828badf8b21400c064"
    + "d900181ce0b8243129"

test "an earlier build's history opens with its streaks, and with what was undone" with scenarios {
  play(() => {
    write_file("run.json", streaks_file)
    write_file("run.json.history", codec.from_hex(streaks_history) else panic("it's in hex"))
    editor = open_editor()
    press(editor, "", "A 47")
    for tick in 48..=57 { press(editor, "u", "A {tick}") }
    for tick in [60, 20] { press(editor, "u", "A {tick}") }
    press(editor, "U", "A 60")
    for tick in reverse 45..=57 { press(editor, "U", "A {tick}") }
  })
}

test "the same keys still write the same two files" with scenarios {
  play(() => {
    editor = open_at_last_peg()
    press(editor, "+".repeat(40) + "-".repeat(15) + "uu", "A 47")
    expect leave(editor, :keys("q")) == 0
    expect read_file("run.json") == streaks_file
    expect read_file_bytes("run.json.history") == codec.from_hex(streaks_history)
  })
}
