// Where my work goes when it can't be saved in its own file.
import file_details
import io
import tasks
import server/scenarios { becomes_true, main_host, read_file, write_file }
import ./design { Design }
import ./design_json
import ./editor {
  Exit, last_words, leave, open_at_last_peg, open_editor, open_plain_line, plan_of, press, saved,
  screen,
}
import ./example { example }
import ./helpers { plain_line, sketch, three_branches }
import ./main { play }
import ./meddling { Meddling, meddle, rescue_named_in }

test "once something else has changed the file, my work goes to the first free rescue file"
    with scenarios {
  play(() => {
    (theirs, earlier) = (design_json.encode(plain_line()) + "\n", design_json.encode(sketch([])))
    write_file("run.json.rescued", earlier)
    editor = open_plain_line()
    write_file("run.json", theirs)
    for pause in [1s, 500ms] {
      editor.type_text("+")
      _ = tasks.sleep(pause)
    }

    _ = leave(editor, :signal(:hup))
    expect read_file("run.json") == theirs and read_file("run.json.rescued") == earlier
    expect read_file("run.json.rescued-3") is none
    expect plan_of("run.json.rescued-2").contains("A finishes at tick 22")
  })
}

test "the exit names the rescue file, and prints the design only if that has failed too"
    with scenarios {
  is_full = each(false, true)
  play(() => {
    editor = open_plain_line()
    write_file("run.json", "shopping list")
    if is_full { main_host().edit_disk(disk => disk.free_bytes = 0) }
    expect leave(editor, :keys("+q")) == 1 and read_file("run.json") == "shopping list"
    expect last_words(editor).contains("run.json.rescued") == not is_full
    expect last_words(editor).contains(design_json.encode(plain_line(detour: 1)).trim_end())
      == is_full
    expect saved("run.json.rescued") == if is_full { none } else { plain_line(detour: 1) }
  })
}

test "a rescue goes on until exit, even if the file is put back or the floor is emptied"
    with scenarios {
  play(() => {
    editor = open_plain_line()
    write_file("run.json", "shopping list")
    press(editor, "HHX", "Your work is rescued in run.json.rescued")
    expect saved("run.json.rescued") == Design.empty()

    write_file("run.json", design_json.encode(plain_line()))
    expect leave(editor, :keys("uq")) == 1 and saved("run.json.rescued") == plain_line()
  })
}

test "a folder or a broken link takes up a rescue file's name, in the design's own folder"
    with scenarios {
  play(() => {
    io.make_folders("/tmp/runs/run.json.rescued")
    file_details.make_symlink("nowhere", "/tmp/runs/run.json.rescued-2")
    editor = open_editor("/tmp/runs/run.json")
    write_file("/tmp/runs/run.json", "shopping list")
    press(editor, " ", "rescued in run.json.rescued-3")
    expect saved("/tmp/runs/run.json.rescued-3") == sketch([])
  })
}

test "a rescue file that's deleted is made again, and one that's replaced gives way to the next"
    with scenarios {
  play(() => {
    (first, second) = (design_json.encode(example()), design_json.encode(three_branches()))
    editor = open_plain_line()
    write_file("run.json", first)
    press(editor, "+", "Your work is rescued in run.json.rescued")
    io.remove("run.json.rescued")
    _ = tasks.sleep(1s)
    expect plan_of("run.json.rescued").contains("A finishes at tick 21")

    write_file("run.json.rescued", second)
    expect leave(editor, :keys("q")) == 1 and last_words(editor).contains("run.json.rescued-2")
    expect read_file("run.json") == first and read_file("run.json.rescued") == second
    expect plan_of("run.json.rescued-2").contains("A finishes at tick 21")
  })
}

test "two editors of one file don't erase each other's work" with scenarios {
  lag = 8ms * each(0..16)
  play(() => {
    (first, second) = (open_editor(), open_editor())
    first.type_text(" L ")
    _ = tasks.sleep(lag)
    second.type_text(" J ")
    _ = tasks.sleep(1s)
    (winner, loser) = if saved() == sketch([(5, 0, 0)]) { (first, second) } else { (second, first) }
    kept = saved()
    expect kept is not none and screen(loser).contains("Not saved")

    loser.type_text("q")
    winner.type_text("q")
    expect loser.wait_for_exit(1s) == 1 and winner.wait_for_exit(1s) == 0 and saved() == kept
    expect [kept, saved("run.json.rescued")].has(sketch([(5, 0, 0)]))
    expect [kept, saved("run.json.rescued")].has(sketch([(0, 5, 0)]))

    // Each file has its own editor's history.
    for name in ["run.json", "run.json.rescued"] {
      drawn = saved(name)
      editor = open_editor(name)
      press(editor, "u", "1 tile ")
      editor.type_text("U")
      expect leave(editor, :keys("q")) == 0
      expect saved(name) == drawn
    }
  })
}

test "whatever else happens to the files, each edit is where the screen says, and no other is lost" (
  rounds: List<Meddling?>,
) with scenarios {
  play(() => {
    editor = open_plain_line()
    var theirs = Map<Text, Text>()
    for round, meddling in rounds.first_items(8) {
      if meddling is some(act) { meddle(act, round, edit theirs) }
      editor.type_text("+")
      _ = tasks.sleep(250ms)
      mine = rescue_named_in(screen(editor)) else "run.json"
      expect read_file(mine) == design_json.encode(plain_line(detour: round + 1))
      expect theirs.all((name, contents) => read_file(name) == contents)
    }
  })
}

type Happening = change | change_and_undo | pause | other(Meddling)

const exits: List<Exit> = [
  :keys("q"),
  :keys("s\r"),
  :keys("\x03"),
  :signal(:term),
  :signal(:hup),
  :end_of_input,
]

test "whatever happens to the files, and whenever, the exit leaves my design where it says" (
  happenings: List<Happening>,
  exit: u8,
) with scenarios {
  play(() => {
    editor = open_at_last_peg()
    var theirs = Map<Text, Text>(), detour = 0, has_edited = false
    for round, happening in happenings.first_items(10) {
      match happening {
        :change => {
          editor.type_text("+")
          (detour, has_edited) = (detour + 1, true)
        }
        :change_and_undo => {
          editor.type_text("+u")
          has_edited = true
        }
        :pause => {
          _ = tasks.sleep(1s)
          if rescue_named_in(screen(editor)) is some(name) {
            expect read_file(name) == design_json.encode(plain_line(detour))
          }
        }
        :other(meddling) => meddle(meddling, round, edit theirs)
      }
    }

    _ = tasks.sleep(10ms)
    names_before = io.list_names(".")
    code = leave(editor, exits[exit % exits.size])
    expect code is not none and theirs.all((name, contents) => read_file(name) == contents)

    rescue = rescue_named_in(last_words(editor))
    if not has_edited {
      expect rescue is none and io.list_names(".") == names_before
      return
    }

    mine = rescue else "run.json"
    expect read_file(mine) == design_json.encode(plain_line(detour))
    expect code != 0 or rescue is none

    // Its history is there too.
    if detour > 0 {
      reopened = open_editor(mine)
      reopened.type_text("u")
      expect becomes_true(1s, () => not screen(reopened).contains("A {20 + detour}"))
    }
  })
}
