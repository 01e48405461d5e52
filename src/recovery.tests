// Saving again after the file is deleted or the disk fails.
import io
import tasks
import server/scenarios { becomes_true, main_host, read_file, write_file }
import ./design_json
import ./editor {
  Exit, last_words, leave, open_editor, open_plain_line, plan_of, press, saved, saved_after, screen,
}
import ./helpers { sketch }
import ./main { play }

test "a file that's deleted while it's open is made again at the next edit" with scenarios {
  play(() => {
    editor = open_plain_line()
    io.remove("run.json")
    expect leave(editor, :keys("+q")) == 0 and read_file("run.json.rescued") is none
    expect plan_of("run.json").contains("A finishes at tick 21")
  })
}

test "a file that's deleted after the last edit is made again on exit" with scenarios {
  how = each<Exit>(:keys("q"), :signal(:hup))
  play(() => {
    first = open_plain_line()
    _ = saved_after(first, "+")
    io.remove("run.json")
    code = leave(first, how)
    expect (code == 0 or how is :signal(_)) and read_file("run.json.rescued") is none

    second = open_editor()
    press(second, "", "A 21")
    press(second, "u", "A 20")
  })
}

test "with no edit, a deleted file stays deleted" with scenarios {
  play(() => {
    editor = open_plain_line()
    io.remove("run.json")
    editor.type_text("uUT-")
    expect leave(editor, :keys("q")) == 0
    expect read_file("run.json") is none and read_file("run.json.history") is none
  })
}

test "a save that fails is tried again" with scenarios {
  play(() => {
    editor = open_editor()
    main_host().edit_disk(disk => disk.free_bytes = 0)
    press(editor, " L ", "Not saved")
    main_host().edit_disk(disk => disk.free_bytes = 1 << 20)
    expect becomes_true(1s, () => not screen(editor).contains("Not saved"))
    expect saved() == sketch([(5, 0, 0)])
  })
}

test "a save that fails once the file is replaced doesn't block the next one, or hide an undo"
    with scenarios {
  (keys, expected) = each(("L q", sketch([(5, 0, 0), (10, 0, 1)])), ("uq", sketch([])))
  play(() => {
    editor = open_editor()
    editor.type_text(" ")
    expect becomes_true(1s, () => saved() == sketch([]))

    // The history takes two syncs. Then the new file is synced and renamed, and syncing its folder
    // fails.
    main_host().edit_disk(disk => disk.syncs_before_failure = 3)
    press(editor, "L ", "Not saved")
    main_host().edit_disk(disk => disk.syncs_before_failure = none)
    expect saved() == sketch([(5, 0, 0)])

    expect leave(editor, :keys(keys)) == 0 and saved() == expected
  })
}

test "a crash or a failing disk leaves the old design or the new, and an exit loses neither"
    with scenarios {
  play(() => {
    (before, after) = (sketch([]), sketch([(5, 0, 0)]))
    write_file("run.json", design_json.encode(before))
    editor = open_editor()
    simulate(() => {
      editor.type_text(" L ")
      _ = tasks.sleep(each(0s, 1s))
      if editor.exit_code() is none { editor.type_text("q") }
      _ = editor.wait_for_exit(60s)
    })

    expect saved() == before or saved() == after
    if editor.exit_code() == 0 { expect saved() == after }
    if editor.exit_code() == 1 and last_words(editor).contains("run.json.rescued") {
      expect saved("run.json.rescued") == after
    } else if editor.exit_code() == 1 {
      expect editor.terminal_output().contains(design_json.encode(after).trim_end())
    }
  })
}
