import io
import system { FakeDisk }
import ./design_json
import ./helpers { sketch }
import ./picture

type Few = Int where 0 <= it <= 2

// A save of one of a few designs, on a disk that may fail after some calls or some syncs. If it
// follows an edit, the file may have been deleted first.
data Attempt { design: Few, fault: Fault, is_deleted: Bool }
type Fault = no_fault | after_calls(u8) | after_syncs(Few)

test "whatever failed before, a save works if the disk does, and stores just its design" (
  attempts: List<Attempt>,
) with Fs, Disk, FileInfo, FileControl = FakeDisk.new() {
  designs = [Design.empty(), sketch([]), sketch([(5, 0, 0)])]
  var stored = load("run.json")
  for attempt in attempts {
    timeline = Timeline.of(designs[attempt.design])
    if attempt.is_deleted and not stored.holds(timeline) { io.remove("run.json") }
    match attempt.fault {
      :no_fault => {}
      :after_calls(count) => Fs.failing_calls = [Int(count)]
      :after_syncs(count) => Fs.syncs_before_failure = count
    }

    is_saved = {
      stored.save(timeline)
      true
    } catch _ {
      false
    }

    Fs.failing_calls = []
    Fs.syncs_before_failure = none
    expect is_saved or attempt.fault is not :no_fault
    if is_saved { expect load("run.json").timeline() == timeline }
  }

  // Nor does an earlier failure let it erase what someone else wrote.
  io.save("run.json", "shopping list")
  expect stored.save(Timeline.of(sketch([(9, 0, 0)]))) fails io.Error { reason: :changed, .. }

  expect io.read_text("run.json") == "shopping list"
}

fn step_to(design: Design) -> undo.Step {
  undo.Step { design: Frozen.of(design), role: :opens_streak }
}

test "a design that fits on the disk is saved, though its history would take that room" (spare: u16)
    with Fs, Disk, FileInfo, FileControl = FakeDisk.new() {
  design =
    sketch([(5, 0, 0)]).with_change(1, peg => peg.picture = picture.samples[0].resized(99, 99))
  var stored = load("run.json")
  Fs.free_bytes = design_json.encode(design).size + spare
  stored.save(Timeline { ..Timeline.of(design), past: [step_to(design)] })
  expect load("run.json").timeline().present.value == design
}

test "an editor that's overtaken in the middle of a save leaves the other's history alone"
    with Fs, Disk, FileInfo, FileControl = FakeDisk.new() {
  var (slow, quick) = (load("run.json"), load("run.json"))
  found = slow.last_written()
  theirs = Timeline { ..Timeline.of(sketch([])), past: [step_to(Design.empty())] }
  quick.save(theirs)
  expect slow.write_history(found, [found.timeline], room_to_leave: 0) fails io.Error {
    reason: :changed,
    ..,
  }

  var reopened = load("run.json")
  reopened.load_history()
  expect reopened.timeline() == theirs
}

test "whichever call fails, a private design isn't written to a history that's too open"
    with Fs, Disk, FileInfo, FileControl = FakeDisk.new() {
  io.save("run.json", design_json.encode(sketch([])))
  file_details.chmod("run.json", 0o600)
  io.save("run.json.history", "a history")
  file_details.chmod("run.json.history", 0o644)
  var stored = load("run.json")
  Fs.failing_calls = [each(0..40)]
  stored.save(Timeline.of(sketch([(5, 0, 0)]))) catch _ {}
  Fs.failing_calls = []
  expect mode_of("run.json.history") == 0o600 or io.read("run.json.history") == "a history".bytes
}
