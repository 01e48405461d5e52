import io
import system { FakeDisk }
import ./design_json
import ./helpers { sketch }
import ./picture

fn step_to(design: Design) -> undo.Step {
  undo.Step { design: Frozen.of(design), role: :opens_streak }
}

test "a design that fits on the disk is saved, though its history would take that room" (spare: u16)
    with Fs, Disk, FileInfo, FileControl = FakeDisk.new() {
  design =
    sketch([(5, 0, 0)]).with_change(1, peg => peg.picture = picture.samples[0].resized(99, 99))
  var stored = load("run.json")
  Fs.free_bytes = design_json.encode(design).size + spare
  stored.save(Timeline { ..Timeline.of(design), past: [step_to(design)] })
  expect load("run.json").timeline().present.value == design
}

test "an editor that's overtaken in the middle of a save leaves the other's history alone"
    with Fs, Disk, FileInfo, FileControl = FakeDisk.new() {
  var (slow, quick) = (load("run.json"), load("run.json"))
  found = slow.last_written()
  theirs = Timeline { ..Timeline.of(sketch([])), past: [step_to(Design.empty())] }
  quick.save(theirs)
  expect slow.write_history(found, [found.timeline], room_to_leave: 0) fails io.Error {
    reason: :changed,
    ..,
  }

  var reopened = load("run.json")
  reopened.load_history()
  expect reopened.timeline() == theirs
}

test "whichever call fails, a private design isn't written to a history that's too open"
    with Fs, Disk, FileInfo, FileControl = FakeDisk.new() {
  io.save("run.json", design_json.encode(sketch([])))
  file_details.chmod("run.json", 0o600)
  io.save("run.json.history", "a history")
  file_details.chmod("run.json.history", 0o644)
  var stored = load("run.json")
  Fs.failing_calls = [each(0..40)]
  stored.save(Timeline.of(sketch([(5, 0, 0)]))) catch _ {}
  Fs.failing_calls = []
  expect mode_of("run.json.history") == 0o600 or io.read("run.json.history") == "a history".bytes
}
