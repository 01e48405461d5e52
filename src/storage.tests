import io
import system { FakeDisk }
import ./helpers { sketch, with_locks, with_side_shows }
import ./picture

test "a design reads back as it was saved" {
  design = sketch([(8, 0, 0), (14, -5, 1), (14, 5, 1)])
    .with_change(2, peg => peg.detour = -4)
    .with_change(3, peg => (peg.color, peg.picture) = (:blue, picture.samples[2]))
  expect decode(encode(design)) == design
}

test "a lock is saved on its leg's peg" {
  design = with_locks(sketch([(8, 0, 0)]), [1])
  expect encode(design).contains(`"from":0,"color":"white","detour":0,"locked":true,`)
  expect decode(encode(design)) == design
}

test "a side show is saved on its last peg" {
  design = with_side_shows(sketch([(8, 0, 0)]), [1])
  expect encode(design).ends_with(`"side_show":true}]}` + "\n")
  expect decode(encode(design)) == design
}

test "a file from the first version can be read" {
  saved = `{"pegs":[{"at":{"x":0,"y":0}},{"at":{"x":9,"y":2},"from":0,"color":"red","detour":-3}]}`
  expect decode(saved)
    == sketch([(9, 2, 0)]).with_change(1, peg => (peg.color, peg.detour) = (:red, -3))
}

test "a file that breaks a design's rules is refused" {
  second = each(
    `"at":{"x":501,"y":0},"from":0`,
    `"at":{"x":0,"y":0},"from":0`,
    `"at":{"x":1,"y":0},"from":1`,
    `"at":{"x":1,"y":0}`,
    `"at":{"x":1,"y":0},"from":0,"detour":1000`,
    `"at":{"x":1,"y":0},"from":0,"bridge":true`,
    `"at":{"x":1,"y":0},"from":0,"side_show":true},{"at":{"x":2,"y":0},"from":1`,
    `"at":{"x":1,"y":0},"from":0,"picture":{"columns":3,"rows":3,"pixels":["red"]}`,
  )

  expect decode(Text(`{"pegs":[{"at":{"x":0,"y":0}},{`) + second + "}]}") fails Unreadable { .. }
}

type Few = Int where 0 <= it <= 2

// A save of one of a few designs, on a disk that may fail after some calls or some syncs. If it
// follows an edit, the file may have been deleted first.
data Attempt { design: Few, fault: Fault, is_deleted: Bool }
type Fault = no_fault | after_calls(u8) | after_syncs(Few)

test "whatever failed before, a save works if the disk does, and stores just its design" (
  attempts: List<Attempt>,
) with Fs, Disk, FileInfo, FileControl = FakeDisk.new() {
  designs = [Design.empty(), sketch([]), sketch([(5, 0, 0)])]
  var stored = load("run.json")
  for attempt in attempts {
    timeline = Timeline.of(designs[attempt.design])
    if attempt.is_deleted and not stored.holds(timeline) { io.remove("run.json") }
    match attempt.fault {
      :no_fault => {}
      :after_calls(count) => Fs.failing_calls = [Int(count)]
      :after_syncs(count) => Fs.syncs_before_failure = count
    }

    is_saved = {
      stored.save("run.json", timeline)
      true
    } catch _ {
      false
    }

    Fs.failing_calls = []
    Fs.syncs_before_failure = none
    expect is_saved or attempt.fault is not :no_fault
    if is_saved { expect load("run.json").timeline() == timeline }
  }

  // Nor does an earlier failure let it erase what someone else wrote.
  io.save("run.json", "shopping list")
  expect stored.save("run.json", Timeline.of(sketch([(9, 0, 0)]))) fails io.Error {
    reason: :changed,
    ..,
  }

  expect io.read_text("run.json") == "shopping list"
}

fn step_to(design: Design) -> undo.Step {
  undo.Step { design: Frozen.of(design), role: :opens_streak }
}

test "a design that fits on the disk is saved, though its history would take that room" (spare: u16)
    with Fs, Disk, FileInfo, FileControl = FakeDisk.new() {
  design =
    sketch([(5, 0, 0)]).with_change(1, peg => peg.picture = picture.samples[0].resized(99, 99))
  var stored = load("run.json")
  Fs.free_bytes = encode(design).size + spare
  stored.save("run.json", Timeline { ..Timeline.of(design), past: [step_to(design)] })
  expect load("run.json").timeline().present.value == design
}

test "an editor that's overtaken in the middle of a save leaves the other's history alone"
    with Fs, Disk, FileInfo, FileControl = FakeDisk.new() {
  var (slow, quick) = (load("run.json"), load("run.json"))
  found = slow.last_written("run.json")
  theirs = Timeline { ..Timeline.of(sketch([])), past: [step_to(Design.empty())] }
  quick.save("run.json", theirs)
  expect slow.save_history("run.json", found, [found.timeline], room_to_leave: 0) fails io.Error {
    reason: :changed,
    ..,
  }

  var reopened = load("run.json")
  reopened.load_history("run.json")
  expect reopened.timeline() == theirs
}
