import system { FakeDisk }
import ./design { Design }
import ./helpers { sketch }

type Few = Int where 0 <= it <= 2

// A save of one of a few designs, on a disk that may fail after some calls or some syncs. If it
// follows an edit, the file may have been deleted first.
data Attempt { design: Few, fault: Fault, is_deleted: Bool }
type Fault = no_fault | after_calls(u8) | after_syncs(Few)

test "whatever failed before, a save works if the disk does, and stores just its design" (
  attempts: List<Attempt>,
) with Fs, Disk, FileInfo, FileControl = FakeDisk.new() {
  designs = [Design.empty(), sketch([]), sketch([(5, 0, 0)])]
  var stored = storage.load("run.json")
  for attempt in attempts {
    timeline = Timeline.of(designs[attempt.design])
    if attempt.is_deleted and owed_to(stored, timeline, is_in_doubt: false) is :design_and_history {
      io.remove("run.json")
    }

    match attempt.fault {
      :no_fault => {}
      :after_calls(count) => Fs.failing_calls = [Int(count)]
      :after_syncs(count) => Fs.syncs_before_failure = count
    }

    is_saved = {
      save_what_is_owed(edit stored, timeline, is_in_doubt: false)
      true
    } catch _ {
      false
    }

    Fs.failing_calls = []
    Fs.syncs_before_failure = none
    expect is_saved or attempt.fault is not :no_fault
    if is_saved { expect storage.load("run.json").timeline() == timeline }
  }

  // Nor does an earlier failure let it erase what someone else wrote.
  io.save("run.json", "shopping list")
  mine = Timeline.of(sketch([(9, 0, 0)]))
  expect save_what_is_owed(edit stored, mine, is_in_doubt: false) fails io.Error {
    reason: :changed,
    ..,
  }

  expect io.read_text("run.json") == "shopping list"
}
