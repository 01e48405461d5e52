// A finale is the end of a branch: its last tile, or its whole field.
import ./layout { Layout, Line }
import ./topple { Toppling }

// `finish` is the tick at which the last of its tiles falls, or none if any doesn't.
pub data BranchEnd { name: Text, peg: Size, last_tile: Size, finish: Size? }

spec fn tick_of(run: Toppling, tile: Int) -> Size? {
  if run.fates.get(tile) is some(:fell(position)) { run.falls.get(position)?.tick } else { none }
}

// Says that the last of these tiles falls at `finish`, or if that's none, that one never falls.
spec fn finishes_at(run: Toppling, first: Int, last: Int, finish: Size?) -> Bool {
  if finish is some(latest) {
    (every tile in first..=last { tick_of(run, tile) is some(tick) and tick <= latest })
      and (last < first or any tile in first..=last { tick_of(run, tile) == latest })
  } else {
    any tile in first..=last { tick_of(run, tile) is none }
  }
}

spec fn is_end_of(line: Line, run: Toppling, end: BranchEnd) -> Bool {
  end.peg == line.end_peg
    and end.last_tile == (if line.ending is :field(last) { last } else { line.last })
    and finishes_at(run, line.last, end.last_tile, end.finish)
}

// Says that there's an end for each line that doesn't fork, in order, and with its true finish.
pub spec fn are_ends_of(lines: [Line], run: Toppling, ends: [BranchEnd]) -> Bool {
  unforked = lines.filter(line => line.ending is not :fork)
  ends.size == unforked.size and every index, line in unforked { is_end_of(line, run, ends[index]) }
}

pub fn find_ends(layout: Layout, run: Toppling) -> List<BranchEnd> {
  claim are_ends_of(layout.lines, run, result)

  var ends = List<BranchEnd>()
  for line in layout.lines {
    last_tile = match line.ending {
      :fork => continue
      :stop => line.last
      :field(last) => last
    }

    ends.push(BranchEnd {
      name: letters(ends.size),
      peg: line.end_peg,
      last_tile,
      finish: finish_of(run, line.last, last_tile),
    })
  }

  ends
}

fn finish_of(run: Toppling, first: Size, last: Size) -> Size? {
  claim finishes_at(run, first, last, result)

  var latest: Size = 0
  for tile in first..last + 1 {
    invariant tile > first or latest == 0

    latest = max(latest, (try run.fall_of(tile)).tick)
  }

  latest
}

// Counts A to Z, and then AA, AB and so on.
fn letters(number: Size) -> Text {
  last = Char(u8(Int('A') + number % 26))
  if number < 26 { "{last}" } else { "{letters(number / 26 - 1)}{last}" }
}

pub fn latest_finish(finales: [BranchEnd]) -> Size? {
  finales.filter_map(finale => finale.finish).max()
}

// Returns the tick at which two or more finales all finish, if they do.
pub fn common_finish(finales: [BranchEnd]) -> Size? {
  claim if result is not none {
    finales.size >= 2 and every finale in finales { finale.finish == result }
  }

  claim if finales.size >= 2 and every finale in finales { finale.finish == finales[0].finish } {
    result == finales[0].finish
  }

  if finales.size < 2 { return none }
  if finales.all(finale => finale.finish == finales[0].finish) { finales[0].finish } else { none }
}

// Says when a finale finishes, compared with the latest of them.
pub fn BranchEnd.timing(self, latest: Size?) -> Text {
  finish = @finish else return "never"
  if latest is some(last) and last > finish {
    "{finish} ({last - finish} early)"
  } else {
    "{finish}"
  }
}

expect [0, 25, 26, 27, 702].map(number => letters(number)) == ["A", "Z", "AA", "AB", "AAA"]
