// The end of a branch is its last tile, or its whole field. It's a *finale*, unless the player has
// marked it as a *side show*.
import ./design { Design }
import ./layout { Layout, Line }
import ./topple { Toppling }

// What a side show has in place of a finale's letter.
pub const side_show_sign = "~"

// `line` is the position in the layout of the line that it ends. `finish` is the tick at which the
// last of its tiles falls, or none if any doesn't.
pub data BranchEnd {
  name: Text,
  line: Size,
  peg: Size,
  last_tile: Size,
  finish: Size?,
  is_side_show: Bool,
}

spec fn tick_of(run: Toppling, tile: Int) -> Size? {
  if run.fates.get(tile) is some(:fell(position)) { run.falls.get(position)?.tick } else { none }
}

// Says that the last of these tiles falls at `finish`, or if that's none, that one never falls.
spec fn finishes_at(run: Toppling, first: Int, last: Int, finish: Size?) -> Bool {
  if finish is some(latest) {
    (every tile in first..=last { tick_of(run, tile) is some(tick) and tick <= latest })
      and (last < first or any tile in first..=last { tick_of(run, tile) == latest })
  } else {
    any tile in first..=last { tick_of(run, tile) is none }
  }
}

spec fn is_end_of(line: Line, run: Toppling, end: BranchEnd) -> Bool {
  end.peg == line.end_peg
    and end.last_tile == (if line.ending is :field(last) { last } else { line.last })
    and finishes_at(run, line.last, end.last_tile, end.finish)
}

// Says that there's an end for each line that doesn't fork, in order, and with its true finish.
pub spec fn are_ends_of(lines: [Line], run: Toppling, ends: [BranchEnd]) -> Bool {
  unforked = lines.filter(line => line.ending is not :fork)
  ends.size == unforked.size and every index, line in unforked { is_end_of(line, run, ends[index]) }
}

// Says that the side shows are just the ends whose pegs are marked.
pub spec fn follow_marks(design: Design, ends: [BranchEnd]) -> Bool {
  every end in ends { design.pegs.get(end.peg)?.side_show == end.is_side_show }
}

pub fn find_ends(design: Design, layout: Layout, run: Toppling) -> List<BranchEnd> {
  claim are_ends_of(layout.lines, run, result)
  claim follow_marks(design, result)

  var ends = List<BranchEnd>(), finale_count: Size = 0
  for position, line in layout.lines {
    last_tile = match line.ending {
      :fork => continue
      :stop => line.last
      :field(last) => last
    }

    is_side_show = design.pegs[line.end_peg].side_show
    ends.push(BranchEnd {
      name: if is_side_show { side_show_sign } else { letters(finale_count) },
      line: position,
      peg: line.end_peg,
      last_tile,
      finish: finish_of(run, line.last, last_tile),
      is_side_show,
    })

    if not is_side_show { finale_count += 1 }
  }

  ends
}

fn finish_of(run: Toppling, first: Size, last: Size) -> Size? {
  claim finishes_at(run, first, last, result)

  var latest: Size = 0
  for tile in first..last + 1 {
    invariant tile > first or latest == 0

    latest = max(latest, (try run.fall_of(tile)).tick)
  }

  latest
}

// Counts A to Z, and then AA, AB and so on.
fn letters(number: Size) -> Text {
  last = Char(u8(Int('A') + number % 26))
  if number < 26 { "{last}" } else { "{letters(number / 26 - 1)}{last}" }
}

pub fn latest_finish(ends: [BranchEnd]) -> Size? { ends.filter_map(end => end.finish).max() }

// Returns the tick at which two or more finales all finish, if they do.
pub fn common_finish(finales: [BranchEnd]) -> Size? {
  claim if result is not none {
    finales.size >= 2 and every finale in finales { finale.finish == result }
  }

  claim if finales.size >= 2 and every finale in finales { finale.finish == finales[0].finish } {
    result == finales[0].finish
  }

  if finales.size < 2 { return none }
  if finales.all(finale => finale.finish == finales[0].finish) { finales[0].finish } else { none }
}

// Says when a finale finishes, compared with the latest of them.
pub fn BranchEnd.timing(self, latest: Size?) -> Text {
  finish = @finish else return "never"
  if latest is some(last) and last > finish {
    "{finish} ({last - finish} early)"
  } else {
    "{finish}"
  }
}

expect [0, 25, 26, 27, 702].map(number => letters(number)) == ["A", "Z", "AA", "AB", "AAA"]
