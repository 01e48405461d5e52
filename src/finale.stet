// A finale is the end of a branch: its last tile, or its whole field.
import ./layout { Layout }
import ./topple { Toppling }

// `finish` is the tick at which the last of its tiles falls, or none if any doesn't.
pub data Finale { name: Text, last_tile: Size, finish: Size? }

pub fn find_finales(layout: Layout, run: Toppling) -> List<Finale> {
  var finales = List<Finale>()
  for line in layout.lines {
    last_tile = match line.ending {
      :fork => continue
      :stop => line.last
      :field(last) => last
    }

    finales.push(Finale {
      name: letters(finales.size),
      last_tile,
      finish: finish_of(run, line.last, last_tile),
    })
  }

  finales
}

fn finish_of(run: Toppling, first: Size, last: Size) -> Size? {
  var latest: Size = 0
  for tile in first..=last { latest = max(latest, (try run.fall_of(tile)).tick) }
  latest
}

// Counts A to Z, and then AA, AB and so on.
fn letters(number: Size) -> Text {
  last = Char(u8(Int('A') + number % 26))
  if number < 26 { "{last}" } else { "{letters(number / 26 - 1)}{last}" }
}

pub fn latest_finish(finales: [Finale]) -> Size? {
  finales.filter_map(finale => finale.finish).max()
}

// Returns the tick at which two or more finales all finish, if they do.
pub fn common_finish(finales: [Finale]) -> Size? {
  claim if result is not none {
    finales.size >= 2 and every finale in finales { finale.finish == result }
  }

  claim if finales.size >= 2 and every finale in finales { finale.finish == finales[0].finish } {
    result == finales[0].finish
  }

  if finales.size < 2 { return none }
  if finales.all(finale => finale.finish == finales[0].finish) { finales[0].finish } else { none }
}

// Says when a finale finishes, compared with the latest of them.
pub fn Finale.timing(self, latest: Size?) -> Text {
  finish = @finish else return "never"
  if latest is some(last) and last > finish {
    "{finish} ({last - finish} early)"
  } else {
    "{finish}"
  }
}

expect [0, 25, 26, 27, 702].map(number => letters(number)) == ["A", "Z", "AA", "AB", "AAA"]
