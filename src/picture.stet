// The picture that a field shows, upright as on the screen, whichever way the field falls.
import ./color { Color }

// A side is odd, so that the line that feeds a field meets its middle. The longest is 3 meters.
pub type Side = Int where 3 <= it <= 99 and it % 2 == 1

// `pixels` goes row by row.
pub data Picture { columns: Side, rows: Side, pixels: List<Color> }
  where pixels.size == columns * rows

pub const samples: List<Picture> = [
  drawn(["WRRWRRW", "RRRRRRR", "RRRRRRR", "RRRRRRR", "WRRRRRW", "WWRRRWW", "WWWRWWW"]),
  drawn(["BYYYYYB", "YYNYNYY", "YYYYYYY", "YNYYYNY", "YYNNNYY", "YYYYYYY", "BYYYYYB"]),
  drawn(["BBPBPBB", "BBPPPBB", "BBPPPBB", "GBBGBBG", "BGBGBGB", "BBGGGBB", "NNNNNNN"]),
  drawn(["RRRRRRR", "OOOOOOO", "YYYYYYY", "GGGGGGG", "BBBBBBB"]),
  drawn(["WWW", "WWW", "WWW"]),
]

fn drawn(lines: [Str]) -> Picture {
  pixels = lines.flat_map(line => line.char_list().map(letter => {
    Color.all.first_where(color => color.letter == letter) else panic("a sample has a stray letter")
  }))

  Picture { columns: lines[0].size, rows: lines.size, pixels }
}

// Returns the sample that comes after this picture, or the first if this isn't one.
pub fn Picture.next_sample(self) -> Picture {
  position = samples.find(self) else return samples[0]
  samples[(position + 1) % samples.size]
}

// Returns the position in `pixels` of the one that's this far from the middle.
pub fn Picture.pixel_at(self, right: Int, down: Int) -> Size? {
  if right.abs() > @columns / 2 or down.abs() > @rows / 2 { return none }
  (down + @rows / 2) * @columns + right + @columns / 2
}

// Crops the picture or extends its edges, by the same amount on opposite sides.
pub fn Picture.resized(self, columns: Side, rows: Side) -> Picture {
  pixels = List.filled_by(columns * rows, index => {
    column = (index % columns + (@columns - columns) / 2).clamp(0, @columns - 1)
    row = (index / columns + (@rows - rows) / 2).clamp(0, @rows - 1)
    @pixels[row * @columns + column]
  })

  Picture { columns, rows, pixels }
}

// Returns a line of letters for each row, with a - for each pixel whose position is in `holes`.
pub fn Picture.lines(self, holes: Set<Size> = Set()) -> List<Text> {
  letters = List.filled_by(@pixels.size, index => {
    if holes.has(index) { "-" } else { "{@pixels[index].letter}" }
  })

  letters.chunks(@columns).map(row => row.join(""))
}

test "resizing keeps the middle" {
  cross = drawn(["WRW", "RGR", "WRB"])
  expect cross.resized(5, 3).lines() == ["WWRWW", "RRGRR", "WWRBB"]
  expect cross.resized(7, 9).resized(3, 3) == cross
}

test "the samples come round in turn" {
  expect samples[0].next_sample() == samples[1]
  expect samples[samples.size - 1].next_sample() == samples[0]
  expect samples[1].resized(9, 9).next_sample() == samples[0]
}
