// Rule 4 on the screen: every tile left standing is shown, and so is the place where it failed.
import ./camera { Zoom }
import ./design { Design }
import ./drawings { cornered, tangled, with_some_side_shows, working }
import ./floor { square }
import ./helpers { sketch }
import ./picture { samples }
import ./status

// What the floor's part of the screen shows, a character at a time.
type Shot { cells: List<List<(Char, Style)>> }

fn Shot.of(app: App) -> Shot {
  var frame = Frame.new((app.camera.columns, app.camera.rows))
  draw(edit frame, app)
  Shot {
    cells: frame.runs().map(row => {
      cells = row.flat_map(run => run.text.char_list().map(glyph => (glyph, run.style)))
      cells + List.filled(app.camera.columns - cells.size, (' ', Style {}))
    }),
  }
}

// A break's mark is reversed, and is red by name, where a red tile's color has a number.
fn Shot.has_mark(self, at: (Int, Int)) -> Bool {
  style = @cells[at.1][at.0].1
  style.color == :red and style.reverse
}

fn Shot.numbers(self) -> List<(Text, (Int, Int))> {
  @words((glyph, style) => glyph.is_digit() and style.color == :red)
}

fn Shot.names(self) -> List<(Text, (Int, Int))> {
  @words((glyph, style) => glyph is 'A'..='Z' | '~' and style.color == :green)
}

// Reads each number or name as a player would, with the place of its first character.
fn Shot.words(self, is_in_word: fn(Char, Style) -> Bool) -> List<(Text, (Int, Int))> {
  var words = List<(Text, (Int, Int))>()
  for row, cells in @cells {
    var was_inside = false
    for column, (glyph, style) in cells {
      is_inside = is_in_word(glyph, style)
      if is_inside and not was_inside { words.push(("", (column, row))) }
      if is_inside { words[words.size - 1].0.push_char(glyph) }
      was_inside = is_inside
    }
  }

  words
}

fn opened(design: Design) -> App {
  var app = App.new(design)
  app.fit_screen(80, 20)
  app
}

fn place_of(app: App, tile: Size) -> (Int, Int)? {
  at = app.run.tiles()[tile].pose.at
  if app.camera.shows(at) { app.camera.character_at(at) } else { none }
}

fn breaks(app: App) -> List<Size> { app.run.diagnosis.breaks.map(found => found.tile) }

// A character is flagged just when it holds a tile that's left standing, unless a break is there.
fn expect_flags(app: App) {
  shot = Shot.of(app)
  var stranded = Set<(Int, Int)>()
  for index, tile in app.run.tiles() {
    if tile.is_on_floor() and not app.run.toppling.has_fallen(index) {
      stranded.add(place_of(app, index) else continue)
    }
  }

  broken = Set.of(breaks(app).filter_map(tile => place_of(app, tile)))
  for row, cells in shot.cells {
    for column, (glyph, style) in cells {
      if broken.has((column, row)) { continue }
      expect (style.underline and glyph != ' ') == stranded.has((column, row))
    }
  }
}

// Calls `check` on the opening screen, and then at each zoom: before the run, partway through it
// and at its end.
fn at_each_zoom(design: Design, check: fn(App)) {
  var app = opened(design)
  check(app)
  for zoom in Zoom.all {
    if not breaks(app).is_empty() {
      app.visit_trouble() catch _ { panic("there's a break") }
    }

    app.zoom_to(zoom)
    check(app)
    app.step_playback(1)
    for _ in 0..2 {
      app.step_playback(app.run.last_tick() / 2 + 1)
      check(app)
    }

    app.cancel()
  }
}

test "every tile left standing is flagged at each zoom, and no other is" (seed: u64) {
  at_each_zoom(tangled(seed), app => expect_flags(app))
}

test "a peg doesn't hide that the tile under it is left standing" {
  var app = opened(sketch([(10, 0, 0), (0, 3, 1), (-9, 3, 2), (-20, 3, 3)]))
  app.zoom_to(:house)
  expect_flags(app)
}

// Each break on the screen is marked in its place, and its number can be read once, close by.
fn expect_numbers(app: App) {
  shot = Shot.of(app)
  numbers = shot.numbers()
  var shown = 0
  for position, tile in breaks(app) {
    (column, row) = place_of(app, tile) else continue
    shown += 1
    expect shot.has_mark((column, row))
    [(_, start)] = numbers.filter(number => number.0 == "{position + 1}") else {
      panic("break {position + 1} isn't numbered just once")
    }

    expect (start.0 - column).abs() <= 8 and (start.1 - row).abs() <= 4
  }

  expect numbers.size == shown
}

test "every break is marked and numbered at each zoom" (seed: u64) {
  at_each_zoom(tangled(seed), app => expect_numbers(app))
}

test "the opening screen has every break, and n goes to each in turn" (seed: u64, zoom: Zoom) {
  var app = opened(each(tangled(seed), cornered(seed)))
  expect breaks(app).all(tile => place_of(app, tile) is not none)

  app.zoom_to(zoom)
  var visited = Set<Size>()
  for _ in app.run.trouble_spots() {
    app.visit_trouble()
    app.fit_screen(80, 20)
    tile = app.visited else panic("n goes to a trouble spot")
    visited.add(tile)
    position = breaks(app).find(tile) else continue
    expect place_of(app, tile) is some(place) and Shot.of(app).has_mark(place)
    expect status.at_cursor(app).starts_with("Break {position + 1}: ")
  }

  expect breaks(app).all(tile => visited.has(tile))
}

// An older line runs across a field, and so breaks each of its columns.
fn cut_field(side: picture.Side) -> Design {
  sketch([(8, 0, 0), (16, -60, 1), (14, 0, 1), (10 + side + 6, -60, 2), (10 + side + 6, 60, 4)])
    .with_change(3, peg => peg.picture = samples[4].resized(side, side))
}

test "breaks that are side by side keep their numbers apart" {
  design = cut_field(13)
  expect breaks(opened(design)).size >= 13
  at_each_zoom(design, app => {
    expect_flags(app)
    expect_numbers(app)
  })
}

test "a break is marked even if there's no room for its number" {
  design = cut_field(99)
  expect breaks(opened(design)).size >= 99
  at_each_zoom(design, app => {
    expect_flags(app)
    shot = Shot.of(app)
    expect breaks(app).filter_map(tile => place_of(app, tile)).all(place => shot.has_mark(place))
  })
}

test "n shows a break that's beyond the wall" {
  // The two fields begin at the wall, and overlap behind it.
  var design = sketch([(470, 0, 0), (480, -10, 1), (500, -10, 2), (480, 10, 1), (500, 8, 4)])
  for leg in [3, 5] {
    design = design.with_change(leg, peg => peg.picture = samples[4].resized(21, 21))
  }

  var app = opened(design)
  app.zoom_to(:normal)
  app.visit_trouble()
  app.fit_screen(80, 20)
  expect place_of(app, breaks(app)[0]) is some(place) and Shot.of(app).has_mark(place)
}

test "the cursor can be walked to any tile, and the screen follows it" (seed: u64) {
  var app = opened(cornered(seed))
  app.zoom_to(:normal)
  for index, tile in copy app.run.tiles() {
    apart = tile.pose.at.minus(app.cursor.center())
    app.move_cursor(squares_in(apart.x), squares_in(apart.y))
    app.fit_screen(80, 20)
    expect tile.pose.at.minus(app.cursor.center()).length() < square
    expect place_of(app, index) is not none
  }
}

fn squares_in(length: Int) -> Int { (length + square / 2).floor_div(square) }

test "a finale has its letter on the screen, though its line ends at the screen's edge" {
  app = opened(sketch([(8, 0, 0), (14, -8, 1), (22, -8, 2), (22, 10, 3), (20, 0, 1)]))
  expect Shot.of(app).names().map(name => name.0).sorted() == ["A", "B"]
}

// Each finale on the screen has its name once, close by.
fn expect_names(app: App) {
  names = Shot.of(app).names()
  var shown = 0
  for finale in app.run.finales {
    (column, row) = place_of(app, finale.last_tile) else continue
    shown += 1
    [(_, start)] = names.filter(name => name.0 == finale.name) else {
      panic("finale {finale.name} isn't named just once")
    }

    expect (start.0 - column).abs() <= 11 and (start.1 - row).abs() <= 6
  }

  expect names.size == shown
}

test "every finale is named at each zoom" (seed: u64) {
  at_each_zoom(working(seed), app => expect_names(app))
}

test "at each zoom, a side show has a ~ just where its letter would be" (seed: u64) {
  plain = working(seed)
  design = with_some_side_shows(plain, seed)
  var (lettered, app) = (opened(plain), opened(design))
  for zoom in Zoom.all {
    lettered.zoom_to(zoom)
    app.zoom_to(zoom)
    expected = Shot.of(lettered).names().map(((letter, place)) => {
      end = lettered.run.finales.first_where(finale => finale.name == letter)
        else panic("it's named")
      (design.pegs[end.peg].side_show, place)
    })

    expect Shot.of(app).names().map(((name, place)) => (name == "~", place)) == expected
  }
}
