// Which part of the floor is on the screen. A character holds two by four Braille dots, and at the
// normal zoom a square of the floor is two characters wide and one tall.
import ./floor { Spot, square }
import ./vector { Vector, mm }

// `dot` is the length of floor that one dot stands for, and `stride` is how many squares the cursor
// moves at a time. In 20 rows the farthest shows the floor, and the longest detours beyond its
// walls.
pub table Zoom | dot: Int    | stride: Int {
  close        | square / 8  | 1
  normal       | square / 4  | 1
  room         | square / 2  | 1
  house        | square      | 2
  hall         | square * 4  | 8
  arena        | square * 8  | 16
  street       | square * 16 | 32
  park         | square * 32 | 64
}

pub fn Zoom.closer(self) -> Zoom { Zoom.all.get(Int(self) - 1) else self }

pub fn Zoom.farther(self) -> Zoom { Zoom.all.get(Int(self) + 1) else self }

// `left` and `top` count characters from the middle of the floor.
pub data Camera {
  zoom: Zoom = :normal,
  left: Int = 0,
  top: Int = 0,
  columns: Size = 0,
  rows: Size = 0,
}

// This lines squares up with characters. The extra millimeter keeps a square's center off the
// border between two dots, where the smallest error would move it.
const offset = square / 2 + mm

// Returns the dot that a point is drawn at, counted from the screen's top left corner.
pub fn Camera.dot_at(self, point: Vector) -> (Int, Int) {
  (
    (point.x + offset).floor_div(@zoom.dot) - @left * 2,
    (point.y + offset).floor_div(@zoom.dot) - @top * 4,
  )
}

// Returns the column and row that a point is drawn at.
pub fn Camera.character_at(self, point: Vector) -> (Int, Int) {
  (x, y) = @dot_at(point)
  (x.floor_div(2), y.floor_div(4))
}

pub fn Camera.shows(self, point: Vector) -> Bool {
  (column, row) = @character_at(point)
  0 <= column < @columns and 0 <= row < @rows
}

pub fn Camera.center_on(edit self, point: Vector) {
  (column, row) = @character_at(point)
  @left += column - @columns / 2
  @top += row - @rows / 2
}

// Shows all of a box, from no closer than the normal zoom, or else as much of it as fits.
pub fn Camera.frame(edit self, low: Vector, high: Vector) {
  for zoom in Zoom.all[Int(Zoom.normal)..] {
    @zoom = zoom
    @center_on(low.toward(high, 1, 2))
    if @shows(low) and @shows(high) { return }
  }
}

// Scrolls as little as it takes to show the cursor, with a margin if there's room for one.
pub fn Camera.follow(edit self, cursor: Vector) {
  (column, row) = @character_at(cursor)
  @left += overshoot(column, @columns, margin: 4)
  @top += overshoot(row, @rows, margin: 1)
}

fn overshoot(position: Int, size: Size, margin: Int) -> Int {
  kept = min(margin, size / 4)
  if position < kept { position - kept } else { max(position - (size - 1 - kept), 0) }
}

test "the cursor is always on the screen" (cursor: Spot, zoom: Zoom, columns: u8, rows: u8) {
  var camera = Camera { zoom, columns: Int(columns) + 1, rows: Int(rows) + 1 }
  camera.follow(cursor.center())
  expect camera.shows(cursor.center())
}

test "the screen stays still while the cursor is inside it" {
  var camera = Camera { columns: 80, rows: 20 }
  camera.follow(Spot { x: 10, y: 10 }.center())
  expect camera.left == 0 and camera.top == 0
}
