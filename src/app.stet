// The state of the editor, and what the player can do to it.
import ./camera { Camera, Zoom }
import ./floor { Spot }

pub data App { cursor: Spot = Spot { x: 0, y: 0 }, camera: Camera = Camera {} }

pub fn App.move_cursor(edit self, right: Int, down: Int) {
  stride = @camera.zoom.stride
  @cursor = @cursor.shifted(right * stride, down * stride)
}

pub fn App.zoom_to(edit self, zoom: Zoom) {
  @camera.zoom = zoom
  @camera.center_on(@cursor.center())
}

// Tells the camera how much of the screen it has.
pub fn App.fit_screen(edit self, columns: Size, rows: Size) {
  is_first = @camera.columns == 0
  @camera.columns = columns
  @camera.rows = rows
  if is_first { @camera.center_on(@cursor.center()) }
  @camera.follow(@cursor)
}
