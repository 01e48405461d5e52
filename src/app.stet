// The state of the editor, and what the player can do to it.
import ./camera { Camera, Zoom }
import ./color { Color }
import ./design { Design, Peg }
import ./floor { Spot }
import ./run { Run }

data Version { design: Frozen<Design>, pen: Size? }

// The whole state is copied for each key, so its large parts are Frozen.
pub type App {
  pub readonly run: Frozen<Run>,
  pub readonly cursor: Spot = Spot { x: 0, y: 0 },
  pub readonly camera: Camera = Camera {},
  // The peg that the next leg will leave from.
  pub readonly pen: Size? = none,
  // The color of new legs.
  pub readonly brush: Color = :white,
  // The answer to the last key, if it needs one.
  pub notice: Text = "",
  past: List<Version> = [],
  future: List<Version> = [],
}

// A command that fails with this, or with a Refusal of the design's, has changed nothing.
pub data Hint { message: Text }

pub fn App.new(take design: Design) -> App { App { run: Frozen.of(Run.of(design)) } }

pub fn App.move_cursor(edit self, right: Int, down: Int) {
  stride = @camera.zoom.stride
  @cursor = @cursor.shifted(right * stride, down * stride)
}

pub fn App.zoom_to(edit self, zoom: Zoom) {
  @camera.zoom = zoom
  @camera.center_on(@cursor.center())
}

// Tells the camera how much of the screen it has.
pub fn App.fit_screen(edit self, columns: Size, rows: Size) {
  is_first = @camera.columns == 0
  @camera.columns = columns
  @camera.rows = rows
  if is_first { @camera.center_on(@cursor.center()) }
  @camera.follow(@cursor)
}

fn App.version(self) -> Version { Version { design: Frozen.of(@run.design), pen: @pen } }

fn App.restore(edit self, version: Version) {
  @run = Frozen.of(Run.of(version.design.value))
  @pen = version.pen
}

// Every edit goes through here, so that it can be undone.
fn App.commit(edit self, take design: Design) {
  if design == @run.design { return }
  @past.push(@version())
  @future.clear()
  @run = Frozen.of(Run.of(design))
}

pub fn App.undo(edit self) {
  earlier = @past.pop() else fail Hint { message: "There's nothing to undo." }
  @future.push(@version())
  @restore(earlier)
}

pub fn App.redo(edit self) {
  later = @future.pop() else fail Hint { message: "There's nothing to redo." }
  @past.push(@version())
  @restore(later)
}

// Draws a leg from the pen to the cursor. On a peg, this puts the pen down or lifts it instead.
pub fn App.place_peg(edit self) {
  if @run.design.peg_at(@cursor) is some(peg) {
    @pen = if @pen == peg { none } else { peg }
    return
  }

  if @pen is none and not @run.design.pegs.is_empty() {
    fail Hint { message: "First press Space on the peg that you want to draw from." }
  }

  @commit(@run.design.with_peg(Peg { at: @cursor, from: @pen, color: @brush }))
  @pen = @run.design.pegs.size - 1
}

pub fn App.lift_pen(edit self) { @pen = none }
