// The state of the editor, and what the player can do to it.
import extra/tui { Key, Mods }
import ./autotune
import ./camera { Camera, Zoom }
import ./color { Color }
import ./design { Design, Peg }
import ./example { example }
import ./floor { Spot, Square }
import ./layout { Part }
import ./picture { Picture, Side }
import ./plan { plan_lines }
import ./playback { Playback }
import ./run { Run }
import ./tuning
import ./undo { Edits, Step, Timeline }
import ./vector { Vector }

// A peg that moves with the cursor. All of its moves are undone together.
data Carry { peg: Size, has_moved: Bool = false }

// What fills the screen.
pub type Page = floor | help | plan(Frozen<List<Text>>)

// The whole state is copied for each key, so its large parts are Frozen.
pub type App {
  pub readonly run: Frozen<Run>,
  // What can be undone and redone. Its present design is the run's.
  edits: Edits,
  pub readonly cursor: Square = Square { x: 0, y: 0 },
  pub readonly camera: Camera = Camera {},
  // The peg that the next leg will leave from.
  pub readonly pen: Size? = none,
  // The color of new legs.
  pub readonly brush: Color = :white,
  // The answer to the last key, if it needs one.
  pub notice: Text = "",
  pub readonly playback: Playback? = none,
  carry: Carry? = none,
  // The trouble spot that the cursor last jumped to, until it moves on.
  pub readonly visited: Size? = none,
  // The leg whose detour, lock or mark was changed last. It may bow away from the cursor, so it's
  // remembered until the cursor moves.
  remembered_leg: Size? = none,
  next_visit: Size = 0,
  pub page: Page = :floor,
  // The player has asked for the plan to be printed once the screen closes.
  pub wants_printout: Bool = false,
  // Counts the changes to the design, including undo and redo.
  pub readonly revision: Size = 0,
}

// A command that fails, with this or with another module's refusal, has changed nothing.
pub data Hint { message: Text }

pub fn App.new(take design: Design) -> App { App.resume(Timeline.of(design)) }

pub fn App.resume(take timeline: Timeline) -> App {
  App { run: Frozen.of(Run.of(timeline.present.value)), edits: Edits.new(timeline) }
}

// Returns what has to be saved.
pub fn App.timeline(self) -> Timeline { @edits.lasting() }

fn App.go_to(edit self, target: Square) {
  @cursor = target
  @visited = none
  @remembered_leg = none
}

fn App.bounds(self) -> (Vector, Vector) { @run.bounds() else (@cursor.center(), @cursor.center()) }

// The cursor goes beyond the wall only as far as the tiles do.
pub fn App.move_cursor(edit self, right: Int, down: Int) {
  stride = @camera.zoom.stride
  (low, high) = @bounds()
  @go_to(@cursor.shifted(right * stride, down * stride, Square.under(low), Square.under(high)))
  if @carry is some(carry) { @drag(carry) }
}

// Returns the tile under the cursor. After a jump that's the tile that was meant, even if another
// is nearer.
pub fn App.tile_at_cursor(self) -> Size? { @visited else @run.tile_at(@cursor.center()) }

// If the tile under the cursor is left standing, returns the one where its chain failed.
fn App.break_for_cursor(self) -> Size? {
  position = try @run.diagnosis.blame[try @tile_at_cursor()]
  @run.diagnosis.breaks[position].tile
}

// From a tile that's left standing, jumps to where its chain failed. Otherwise this goes round the
// trouble spots in turn.
pub fn App.visit_trouble(edit self) {
  spots = @run.trouble_spots()
  if spots.is_empty() { fail Hint { message: "Nothing is wrong." } }

  position = if @visited is none and @break_for_cursor() is some(tile) {
    spots.find(tile) else panic("every break is a trouble spot")
  } else {
    @next_visit % spots.size
  }

  @go_to(Square.under(@run.tiles()[spots[position]].pose.at))
  @visited = spots[position]
  @next_visit = position + 1
}

pub fn App.zoom_to(edit self, zoom: Zoom) {
  @camera.zoom = zoom
  @camera.center_on(@cursor.center())
}

// Tells the camera how much of the screen it has.
pub fn App.fit_screen(edit self, columns: Size, rows: Size) {
  is_first = @camera.columns == 0
  @camera.columns = columns
  @camera.rows = rows
  if is_first { @view_all() }
  @camera.follow(@cursor.center())
}

// The cursor goes to the middle, so that following it doesn't scroll any of the design away.
pub fn App.view_all(edit self) {
  (low, high) = @bounds()
  @camera.frame(low, high)
  @go_to(Square.under(low.toward(high, 1, 2)))
}

pub fn App.load_example(edit self) {
  if not @run.design.pegs.is_empty() { fail Hint { message: "The example needs an empty floor." } }
  @commit(example())
  @view_all()
  @notice = "Press r to run it. Then put the cursor on the long green leg, and press + or t."
}

pub fn App.open_plan(edit self) { @page = :plan(Frozen.of(plan_lines(@run))) }

pub fn App.play_or_pause(edit self) { @playback = playback.toggled(@playback, @run.last_tick()) }

pub fn App.step_playback(edit self, by_ticks: Int) {
  @playback = playback.stepped(@playback, by_ticks, @run.last_tick())
}

pub fn App.advance_playback(edit self) { @playback = @playback?.advanced(@run.last_tick()) }

pub fn App.note_key(edit self, key: Key, mods: Mods) { @edits.note_key(key, mods) }

// This forgets whatever was about the run before.
fn App.replace_run(edit self, take run: Run) {
  @run = Frozen.of(run)
  @revision += 1
  @visited = none
  @remembered_leg = none
  @playback = none
}

fn App.commit(edit self, take design: Design) {
  if design != @run.design { @commit_run(Run.of(design)) }
}

// Every edit goes through here, so that it can be undone. An edit may renumber the pegs, so the pen
// stays with its spot.
fn App.commit_run(edit self, take run: Run) {
  @edits.add(run.design, @pen)
  if @pen is some(pen) { @pen = run.design.peg_at(@run.design.pegs[pen].at) }
  @replace_run(run)
}

fn App.amend_last_edit(edit self, take design: Design) {
  @edits.amend(design)
  @replace_run(Run.of(design))
}

pub fn App.undo(edit self) {
  earlier = @edits.undo(@pen) else fail Hint { message: "There's nothing to undo." }
  @restore(earlier)
}

pub fn App.redo(edit self) {
  later = @edits.redo(@pen) else fail Hint { message: "There's nothing to redo." }
  @restore(later)
}

fn App.restore(edit self, step: Step) {
  @replace_run(Run.of(step.design.value))
  @pen = step.pen
}

fn App.peg_at_cursor(self) -> Size? { @run.design.peg_at(try @cursor.spot()) }

fn App.spot_for_peg(self) -> Spot {
  @cursor.spot() else fail Hint { message: "That's beyond the wall, where a peg can't go." }
}

// Draws a leg from the pen to the cursor. On a peg, this puts the pen down or lifts it instead.
pub fn App.place_peg(edit self) {
  if @peg_at_cursor() is some(peg) {
    @pen = if @pen == peg { none } else { peg }
    return
  }

  if @pen is none and not @run.design.pegs.is_empty() {
    fail Hint { message: "First press Space on the peg that you want to draw from." }
  }

  @commit(@run.design.with_peg(Peg { at: @spot_for_peg(), from: @pen, color: @brush }))
  @pen = @run.design.pegs.size - 1
}

// Stands the tiles up again if they're down, and otherwise lifts the pen.
pub fn App.cancel(edit self) {
  if @playback is not none { @playback = none } else { @pen = none }
}

// Returns the leg under the cursor. At a peg, that's the leg that leads to it.
fn App.leg_at_cursor(self) -> Size? {
  @peg_at_cursor() else @run.layout.origins[try @tile_at_cursor()].leg
}

// A peg that stands among a field's tiles counts as part of its own line.
fn App.part_at_cursor(self) -> Part? {
  if @peg_at_cursor() is not none { return :line }
  @run.layout.origins[try @tile_at_cursor()].part
}

fn App.is_on_field(self) -> Bool { @part_at_cursor() is some(:spreader | :pixel(_)) }

// Returns the peg under the cursor. In the middle of a leg this adds one, and in a field it goes to
// the field's.
fn App.peg_here(edit self) -> Size {
  if @peg_at_cursor() is some(peg) { return peg }
  leg = @leg_at_cursor() else fail Hint { message: "Put the cursor on a line first." }
  if @is_on_field() {
    @go_to(@run.design.pegs[leg].at.square())
    return leg
  }

  // The starter's own tile is at the start of the first real leg.
  split = max(leg, 1)
  if split >= @run.design.pegs.size { fail Hint { message: "Draw a line from the starter first." } }
  @commit(tuning.with_peg_in_time(@run, split, @spot_for_peg()))
  split
}

pub fn App.start_fork(edit self) { @pen = @peg_here() }

pub fn App.pick_up(edit self) { @carry = Carry { peg: @peg_here() } }

pub fn App.put_down(edit self) { @carry = none }

pub fn App.is_carrying(self) -> Bool { @carry is not none }

// While the cursor passes over another peg, or is beyond the wall, this one waits where it was.
fn App.drag(edit self, carry: Carry) {
  if @peg_at_cursor() is not none { return }
  spot = @cursor.spot() else return
  moved = @run.design.with_change(carry.peg, peg => peg.at = spot)
  pen = @pen
  if carry.has_moved { @amend_last_edit(moved) } else { @commit(moved) }
  @pen = pen
  @carry = Carry { ..carry, has_moved: true }
}

// Removes the field or the peg under the cursor. If the pen is on the peg, it steps back to the one
// before.
pub fn App.remove(edit self) {
  if @is_on_field() { return @set_picture(@field_at_cursor().0, none) }
  peg = @peg_at_cursor() else fail Hint { message: "Put the cursor on a peg first." }
  pen = if @pen == peg { @run.design.pegs[peg].from } else { none }
  @commit(@run.design.without_peg(peg))
  if pen is not none { @pen = pen }
}

pub fn App.remove_branch(edit self) {
  leg = @leg_at_cursor() else fail Hint { message: "Put the cursor on a line first." }
  @commit(@run.design.without_branch(leg))
}

// Takes up a color, and paints what's under the cursor with it.
pub fn App.paint(edit self, color: Color) {
  @brush = color
  leg = @leg_at_cursor() else return
  part = @part_at_cursor()
  @commit(@run.design.with_change(leg, peg => {
    if part is some(:pixel(index)) and edit peg.picture is some(shown) {
      shown.pixels[index] = color
    } else {
      peg.color = color
    }
  }))
}

// Returns the field that the cursor is on or in the last leg of, and its peg.
fn App.field_at_cursor(self) -> (Size, Picture) {
  if @leg_at_cursor() is some(leg) and @run.design.pegs[leg].picture is some(shown) {
    return (leg, shown)
  }

  fail Hint { message: "Put the cursor on a picture field first." }
}

// Nothing can be drawn on from a field, so this lifts the pen.
fn App.set_picture(edit self, leg: Size, shown: Picture?) {
  @commit(@run.design.with_change(leg, peg => peg.picture = shown))
  @pen = none
}

// Ends the branch with a field, or changes its field to the next sample.
pub fn App.add_field(edit self) {
  leg = @leg_at_cursor() else fail Hint { message: "Put the cursor on the end of a branch first." }
  @set_picture(leg, @run.design.pegs[leg].picture?.next_sample() else picture.samples[0])
}

// The field moves as it grows, so the cursor goes to its peg, where the next key will find it.
pub fn App.resize_field(edit self, wider: Int, taller: Int) {
  (leg, shown) = @field_at_cursor()
  (some(columns), some(rows)) = (Side.of(shown.columns + wider), Side.of(shown.rows + taller))
    else fail Hint { message: "Each side of a picture has from 3 to 99 tiles." }

  @set_picture(leg, shown.resized(columns, rows))
  @go_to(@run.design.pegs[leg].at.square())
  @notice = "The picture is {columns} by {rows}."
}

fn App.chosen_leg(self) -> Size? {
  if (@remembered_leg else @leg_at_cursor()) is some(leg) and leg > 0 { leg } else { none }
}

pub fn App.toggle_lock(edit self) {
  leg = @chosen_leg() else fail Hint { message: "Put the cursor on a leg first." }
  locked = not @run.design.is_locked(leg)
  @commit(@run.design.with_change(leg, peg => peg.locked = locked))
  @remembered_leg = leg
  @notice = if locked { "This leg is now locked." } else { "This leg can be tuned again." }
}

pub fn App.toggle_side_show(edit self) {
  chosen = @chosen_leg()
  end = @run.ends.first_where(each => chosen == each.peg)
    else fail Hint { message: "Put the cursor on the last leg of a branch." }
  (leg, side_show) = (end.peg, not end.is_side_show)
  @commit(@run.design.with_change(leg, peg => peg.side_show = side_show))
  @remembered_leg = leg
  @notice = if side_show {
    "This branch is now a side show."
  } else {
    "This branch is a finale again."
  }
}

fn App.leg_for_detour(self) -> Size {
  @chosen_leg() else fail Hint { message: "Put the cursor on the leg that should have the detour." }
}

fn App.leg_to_tune(self) -> Size {
  claim if succeeds { not @run.design.is_locked(result) }

  leg = @leg_for_detour()
  tuning.check_unlocked(@run.design, leg)
  leg
}

fn App.commit_detour(edit self, leg: Size, take design: Design) {
  ticks = design.pegs[leg].detour.abs()
  @commit(design)
  @remembered_leg = leg
  tiles = ticks.with_noun("tile", "tiles")
  @notice = if ticks == 0 {
    "This leg has no detour."
  } else if @run.has_fall_out_of_turn() {
    "This detour adds {tiles}. Some fall out of turn, so check the finales."
  } else if not @run.diagnosis.breaks.is_empty() {
    "This detour adds {tiles}, but the run has a break. Press n to find it."
  } else {
    "This detour adds {ticks.with_noun("tick", "ticks")}."
  }
}

pub fn App.lengthen_detour(edit self, by_ticks: Int) {
  leg = @leg_to_tune()
  ticks = max(@run.design.pegs[leg].detour.abs() + by_ticks, 0)
  @commit_detour(leg, tuning.with_detour(@run.design, leg, ticks))
}

pub fn App.flip_detour(edit self) {
  leg = @leg_to_tune()
  @commit_detour(leg, @run.design.with_change(leg, peg => peg.detour = -peg.detour))
}

pub fn App.match_finales(edit self) {
  leg = @leg_for_detour()
  @commit_detour(leg, tuning.with_matching_detour(@run, leg))
}

pub fn App.tune_all(edit self) {
  claim if fails { identical(self, old self) }
  claim if succeeds { autotune.is_tuning_of((old self).run.design, @run.value) }

  tuned = autotune.tune(@run)
  if tuned.design == @run.design { fail Hint { message: "Already tuned." } }
  @commit_run(tuned)
  @notice = "Tuned {@run.finales.size} finales to tick {@run.last_tick()}."
}
