// The words around the floor.
import ./app { App }
import ./diagnosis { snag_at }
import ./finale { latest_finish }
import ./run { Run }

pub fn summary(run: Run) -> Text {
  tiles = run.tile_count().with_noun("tile", "tiles")
  if run.diagnosis.breaks.is_empty() { return tiles }
  breaks = run.diagnosis.breaks.size.with_noun("break", "breaks")
  "{tiles}, {run.stranded_counts().sum()} left standing, {breaks}"
}

pub fn finales(run: Run) -> Text {
  claim result.starts_with("★") == (run.grand_ending() is not none)

  if run.finales.is_empty() { return "" }
  match run.conclusion() {
    :grand(tick) =>
      "★ A grand ending! All {run.finales.size} finales finish together at tick {tick}."
    :overrun(overrun) => overrun.message()
    :plain => {
      latest = latest_finish(run.finales)
      "Finales: " + run.finales.map(finale => "{finale.name} {finale.timing(latest)}").join(", ")
    }
  }
}

// Describes what's under the cursor, or else says what to do next.
pub fn at_cursor(app: App) -> Text {
  if app.run.design.pegs.is_empty() {
    return "Press Space to stand the starter, or e for an example."
  }

  if app.is_carrying() {
    return "The peg moves with the cursor. Press Space to put it down."
  }

  if app.playback is some(playback) and app.visited is none {
    fallen = app.run.fallen_by(playback.tick)
    return "Tick {playback.tick} of {app.run.last_tick()}: {fallen} down.  , . step  Esc stand them up"
  }

  describe(app.run, app.tile_at_cursor() else return advice(app))
}

// The width of the smallest screen that the program is meant for.
const columns = 80

fn describe(run: Run, tile: Size) -> Text {
  fate = describe_fate(run, tile)
  if not run.design.is_locked(run.layout.origins[tile].leg) { return fate }

  // Neither the lock nor the break's number may be cut off.
  full = "{fate} (locked)"
  if full.size > columns and run.diagnosis.blame[tile] is some(position) {
    return "Never falls. Press n for break {position + 1}. (locked)"
  }

  full
}

fn describe_fate(run: Run, tile: Size) -> Text {
  color = run.tiles()[tile].color.name
  blame = run.diagnosis.blame[tile]
  if blame is some(position) and run.diagnosis.breaks[position].tile == tile {
    return "Break {position + 1}: {run.explain(position)}."
  }

  if snag_at(run.layout.setup, tile) is some(snag) {
    stop = if blame is some(position) {
      ", though the run stops before it, at break {position + 1}"
    } else {
      ""
    }

    return "Careful: {snag.message}{stop}."
  }

  if blame is some(position) {
    return "Never falls. Break {position + 1}: {run.explain(position)}."
  }

  fall = run.toppling.fall_of(tile) else panic("a tile with no blame has fallen")
  "This {color} tile falls at tick {fall.tick}."
}

fn advice(app: App) -> Text {
  if app.pen is none {
    return "Press Space on a peg to draw from it. A second leg makes a fork."
  }

  "Press Space to draw to here, or Esc to lift the pen."
}
