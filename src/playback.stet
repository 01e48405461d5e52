// Watching the run fall. This only chooses which tick to show, and the timings are already known.

// About the pace of real dominoes.
pub const tick_time = 50ms

pub data Playback { tick: Size, is_playing: Bool }

// Plays or pauses. At the end, or if there's no playback yet, this starts from the first tick.
pub fn toggled(current: Playback?, last_tick: Size) -> Playback {
  if current is some(playback) and playback.tick < last_tick {
    Playback { ..playback, is_playing: not playback.is_playing }
  } else {
    Playback { tick: 0, is_playing: true }
  }
}

// Pauses, one tick later or earlier. A step back from no playback shows how the run ends.
pub fn stepped(current: Playback?, by_ticks: Int, last_tick: Size) -> Playback {
  tick = if current is some(playback) {
    (playback.tick + by_ticks).clamp(0, last_tick)
  } else if by_ticks > 0 {
    0
  } else {
    last_tick
  }

  Playback { tick, is_playing: false }
}

pub fn Playback.advanced(self, last_tick: Size) -> Playback {
  tick = min(@tick + 1, last_tick)
  Playback { tick, is_playing: tick < last_tick }
}
