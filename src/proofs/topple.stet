// What holds while `topple` works through a wave, which is all the falls at one tick.
part of topple

// The wave at tick `now` has the positions from `start` up to `end`, and the next is after it.
spec fn is_mid_wave(
  setup: Setup,
  run: Toppling,
  start: Int,
  end: Int,
  now: Int,
  edge_blows: [(Size, Size)],
) -> Bool {
  start <= end <= run.falls.size
    and (every position, fall in run.falls {
      if position < start {
        fall.tick < now
      } else if position < end {
        fall.tick == now
      } else {
        fall.tick == now + 1
      }
    })
    and (every fall in run.falls { setup.stands(fall.tile) })
    and (every position in 0..run.falls.size { has_cause(setup, run.falls, position) })
    and pins_have_causes(setup, run, start)
    and every hit in edge_blows {
      start <= hit.1 < end and is_pinned_by(setup, run.falls, hit.1, hit.0)
    }
}
