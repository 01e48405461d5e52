import ./helpers { sketch }

test "a last leg that doubles back, and so has no tiles, can be tuned" {
  run = Run.of(sketch([(8, 0, 0), (34, -8, 1), (14, 5, 1), (24, 5, 3), (22, 5, 4)]))
  expect not run.layout.origins.any(origin => origin.leg == 5)
  expect ticks_to_match(run, 5) == ticks_to_match(run, 4)
}
