import ./floor { Spot }
import ./helpers { sketch }
import ./run { Run }

test "the room on each side of a leg is about as much as really fits" {
  // The line comes back `apart` squares to the right of its first leg.
  apart = each(6, 12, 40)
  design = sketch([(60, 0, 0), (70, 0, 1), (70, apart, 2), (-10, apart, 3)])
  [right, left] = longest_detours(
    Run.of(design).tiles(),
    Spot { x: 0, y: 0 }.center(),
    Spot { x: 60, y: 0 }.center(),
  )
  expect left == 999
  expect Run.of(design.with_change(1, peg => peg.detour = right)).is_sound()
  expect not Run.of(design.with_change(1, peg => peg.detour = right + 3)).is_sound()
}

test "a short leg has room for little or nothing, even on an empty floor" {
  (width, ticks) = each((1, 0), (4, 2), (6, 999))
  expect longest_detours([], Vector { x: 0, y: 0 }, Vector { x: 0, y: width * square })
    == [ticks, ticks]
}
