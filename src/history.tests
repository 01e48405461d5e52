import codec
import ./drawings { tangled }
import ./helpers { sketch }

fn steps(designs: [Design], role: Role) -> List<Step> {
  designs.map(design => Step { design: Frozen.of(design), role })
}

test "each timeline of a history is found by its design, and by no other" (
  seed: u64,
  roles: [Role; 3],
) {
  (drawn, empty, short) = (tangled(seed), Design.empty(), sketch([(2, 0, 0)]))
  before = Timeline { present: Frozen.of(drawn), past: steps([empty, sketch([])], roles[0]) }
  after = Timeline {
    present: Frozen.of(empty),
    past: steps([drawn], roles[1]),
    future: steps([short], roles[2]),
  }

  encoded = encode([after, before])
  expect timeline_at(before.present, encoded) == before
    and timeline_at(after.present, encoded) == after
  expect timeline_at(Frozen.of(short), encoded) is none
}

test "a history with any bit wrong, or cut short anywhere, has no timeline" {
  design = Frozen.of(sketch([(20, 0, 0)]))
  encoded = encode([Timeline { present: design, past: steps([sketch([(9, 0, 0)])], :repeat) }])
  for at in 0..encoded.size {
    expect timeline_at(design, encoded[..at]) is none
    for bit in 0..8 {
      var damaged = copy encoded
      damaged[at] ^= u8(1 << bit)
      expect timeline_at(design, damaged) is none
    }
  }
}

// The program wrote this before there were locks. A line was drawn, and + + u were pressed.
const old_history =
  "81534ea1036c02c06367fca205b815ad42265f61b9a6e2e0828badf8b20000c064d900e000828bad"
    + "f8b20a00c064d901e061a205b815ad42265f61b9a6e2e0828badf8b20000c064d900e000828badf8"
    + "b20a00c064d902e06360a105b815ad42265f61b9a6e2e0828badf8b20000c064d900e0a205b815ad"
    + "42265f61b9a6e2e0828badf8b20000c064d900e000828badf8b20a00c064d900e0cc8e0c53"

test "a history from before there were locks or streaks can be read, with nothing locked" {
  lines = [0, 1, 2].map(ticks => sketch([(10, 0, 0)]).with_change(1, peg => peg.detour = ticks))
  present = Frozen.of(lines[1])
  expect timeline_at(present, codec.from_hex(old_history) else panic("it's in hex")) == Timeline {
    present,
    past: steps([Design.empty(), sketch([]), lines[0]], :opens_streak),
    future: steps([lines[2]], :landmark),
  }
}
