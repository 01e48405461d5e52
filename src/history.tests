import ./drawings { tangled }
import ./helpers { sketch }

fn frozen(designs: [Design]) -> List<Frozen<Design>> { designs.map(design => Frozen.of(design)) }

test "each timeline of a history is found by its design, and by no other" (seed: u64) {
  (drawn, empty, short) = (tangled(seed), Design.empty(), sketch([(2, 0, 0)]))
  before = Timeline { present: Frozen.of(drawn), past: frozen([empty, sketch([])]) }
  after = Timeline { present: Frozen.of(empty), past: frozen([drawn]), future: frozen([short]) }
  encoded = encode([after, before])
  expect timeline_at(before.present, encoded) == before
    and timeline_at(after.present, encoded) == after
  expect timeline_at(Frozen.of(short), encoded) is none
}

test "a history with any bit wrong, or cut short anywhere, has no timeline" {
  design = Frozen.of(sketch([(20, 0, 0)]))
  encoded = encode([Timeline { present: design, past: frozen([sketch([(9, 0, 0)])]) }])
  for at in 0..encoded.size {
    expect timeline_at(design, encoded[..at]) is none
    for bit in 0..8 {
      var damaged = copy encoded
      damaged[at] ^= u8(1 << bit)
      expect timeline_at(design, damaged) is none
    }
  }
}
