import ./helpers { sketch, with_locks, with_side_shows }
import ./picture

test "a design reads back as it was saved" {
  design = sketch([(8, 0, 0), (14, -5, 1), (14, 5, 1)])
    .with_change(2, peg => peg.detour = -4)
    .with_change(3, peg => (peg.color, peg.picture) = (:blue, picture.samples[2]))
  expect decode(encode(design)) == design
}

test "a lock is saved on its leg's peg" {
  design = with_locks(sketch([(8, 0, 0)]), [1])
  expect encode(design).contains(`"from":0,"color":"white","detour":0,"locked":true,`)
  expect decode(encode(design)) == design
}

test "a side show is saved on its last peg" {
  design = with_side_shows(sketch([(8, 0, 0)]), [1])
  expect encode(design).ends_with(`"side_show":true}]}` + "\n")
  expect decode(encode(design)) == design
}

test "a file from the first version can be read" {
  saved = `{"pegs":[{"at":{"x":0,"y":0}},{"at":{"x":9,"y":2},"from":0,"color":"red","detour":-3}]}`
  expect decode(saved)
    == sketch([(9, 2, 0)]).with_change(1, peg => (peg.color, peg.detour) = (:red, -3))
}

test "a file that breaks a design's rules is refused" {
  second = each(
    `"at":{"x":501,"y":0},"from":0`,
    `"at":{"x":0,"y":0},"from":0`,
    `"at":{"x":1,"y":0},"from":1`,
    `"at":{"x":1,"y":0}`,
    `"at":{"x":1,"y":0},"from":0,"detour":1000`,
    `"at":{"x":1,"y":0},"from":0,"bridge":true`,
    `"at":{"x":1,"y":0},"from":0,"side_show":true},{"at":{"x":2,"y":0},"from":1`,
    `"at":{"x":1,"y":0},"from":0,"picture":{"columns":3,"rows":3,"pixels":["red"]}`,
  )

  expect decode(Text(`{"pegs":[{"at":{"x":0,"y":0}},{`) + second + "}]}") fails Unreadable { .. }
}
