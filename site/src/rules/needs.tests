import ./examples { Sketch, drawn, numbered, piece }

test "no finds need no animals" {
  expect Needs.of([]).count() == 0
  expect Needs.of([]).tally([]).groups.is_empty()
}

test "each size is counted by its own commonest part" {
  finds = numbered([
    piece(:femur, :left, 0, 2, low: 16, high: 18),
    piece(:femur, :left, 2, 4, low: 15, high: 17),
    piece(:tibia, :right, 4, 4, low: 5, high: 7),
    piece(:tibia, :right, 3, 4, low: 6, high: 8),
    piece(:sacrum, :midline, 0, 4, low: 10, high: 12),
  ])

  needs = Needs.of(finds)
  expect needs.count() == 5
  expect needs.animals().map(it => it.length) == [7, 8, 12, 17, 18]
  expect needs.tally(finds).count(finds) == 5
}

test "the shortest and the longest animals are counted" {
  finds = numbered([
    piece(:ulna, :unknown, 0, 0, low: shortest, high: shortest),
    piece(:ulna, :unknown, 4, 4, low: longest, high: longest),
  ])

  expect Needs.of(finds).tally(finds).count(finds) == 2
}

test "the tally proves as many as the table promised" (sketches: List<Sketch>) {
  finds = drawn(sketches)
  needs = Needs.of(finds)
  expect needs.tally(finds).count(finds) == needs.count()
  expect needs.animals().size == needs.count()
}

test "adding a fragment to a table is the same as starting again" (
  sketches: List<Sketch>,
  extra: Sketch,
) {
  more = drawn(sketches + [extra])
  fragments = fragments_of(extra.fragment().bone, more)
  expect Needs.of(drawn(sketches)).with_bone(fragments).count() == Needs.of(more).count()
}
