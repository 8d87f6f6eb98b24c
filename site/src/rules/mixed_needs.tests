import ./examples { Sketch, drawn, jumble, named, piece, with_genera }
import ./model { fewest_by_trying_everything }

test "one size can be counted by its genera, and another by a repeated part" {
  young = piece(:ulna, :unknown, 0, 0, low: 6, high: 8)
  finds = named([
    ("Allosaurus", piece(:tibia, :left, 0, 4)),
    ("Ceratosaurus", piece(:humerus, :left, 0, 4)),
    ("Allosaurus", young),
    ("", young),
    ("", young),
  ])

  needs = MixedNeeds.of(finds)
  expect needs.count() == 4 and needs.argument(finds).count(finds) == 4
}

test "with no genus, it's the strongest tally" (sketches: List<Sketch>) {
  finds = drawn(sketches)
  (mixed, needs) = (MixedNeeds.of(finds), Needs.of(finds))
  expect mixed.count() == needs.count() and mixed.animals() == needs.animals()
  expect mixed.argument(finds) == :direct(needs.tally(finds))
}

test "its argument proves what it promised, and adding a find is the same as starting again" {
  set_time_limit(120s)
  for seed in 0..1000 {
    finds = with_genera(jumble(seed, 1 + seed % 10, [:pubis, :sacrum]), seed, 3)
    needs = MixedNeeds.of(finds)
    expect needs.animals().size <= needs.count() <= fewest_by_trying_everything(finds)
    expect needs.argument(finds).count(finds) >= needs.count()
    expect MixedNeeds.of(finds[1..]).count_with(finds[0], finds[1..]) == needs.count()
  }
}
