import random
import ./examples { Sketch, drawn, numbered, piece }
import ./fragment { Fragment, Side, Span, could_be_one_bone }

fn count_of(fragments: [Fragment]) -> Int { Census.of(numbered(fragments)).count }

// The model tries every way to share out the fragments, and uses none of the page's rules.
type Animal = List<(Fragment, Side)>

fn can_join(animal: Animal, new: Fragment, side: Side) -> Bool {
  animal.all(((old_one, old_side)) => {
    sizes_meet = old_one.lengths.low <= new.lengths.high and new.lengths.low <= old_one.lengths.high
    are_apart =
      old_one.portions.last < new.portions.first or new.portions.last < old_one.portions.first
    sizes_meet and (old_one.bone != new.bone or old_side != side or are_apart)
  })
}

fn can_share_out(fragments: [Fragment], edit animals: List<Animal>) -> Bool {
  next = fragments.first() else return true
  sides: List<Side> = if next.side == :unknown { [:left, :right] } else { [next.side] }
  for i in 0..animals.size {
    for side in sides {
      if not can_join(animals[i], next, side) { continue }
      animals[i].push((next, side))
      if can_share_out(fragments[1..], edit animals) { return true }
      _ = animals[i].pop()
    }

    if animals[i].is_empty() { break }
  }

  false
}

fn fewest_by_trying_everything(finds: [Find]) -> Int {
  fragments = finds.map(find => find.fragment)
  var count = 0
  loop {
    var animals = List.filled(count, Animal())
    if can_share_out(fragments, edit animals) { return count }
    count += 1
  }
}

fn expect_the_fewest(finds: [Find]) {
  census = Census.of(finds)
  expect census.count == fewest_by_trying_everything(finds)
  expect census.count == fewest_by_trying_everything(census.specimens)
  expect census.is_exact()
}

test "the count is the true fewest, and its specimens need as many" (sketches: List<Sketch>) {
  expect_the_fewest(drawn(sketches[..min(sketches.size, 8)]))
}

// Short pieces of one bone are the likeliest to need an argument by cases.
fn tangle(seed: Int, size: Int) -> List<Find> {
  var rng = random.new(u64(seed)), fragments = List<Fragment>()
  for _ in 0..size {
    (side, first, low) =
      ([Side.left, :right, :unknown][rng.below(3)], rng.below(4), 10 + rng.below(3))
    fragments.push(
      piece(:femur, side, first, first + rng.below(2), low: low, high: low + rng.below(4))
    )
  }

  numbered(fragments)
}

test "the count is the true fewest in 500 tangles, some of which need cases" {
  set_time_limit(120s)
  var argued = 0
  for seed in 0..500 {
    finds = tangle(seed, 9)
    expect_the_fewest(finds)
    if Census.of(finds).argument is :by_cases(_, _, _) { argued += 1 }
  }

  expect argued >= 5
}

test "no finds are no animals, and any find is one" (sketch: Sketch) {
  expect count_of([]) == 0
  expect count_of([sketch.fragment()]) == 1
}

test "breaking a fragment in two never raises the count" (seed: u8) {
  var finds = tangle(seed, 8)
  whole = piece(:femur, :unknown, 0, 4, low: 10, high: 13)
  others = finds.map(find => find.fragment)
  top = Fragment { ..whole, portions: Span { first: 0, last: 1 } }
  bottom = Fragment { ..whole, portions: Span { first: 2, last: 4 } }
  expect count_of(others + [top, bottom]) <= count_of(others + [whole])
}

test "an unknown side gives the lower of the counts for left and right" (seed: u8) {
  others = tangle(seed, 8).map(find => find.fragment)
  counts = [Side.unknown, :left, :right].map(side => {
    count_of(others + [piece(:femur, side, 1, 2, low: 11, high: 13)])
  })

  expect counts[0] == min(counts[1], counts[2])
}

const chain = numbered([
  piece(:femur, :left, 0, 0),
  piece(:femur, :unknown, 0, 1),
  piece(:femur, :unknown, 1, 2),
  piece(:femur, :left, 2, 2),
])

test "a chain of overlaps proves two animals, though no portion is there three times" {
  census = Census.of(chain)
  expect census.count == 2 and census.specimens == chain
  expect census.argument is :by_cases(_, _, _)
}

test "a search that runs out of budget counts too few, and says so" {
  census = Census.of(chain, budget: 0)
  expect census.count == 1 and census.herd.animals.size == 2 and not census.is_exact()
}
