import ./bones { Bone }
import ./examples {
  Sketch, bone_bed, drawn, jumble, named, nth_genus, numbered, piece, tangle, with_genera,
}
import ./fragment { Fragment, Side, Span }
import ./model { fewest_by_trying_everything }

fn count_of(fragments: [Fragment]) -> Int { Census.of(numbered(fragments)).count }

fn expect_the_fewest(finds: [Find]) {
  census = Census.of(finds)
  expect census.count == fewest_by_trying_everything(finds)
  expect census.count == fewest_by_trying_everything(census.specimens)
  expect census.is_exact()
}

test "the count is the true fewest, and its specimens need as many" (sketches: List<Sketch>) {
  expect_the_fewest(drawn(sketches[..min(sketches.size, 8)]))
}

test "the count is the true fewest in 500 tangles, some of which need cases" {
  set_time_limit(120s)
  var argued = 0
  for seed in 0..500 {
    finds = tangle(seed, 9)
    expect_the_fewest(finds)
    if Census.of(finds).argument is :by_cases(_, _, _) { argued += 1 }
  }

  expect argued >= 5
}

// As portions from 1 to 5, and half meters.
fn sacrum_pieces(rows: [(Int, Int, Int, Int)]) -> List<Find> {
  numbered(rows.map(((first, last, low, high)) => {
    piece(:sacrum, :midline, first - 1, last - 1, low: low, high: high)
  }))
}

test "the budget isn't spent on sizes that no other fragment could have" {
  finds = sacrum_pieces([
    (1, 1, 8, 9), (4, 5, 8, 11), (5, 5, 7, 8), (4, 5, 8, 11), (1, 1, 6, 6), (2, 4, 7, 11),
    (4, 5, 6, 9), (1, 5, 2, 24), (1, 2, 6, 10), (2, 3, 8, 8), (1, 2, 6, 7), (3, 4, 2, 24),
    (1, 3, 6, 9),
  ])

  expect Census.of(finds).count == 7
  expect_the_fewest(finds)
}

test "eight pieces of sacrum that take a long search are counted" {
  expect_the_fewest(sacrum_pieces([
    (2, 4, 7, 8), (5, 5, 7, 8), (4, 4, 6, 7), (4, 5, 2, 24), (4, 5, 7, 11), (4, 5, 8, 10),
    (5, 5, 10, 10), (4, 5, 7, 10),
  ]))
}

// Returns false if the search gave up.
fn expect_bounds_on_the_fewest(finds: [Find]) -> Bool {
  (census, fewest) = (Census.of(finds), fewest_by_trying_everything(finds))
  expect census.count <= fewest_by_trying_everything(census.specimens) <= fewest
  expect fewest <= census.herd.animals.size <= census.count + 1
  census.is_exact()
}

test "in crowded quarries of up to 16, the search seldom gives up, and is then only one out" {
  set_time_limit(120s)
  bones: List<Bone> = each([:sacrum], [:pubis], [:sacrum, :pubis])
  var given_up = 0
  for seed in 0..1000 {
    if not expect_bounds_on_the_fewest(jumble(seed, 7 + seed % 10, bones)) { given_up += 1 }
  }

  expect given_up <= 1
}

test "a bone bed of any size is never counted as more animals than were buried in it" {
  set_time_limit(120s)
  (buried, size) = each((1, 40), (3, 100), (9, 200), (12, 500), (40, 2000))
  for seed in 0..4000 / size {
    finds = bone_bed(seed, buried, size)
    expect finds.size == size
    expect buried / 2 <= Census.of(finds).count <= buried
  }
}

test "no finds are no animals, and any find is one" (sketch: Sketch) {
  expect count_of([]) == 0
  expect count_of([sketch.fragment()]) == 1
}

test "breaking a fragment in two never raises the count" (seed: u8) {
  var finds = tangle(seed, 8)
  whole = piece(:femur, :unknown, 0, 4, low: 10, high: 13)
  others = finds.map(find => find.fragment)
  top = Fragment { ..whole, portions: Span { first: 0, last: 1 } }
  bottom = Fragment { ..whole, portions: Span { first: 2, last: 4 } }
  expect count_of(others + [top, bottom]) <= count_of(others + [whole])
}

test "an unknown side gives the lower of the counts for left and right" (seed: u8) {
  others = tangle(seed, 8).map(find => find.fragment)
  counts = [Side.unknown, :left, :right].map(side => {
    count_of(others + [piece(:femur, side, 1, 2, low: 11, high: 13)])
  })

  expect counts[0] == min(counts[1], counts[2])
}

const chain = numbered([
  piece(:femur, :left, 0, 0),
  piece(:femur, :unknown, 0, 1),
  piece(:femur, :unknown, 1, 2),
  piece(:femur, :left, 2, 2),
])

test "a chain of overlaps proves two animals, though no portion is there three times" {
  census = Census.of(chain)
  expect census.count == 2 and census.specimens == chain
  expect census.argument is :by_cases(_, _, _)
}

test "a search that runs out of budget counts too few, and says so" {
  census = Census.of(chain, budget: 0)
  expect census.count == 1 and census.herd.animals.size == 2 and not census.is_exact()
}

test "seven pieces of femur, none with a side, aren't too many to count" {
  heads = List.filled(3, piece(:femur, :unknown, 0, 0, low: 10, high: 10))
  tops = List.filled(3, piece(:femur, :unknown, 0, 1, low: 10, high: 11))
  expect count_of(heads + [piece(:femur, :unknown, 1, 1, low: 11, high: 11)] + tops) == 4
}

// Tries `chosen` with every choice of these kinds added, up to eight in all.
fn expect_the_fewest_with_any(kinds: [Fragment], chosen: [Fragment]) {
  expect_the_fewest(numbered(chosen))
  if chosen.size == 8 { return }
  for i, kind in kinds { expect_the_fewest_with_any(kinds[i..], chosen + [kind]) }
}

test "every quarry of up to eight sideless pieces, in two portions and two sizes, is exact" {
  set_time_limit(120s)
  var kinds = List<Fragment>()
  for (first, last) in [(0, 0), (1, 1), (0, 1)] {
    for (low, high) in [(10, 10), (11, 11), (10, 11)] {
      kinds.push(piece(:femur, :unknown, first, last, low: low, high: high))
    }
  }

  expect_the_fewest_with_any(kinds, [])
}

const head = piece(:femur, :left, 0, 0)

fn figures_of(census: Census) -> List<Text> {
  census.figures.map(figure => "{figure.genus} {figure.census.count}")
}

test "two ends of a femur are two animals only if their genera differ" {
  (genus, count) = each(("", 1), ("Allosaurus", 1), ("Ceratosaurus", 2))
  finds = named([("Allosaurus", head), (genus, piece(:femur, :left, 4, 4))])
  expect Census.of(finds).count == count
  expect_the_fewest(finds)
}

test "the genera are listed with the most first, and then alphabetically" {
  census =
    Census.of(named(["Yi", "Torvosaurus", "Ceratosaurus", "Torvosaurus", ""].map(it => (it, head))))
  expect figures_of(census) == ["Torvosaurus 2", "Ceratosaurus 1", "Yi 1"]
  expect census.count == 5 and census.rest() == 1
  expect Census.of(numbered([head])).figures.is_empty()
}

test "the count has each figure in it, even if the search gives up, and no more if all are named" {
  set_time_limit(120s)
  budget: Int? = each(0, none)
  for seed in 0..300 {
    finds = with_genera(jumble(seed, 14, [:pubis]), seed, 2, undetermined_percent: seed % 2 * 20)
    census = Census.of(finds, budget: budget)
    expect census.rest() >= 0
    if finds.all(find => find.genus is not none) { expect census.rest() == 0 }
    for figure in census.figures {
      (own, fewest) =
        (figure.census, fewest_by_trying_everything(finds.filter(it => it.genus == figure.genus)))
      expect own.count
        <= fewest_by_trying_everything(own.specimens)
        <= fewest
        <= own.herd.animals.size
      expect own.specimens.all(it => it.genus == figure.genus)
    }
  }
}

test "a mixed bone bed is never counted as more than were buried, or fewer than its genera need" {
  set_time_limit(120s)
  (buried, size, genera) = each((3, 40, 2), (12, 200, 5), (12, 500, 5), (40, 2000, 20))
  for seed in 0..2000 / size {
    census = Census.of(bone_bed(seed, buried, size, genera: genera))
    expect census.figures.size == genera and census.rest() >= 0
    expect buried / 2 <= census.count <= buried
  }
}

test "an undetermined fragment that repeats one genus, and is too large for another, is a third" {
  (low, count) = each((14, 3), (8, 2))
  finds = named([
    ("Allosaurus", piece(:femur, :left, 0, 0, low: 8)),
    ("Ceratosaurus", piece(:tibia, :left, 0, 4, low: 6, high: 8)),
    ("", piece(:femur, :left, 0, 0, low: low)),
  ])

  census = Census.of(finds)
  expect census.count == count and census.rest() == count - 2 and not census.exhibit.has_cases()
  expect_the_fewest(finds)
}

test "eleven whole femurs fit none of five genera that each have one piece" {
  pieces = List.filled_by(5, at => Find {
    id: 11 + at,
    fragment: piece(:femur, :left, at, at),
    genus: nth_genus(at),
  })

  census = Census.of(numbered(List.filled(11, piece(:femur, :left, 0, 4))) + pieces)
  expect census.count == 16 and census.is_exact()
}

test "with genera, the count is the true fewest" (sketches: List<Sketch>, seed: u8) {
  expect_the_fewest(with_genera(drawn(sketches[..min(sketches.size, 8)]), seed, 3))
}

test "crowded quarries of up to 16 are counted as reliably when they have genera" {
  set_time_limit(120s)
  bones: List<Bone> = each([:sacrum], [:pubis], [:sacrum, :pubis])
  var given_up = 0
  for seed in 0..1000 {
    finds =
      with_genera(jumble(seed, 7 + seed % 10, bones), seed, 1 + seed % 7, undetermined_percent: 55)
    if not expect_bounds_on_the_fewest(finds) { given_up += 1 }
  }

  expect given_up <= 1
}

test "an undetermined fragment gives the lowest of the counts for each genus" (seed: u8) {
  others = with_genera(tangle(seed, 8), seed, 3)
  open = Find { id: 8, fragment: piece(:femur, :left, 1, 2, low: 11, high: 13) }
  counts = [0, 1, 2, 3].map(n => Census.of(others + [Find { ..open, genus: nth_genus(n) }]).count)
  expect Census.of(others + [open]).count == counts.min()
}

test "sideless pieces are counted two to an animal, whatever mix of genera and overlaps parts them" {
  ends = [0, 0, 0, 4, 4, 4]
  pieces = List.filled_by(6, at => {
    Find {
      id: 9 + at,
      fragment: piece(:femur, :unknown, ends[at], ends[at]),
      genus: nth_genus(at / 3),
    }
  })

  census = Census.of(numbered(List.filled(9, piece(:femur, :unknown, 0, 4))) + pieces)
  expect census.count == 8 and census.is_exact()
}

test "quarries of up to 16 sideless pieces of one bone are counted as reliably" {
  set_time_limit(120s)
  var given_up = 0
  for seed in 0..1000 {
    sideless = jumble(seed, 7 + seed % 10, [:femur]).map(find => {
      piece(:femur, :unknown, find.fragment.portions.first, find.fragment.portions.last)
    })

    finds = with_genera(numbered(sideless), seed, 2 + seed % 4, undetermined_percent: 55)
    if not Census.of(finds).is_exact() { given_up += 1 }
  }

  expect given_up <= 1
}

test "what the genera are called changes no count, even if the search gives up" {
  set_time_limit(120s)
  budget = each(0, 2)
  for seed in 0..300 {
    finds = with_genera(jumble(seed, 16, [:pubis]), seed, 3, undetermined_percent: 60)
    renamed =
      finds.map(it => if it.genus == nth_genus(0) { Find { ..it, genus: "Yi" } } else { it })
    expect Census.of(renamed, budget: budget).count == Census.of(finds, budget: budget).count
  }
}
