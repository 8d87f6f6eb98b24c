import ./examples { Sketch, drawn, jumble, named, numbered, piece, tangle, with_genera }
import ./fragment { Fragment, Side, any_length }
import ./model { fewest_by_trying_everything }

test "the rows are in the bench's order, and each has its finds in the catalog's" {
  rows = rows_by_bone(numbered([
    piece(:tibia, :right, 0, 4),
    piece(:sacrum, :midline, 0, 4),
    piece(:tibia, :unknown, 0, 0),
    piece(:maxilla, :left, 0, 4),
    piece(:tibia, :right, 1, 2),
  ]))

  expect rows.map(row => row.bone) == [Bone.maxilla, :sacrum, :tibia]
  expect rows[2].finds.map(find => find.id) == [0, 2, 4]
  expect rows[1].counts() == Counts { left: 0, right: 0, unknown: 0, all: 1 }
  expect rows[2].counts() == Counts { left: 0, right: 2, unknown: 1, all: 3 }
  expect total_of(rows) == Counts { left: 1, right: 2, unknown: 1, all: 5 }
}

expect rows_by_bone([]).is_empty()

test "each find is in the table once" (sketches: List<Sketch>) {
  finds = drawn(sketches)
  rows = rows_by_bone(finds)
  expect rows.flat_map(row => row.finds).sorted_by(find => find.id) == finds
  expect total_of(rows) == Counts.of(finds)
}

const head = piece(:femur, :left, 0, 0)
const condyles = piece(:femur, :left, 4, 4)

fn animals_of(fragments: [Fragment]) -> Int { rows_by_bone(numbered(fragments))[0].animals() }

// The sum that README.md gives for Animals, in its own words.
fn as_published(finds: [Find]) -> Int {
  if finds[0].fragment.bone == :sacrum { return finds.size }
  var left = finds.count(find => find.fragment.side == :left)
  var right = finds.count(find => find.fragment.side == :right)
  for _ in 0..finds.count(find => find.fragment.side == :unknown) {
    if left < right { left += 1 } else { right += 1 }
  }

  max(left, right)
}

test "each unknown side goes with whichever has fewer" {
  (left, right, unknown) = (each(0..4), each(0..4), each(1..6))
  finds = numbered(
    List.filled(left, head)
      + List.filled(right, piece(:femur, :right, 4, 4))
      + List.filled(unknown, piece(:femur, :unknown, 0, 4))
  )

  expect rows_by_bone(finds)[0].animals() == as_published(finds)
}

test "pieces that could be parts of one bone are one animal" {
  expect animals_of([head, condyles]) == 1
  expect animals_of(List.filled_by(5, at => piece(:sacrum, :midline, at, at))) == 1
  expect animals_of(List.filled_by(5, at => piece(:femur, :unknown, at, at))) == 1
  expect animals_of([head, condyles, piece(:femur, :right, 0, 4, low: 6, high: 8)]) == 1
  expect animals_of([head, condyles, condyles, head, condyles]) == 3
}

test "pieces that couldn't be are added up, though they share no portion" {
  small_head = piece(:femur, :left, 0, 0, low: 6, high: 8)
  expect animals_of([small_head, condyles]) == 2
  expect animals_of([piece(:femur, :left, 2, 2, low: 2, high: 24), small_head, condyles]) == 2
  expect animals_of([head, piece(:femur, :right, 4, 4), piece(:femur, :unknown, 0, 4)]) == 2
  expect rows_by_bone(named([("Yi", head), ("Mei", condyles)]))[0].animals() == 2
  expect rows_by_bone(named([("Yi", head), ("", condyles)]))[0].animals() == 1
}

test "size and genus never add to the sum" {
  small_right = piece(:femur, :right, 0, 0, low: 6, high: 8)
  expect rows_by_bone(named([("Yi", head), ("Mei", small_right)]))[0].animals() == 1
}

// Whether one animal could have both on one side, by the model.
fn fit_one_side(a: Find, b: Find) -> Bool {
  [Side.left, :right, :midline].any(side => {
    [a, b].all(find => find.fragment.side.allows(side))
      and fewest_by_trying_everything([a, b].map(find => Find {
        ..find,
        fragment: Fragment { ..find.fragment, side },
      })) == 1
  })
}

test "Animals adds up all but the finds that could be one bone with another, and is never too high" {
  (size, genera) = (each(1..9), each(1, 3))
  for seed in 0..40 {
    for row in rows_by_bone(with_genera(jumble(seed, size, [:femur, :sacrum]), seed, genera)) {
      expect 1 <= row.animals() <= fewest_by_trying_everything(row.finds)
      expect row.animals() == as_published(row.counted) and row.animals() <= as_published(row.finds)
      for find in row.finds {
        is_stood_for = row.counted.any(other => fit_one_side(find, other))
        expect row.counted.count(other => other == find) == Int(not is_stood_for)
        expect (row.counted_for(find) is not none) == is_stood_for
      }
    }
  }
}

test "a portion that's repeated always counts, whatever is left out" {
  (size, genera) = (each(6, 20, 80), each(1, 3))
  for seed in 0..20 {
    for row in rows_by_bone(with_genera(jumble(seed, size, [:femur, :sacrum]), seed, genera)) {
      for portion in 0..5 {
        sharing = row.finds.filter(find => find.fragment.portions.has(portion))
        expect sharing.is_empty() or row.animals() >= as_published(sharing)
      }
    }
  }
}
