import ./bones { Bone }
import ./examples { bone_bed, jumble, named, numbered, piece, with_genera }
import ./fragment { Fragment }
import ./model { fewest_by_trying_everything }

fn with_side(finds: [Find], id: Int, side: Side) -> List<Find> {
  finds.map(it => if it.id == id {
    Find { ..it, fragment: Fragment { ..it.fragment, side } }
  } else {
    it
  })
}

fn listed_by_the_model(finds: [Find]) -> List<Find> {
  fewest = fewest_by_trying_everything(finds)
  finds.filter(find => {
    find.fragment.side == :unknown and [Side.left, :right].any(side => {
      fewest_by_trying_everything(with_side(finds, find.id, side)) > fewest
    })
  })
}

fn listed_ids(finds: [Find]) -> List<Int> { second_looks(Census.of(finds)).map(it => it.id) }

test "just those whose side could raise the fewest are listed, in 1,000 crowded quarries" {
  set_time_limit(120s)
  bones: List<Bone> = each([:pubis], [:pubis, :femur, :sacrum])
  var listed = 0
  for seed in 0..1000 {
    finds = jumble(seed, 4 + seed % 9, bones)
    expected = listed_by_the_model(finds)
    expect second_looks(Census.of(finds)) == expected
    listed += expected.size
  }

  // Otherwise two empty lists might be all that was compared.
  expect listed >= 150
}

test "in a bone bed of 200, just those whose side would raise the count are listed" {
  set_time_limit(120s)
  var listed = 0
  for seed in 0..10 {
    finds = bone_bed(seed, 9, 200)
    census = Census.of(finds)
    expected = finds.filter(find => {
      find.fragment.side == :unknown
        and [Side.left, :right].any(
          side => Census.of(with_side(finds, find.id, side)).count > census.count
        )
    })

    expect second_looks(census) == expected
    listed += expected.size
  }

  expect listed >= 10
}

test "a side that raises the count only by an argument of cases is listed" {
  finds = numbered([
    piece(:pubis, :right, 2, 2, low: 12, high: 12),
    piece(:pubis, :unknown, 0, 2, low: 2, high: 24),
    piece(:pubis, :left, 1, 1, low: 13, high: 13),
    piece(:pubis, :left, 2, 3, low: 11, high: 12),
  ])

  expect Census.of(finds).count == 2 and Census.of(with_side(finds, 1, :left)).count == 3
  expect listed_ids(finds) == [1]
}

test "a side that fits only after a search afresh isn't listed" {
  finds = jumble(each(2430, 6104, 7536), 13, [:pubis])
  expect second_looks(Census.of(finds)) == listed_by_the_model(finds)
}

test "two of unknown side that can change places aren't listed" {
  expect listed_ids(numbered(List.filled(2, piece(:ulna, :unknown, 0, 4)))).is_empty()
  expect listed_ids([]).is_empty()
}

test "a search that gave up still lists a side that would raise its count" {
  finds = numbered([
    piece(:femur, :left, 0, 0),
    piece(:femur, :unknown, 0, 1),
    piece(:femur, :unknown, 1, 2),
    piece(:femur, :left, 2, 2),
    piece(:ulna, :unknown, 0, 0),
  ])

  census = Census.of(finds, budget: 0)
  expect not census.is_exact() and second_looks(census).map(it => it.id) == [1, 2]
}

test "a head of unknown side is listed only if it can't join another genus's animal" {
  genus = each("Allosaurus", "")
  finds = named([
    ("Allosaurus", piece(:femur, :left, 0, 0)),
    ("Ceratosaurus", piece(:tibia, :left, 0, 4)),
    (genus, piece(:femur, :unknown, 0, 0)),
  ])

  expect Census.of(finds).count == 2
  expect listed_ids(finds) == if genus == "" { [] } else { [2] }
}

test "with genera too, just those whose side could raise the fewest are listed" {
  set_time_limit(120s)
  bones: List<Bone> = each([:pubis], [:pubis, :femur, :sacrum])
  var listed = 0
  for seed in 0..1000 {
    finds = with_genera(jumble(seed, 4 + seed % 9, bones), seed, 2 + seed % 2)
    expected = listed_by_the_model(finds)
    expect second_looks(Census.of(finds)) == expected
    listed += expected.size
  }

  expect listed >= 100
}

test "in a mixed bone bed of 200, just those whose side would raise the count are listed" {
  set_time_limit(120s)
  var listed = 0
  for seed in 0..10 {
    finds = bone_bed(seed, 12, 200, genera: 5, undetermined_percent: seed * 9)
    census = Census.of(finds)
    expected = finds.filter(find => {
      find.fragment.side == :unknown
        and [Side.left, :right].any(
          side => Census.of(with_side(finds, find.id, side)).count > census.count
        )
    })

    expect second_looks(census) == expected
    listed += expected.size
  }

  expect listed >= 10
}
