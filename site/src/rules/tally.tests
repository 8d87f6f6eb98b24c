import ./examples { numbered, piece }
import ./fragment { any_length }

fn femur_group(landmark: Landmark, lengths: Lengths = any_length) -> Group {
  Group { bone: :femur, landmark, lengths }
}

test "each left femur that has the head is an animal" {
  finds = numbered([
    piece(:femur, :left, 0, 1),
    piece(:femur, :left, 0, 4),
    piece(:femur, :left, 1, 4),
    piece(:femur, :right, 0, 1),
    piece(:femur, :unknown, 0, 1),
    piece(:tibia, :left, 0, 1),
  ])

  group = femur_group(:single(:left, 0))
  expect group.specimens(finds).map(find => find.id) == [0, 1]
  expect group.count(finds) == 2
}

test "fragments of unknown side count two to an animal" {
  finds = numbered(List.filled(3, piece(:femur, :unknown, 0, 1)))
  expect femur_group(:pair(0, 0)).count(finds) == 2
  expect femur_group(:single(:unknown, 0)).count(finds) == 0
  expect femur_group(:pair(0, 2)).count(finds) == 0
}

test "sizes add up, leaving out a fragment that could be either size" {
  finds = numbered([
    piece(:femur, :left, 0, 0, low: 4, high: 6),
    piece(:femur, :left, 0, 0, low: 6, high: 7),
    piece(:femur, :left, 0, 0, low: 7, high: 9),
  ])

  small = femur_group(:single(:left, 0), lengths: Lengths { low: 2, high: 6 })
  large = femur_group(:single(:left, 0), lengths: Lengths { low: 7, high: 24 })
  expect Tally { groups: [small, large] }.count(finds) == 2
}
