import ./examples { piece }

const top = piece(:femur, :left, 0, 1)

test "the two ends of a femur could be one bone, even if a side is unknown" {
  expect could_be_one_bone(top, piece(:femur, :left, 2, 4))
  expect could_be_one_bone(top, piece(:femur, :unknown, 4, 4))
}

test "sizes that only touch could still be one bone" {
  expect could_be_one_bone(top, piece(:femur, :left, 2, 4, low: 18, high: 20))
}

test "a shared portion, or another side, bone or size, makes two bones" {
  expect not could_be_one_bone(top, piece(:femur, :left, 1, 4))
  expect not could_be_one_bone(top, piece(:femur, :right, 2, 4))
  expect not could_be_one_bone(top, piece(:tibia, :left, 2, 4))
  expect not could_be_one_bone(top, piece(:femur, :left, 2, 4, low: 19, high: 20))
}
