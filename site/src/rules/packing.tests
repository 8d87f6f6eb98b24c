import ./examples { Sketch, drawn, numbered, with_genera, piece }

test "a find of unknown side moves over to make room" {
  finds = numbered([
    piece(:femur, :unknown, 0, 0), piece(:femur, :unknown, 0, 1), piece(:femur, :left, 1, 1),
  ])
  :packed(herd) = pack(finds, [Animal { length: 16 }], 1) else panic("they fit one animal")
  expect herd.is_checked_against(finds)
}

test "it's stuck when it may add no more animals" {
  finds = numbered(List.filled(2, piece(:femur, :left, 0, 0)) + [piece(:ulna, :left, 0, 0)])
  :stuck(crowded) = pack(finds, [], 1) else panic("they need two animals")
  expect crowded.map(find => find.fragment.bone) == [:femur, :femur, :ulna]
}

test "given enough animals, every find gets a seat" (sketches: List<Sketch>) {
  finds = drawn(sketches)
  :packed(herd) = pack(finds, [], Int.max_value()) else panic("there's no limit")
  expect herd.is_checked_against(finds)
}

test "no animal is given two genera" (sketches: List<Sketch>, seed: u8) {
  finds = with_genera(drawn(sketches), seed, 3)
  :packed(herd) = pack(finds, [], Int.max_value()) else panic("there's no limit")
  expect herd.is_checked_against(finds)
}
