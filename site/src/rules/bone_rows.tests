import ./examples { Sketch, drawn, numbered, piece }

test "the rows are in the bench's order, and each has its finds in the catalog's" {
  rows = rows_by_bone(numbered([
    piece(:tibia, :right, 0, 4),
    piece(:sacrum, :midline, 0, 4),
    piece(:tibia, :unknown, 0, 0),
    piece(:maxilla, :left, 0, 4),
    piece(:tibia, :right, 1, 2),
  ]))

  expect rows.map(row => row.bone) == [Bone.maxilla, :sacrum, :tibia]
  expect rows[2].finds.map(find => find.id) == [0, 2, 4]
  expect rows[1].counts() == Counts { left: 0, right: 0, unknown: 0, all: 1 }
  expect rows[2].counts() == Counts { left: 0, right: 2, unknown: 1, all: 3 }
  expect total_of(rows) == Counts { left: 1, right: 2, unknown: 1, all: 5 }
}

expect rows_by_bone([]).is_empty()

test "each find is in the table once" (sketches: List<Sketch>) {
  finds = drawn(sketches)
  rows = rows_by_bone(finds)
  expect rows.flat_map(row => row.finds).sorted_by(find => find.id) == finds
  expect total_of(rows) == Counts.of(finds)
}
