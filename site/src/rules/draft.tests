import ./examples { Sketch, piece }

fn after_toggling(portions: [Portion]) -> (Int, Int)? {
  var draft = Draft { width: none }
  for portion in portions { draft.toggle(portion) }
  draft.portions.map(span => (Int(span.first), Int(span.last)))
}

expect after_toggling([2, 1, 3]) == (1, 3)
expect after_toggling([2, 1, 3, 1]) == (2, 3)
expect after_toggling([2, 1, 3, 3]) == (1, 2)
expect after_toggling([2, 1, 3, 2]) == (2, 2)
expect after_toggling([0, 4]) == (4, 4)
expect after_toggling([0, 0]) is none

test "a confirmed entry is reopened just as it was" (sketch: Sketch, width: Width?) {
  entry = Entry { number: "1", note: "Left ulna", width, status: :confirmed(sketch.fragment()) }
  expect Draft.of(entry).fragment() == sketch.fragment()
}

test "the size follows the bone until it's set by hand" {
  var draft = Draft.of(Entry { number: "1", note: "Left humerus, condyles", width: 110 })
  expect draft.fragment() == piece(:humerus, :left, 4, 4)
  draft.bone = :femur
  expect draft.fragment() == piece(:femur, :left, 4, 4, low: 7, high: 10)
  draft.judged_lengths = Lengths { low: 5, high: 6 }
  draft.bone = :sacrum
  expect draft.fragment() == piece(:sacrum, :midline, 4, 4, low: 5, high: 6)
}

test "a guessed portion can't be confirmed" {
  expect Draft.of(Entry { number: "1", note: "Piece of a left femur" }).fragment() is none
}
