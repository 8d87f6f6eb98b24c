import ./examples { named, numbered, piece }
import ./fragment { Side, any_length }
import ./tally { Group }

fn heads_on(side: Side) -> Argument {
  :direct(Tally {
    groups: [Group { bone: :femur, landmark: :single(side, 0), lengths: any_length }],
  })
}

const either_side =
  Argument.by_cases(Doubt { id: 0, question: :is_left }, heads_on(:left), heads_on(:right))

test "an unknown side gives the lower of its two counts" {
  finds = numbered([piece(:femur, :unknown, 0, 1), piece(:femur, :left, 0, 1)])
  expect either_side.count(finds) == 1
}

test "an unknown side raises the count if it would on either side" {
  finds = numbered([
    piece(:femur, :unknown, 0, 1),
    piece(:femur, :left, 0, 1),
    piece(:femur, :right, 0, 1),
    piece(:femur, :right, 2, 4),
  ])

  expect either_side.count(finds) == 2
  expect finds.map(find => either_side.cites(find)) == [true, true, true, false]
}

test "a question about size cuts the range in two, and leaves nothing out" {
  fragment = piece(:femur, :left, 0, 1, low: 10, high: 14)
  expect Question.is_at_most(11).suppose(true, fragment).lengths == Lengths { low: 10, high: 11 }
  expect Question.is_at_most(11).suppose(false, fragment).lengths == Lengths { low: 12, high: 14 }
  expect Question.is_at_most(14).suppose(false, fragment) == fragment
}

test "two counts add up only if their specimens can't share an animal" {
  sum = Argument.apart(heads_on(:left), heads_on(:right))
  (left, right) = (piece(:femur, :left, 0, 0), piece(:femur, :right, 0, 0))
  expect sum.count(named([("Allosaurus", left), ("Ceratosaurus", right)])) == 2
  expect sum.count(named([("Allosaurus", left), (each("Allosaurus", ""), right)])) == 0
  expect Argument.apart(heads_on(:left), heads_on(:left)).count(numbered([left])) == 0
}
