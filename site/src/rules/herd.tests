import ./examples { numbered, piece }

const finds = numbered([piece(:femur, :left, 0, 2), piece(:femur, :unknown, 2, 4)])

fn one_animal(length: Length, second: Seat) -> Herd {
  var herd = Herd { animals: [Animal { length }], seats: Map() }
  herd.seats[0] = Seat { animal: 0, side: :left }
  herd.seats[1] = second
  herd
}

test "one animal accounts for a left femur and another that can be its right" {
  expect one_animal(16, Seat { animal: 0, side: :right }).is_checked_against(finds)
}

test "a herd with an overlap, or the wrong side, size or animal, is refused" {
  expect not one_animal(16, Seat { animal: 0, side: :left }).is_checked_against(finds)
  expect not one_animal(16, Seat { animal: 0, side: :unknown }).is_checked_against(finds)
  expect not one_animal(19, Seat { animal: 0, side: :right }).is_checked_against(finds)
  expect not one_animal(16, Seat { animal: 1, side: :right }).is_checked_against(finds)
}

test "a herd that leaves a find out is refused" {
  extra = Find { id: 2, fragment: piece(:ulna, :left, 0, 0) }
  expect not one_animal(16, Seat { animal: 0, side: :right }).is_checked_against(finds + [extra])
}

test "an animal with no finds is dropped, and the others keep theirs" {
  var herd = Herd { animals: [9, 15, 10, 16, 11].map(length => Animal { length }), seats: Map() }
  herd.seats[0] = Seat { animal: 3, side: :left }
  herd.seats[1] = Seat { animal: 1, side: :left }
  herd.drop_empty_animals(finds)
  expect herd.animals.map(it => it.length) == [15, 16]
    and finds.map(find => herd.animal_of(find)) == [1, 0]
}

test "an animal holds finds of its own genus and undetermined ones, and no others" {
  var herd = one_animal(16, Seat { animal: 0, side: :right })
  named = Find { ..finds[0], genus: "Allosaurus" }
  expect not herd.is_checked_against([named, finds[1]])
  herd.animals[0].genus = "Allosaurus"
  expect herd.is_checked_against([named, finds[1]])
  expect not herd.is_checked_against([named, Find { ..finds[1], genus: "Ceratosaurus" }])
}
