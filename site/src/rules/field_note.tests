fn femur_portions(text: Str) -> (Int, Int)? {
  FieldNote(text).portions_of(:femur).map(span => (Int(span.first), Int(span.last)))
}

expect femur_portions("Head to midshaft") == (0, 2)
expect femur_portions("distal half") == (3, 4)
expect femur_portions("lower shaft") == (3, 3)
expect femur_portions("Complete; crushed") == (0, 4)
expect femur_portions("femur lacking the head") == (1, 4)
expect femur_portions("Femur, condyles missing") == (0, 3)
expect femur_portions("incomplete femur") is none
expect femur_portions("head, no head") is none
expect femur_portions("") is none

expect FieldNote("LEFT femur").side_of(:femur) == :left
expect FieldNote("femur (right)").side_of(:femur) == :right
expect FieldNote("left sacrum").side_of(:sacrum) == :midline

test "a side that isn't stated firmly is unknown" {
  text = each(
    "femur",
    "left? femur",
    "?right femur",
    "probably left femur",
    "left or right femur",
    "femur, left in the jacket",
    "femur, right next to the skull",
    "upright femur",
  )
  expect FieldNote(text).side_of(:femur) == :unknown
}
