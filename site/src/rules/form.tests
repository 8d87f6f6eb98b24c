import ./examples { piece }
import ./fragment { Lengths }

const waiting = Entry { number: "A", note: "Left femur, head", width: 210 }
const confirmed = Entry { ..waiting, status: :confirmed(piece(:femur, :left, 0, 0)) }

test "a confirmed genus leaves the form if the requeued entry loses it, and undoing Confirm brings it back" {
  var form = Form(waiting)
  form.choose(:genus("Yi"))
  form.decide(Entry { ..confirmed, genus: "Yi" })
  form.decide(Entry { ..waiting, genus: "Yi" })
  form.follow(waiting)
  expect form.draft().genus == ""
  form.follow(Entry { ..waiting, genus: "Yi" })
  form.follow(Entry { ..confirmed, genus: "Yi" })
  form.follow(waiting)
  expect form.draft().genus == "Yi"
}

test "a typed genus follows a renaming only if it was the entry's own" {
  (typed, renamed) = each(("alosaurus", "Allosaurus"), ("Allosaurus", "Allosaurus"), ("Yi", "Yi"))
  var form = Form(Entry { ..waiting, genus: "Alosaurus" })
  form.choose(:genus(typed))
  form.follow(Entry { ..waiting, genus: "Allosaurus" })
  expect form.draft().genus == renamed
  form.follow(Entry { ..waiting, genus: "Alosaurus" })
  expect form.draft().genus == typed
}

test "a side that was chosen outlasts another tab's confirming the entry and undoing that" {
  var form = Form(waiting)
  form.choose(:side(:right))
  form.follow(confirmed)
  expect form.draft().side == :left
  form.follow(waiting)
  expect form.draft().side == :right
}

test "a size that was once confirmed from the width goes on following it" {
  var form = Form(confirmed)
  form.decide(waiting)
  form.follow(Entry { ..waiting, width: 105 })
  expect form.draft().fragment() == piece(:femur, :left, 0, 0, low: 7, high: 9)
}

test "a size that was set by hand is still so after Confirm and Undo, though the width gives it" {
  var form = Form(waiting)
  form.choose(:size(Lengths { low: 14, high: 18 }))
  form.decide(confirmed)
  form.follow(waiting)
  form.follow(Entry { ..waiting, width: 105 })
  expect form.draft().fragment() == piece(:femur, :left, 0, 0, low: 14, high: 18)
}

test "portions that were all unmarked stay so when the note is corrected" {
  var form = Form(waiting)
  form.choose(:no_portions)
  form.follow(Entry { ..waiting, note: "Left femur, complete" })
  expect form.draft().portions is none
}
