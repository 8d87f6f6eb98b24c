import test_tabs { BrowserTab, css }
import ../pages { chosen_side, confirmed, headline, marked_portions, open_with }
import ../rules/examples { piece }

with test_tabs

// A1 is a left femur's head, and A2 is on the bench.
fn open_with_note(note: Str) -> BrowserTab {
  open_with([confirmed("A1", piece(:femur, :left, 0, 0)), Entry { number: "A2", note, width: 210 }])
}

test "a note that doesn't give its portions plainly has none marked" {
  tab = open_with_note(
    each(
      "Left femur",
      "Left femur, head eroded away",
      "Left femur head no 12",
      "Left femur, head, fourth trochanter and midshaft missing",
      "Left femur, head complete",
      "Left femur, condyles, anterior face weathered",
      "Left femur, upper shaft",
    )
  )

  expect marked_portions(tab) == [] and tab.is_disabled("Confirm")
  expect tab.texts(css(".suggestion b")) == ["Left femur"] and tab.value("Bone") == "femur"
  expect tab.texts(css("output")) == ["any size"]
}

test "a femur whose head has eroded away is no second animal, once its condyles are marked" {
  tab = open_with_note("Left femur, head eroded away")
  tab.click("Edit entry")
  tab.type("Greatest width, in mm", "200")
  tab.click("Save")
  expect marked_portions(tab) == []
  tab.click("condyles")
  expect tab.texts(css("output")) == ["7–9 m"]
  tab.click("Confirm")
  expect tab.is_visible("A2 is confirmed.") and headline(tab) == "At least 1 animal"
}

test "a plain wording has its portions marked" {
  (note, portions) = each(
    ("Left femur, head to midshaft. Crushed.", "head, fourth trochanter, midshaft"),
    ("Left femur, head missing", "fourth trochanter, midshaft, lower shaft, condyles"),
    ("Left femur, distal end", "condyles"),
    ("Left femur, proximal half", "head, fourth trochanter"),
    ("Left femur, complete", "head, fourth trochanter, midshaft, lower shaft, condyles"),
    ("Left femur, head, under a rib", "head"),
  )

  expect marked_portions(open_with_note(note)).join(", ") == portions
}

test "a side that's another bone's, or is doubted, is no second animal" {
  note = each(
    "Femur, head, pairs with left femur A1",
    "Femur, head, found with a left femur",
    "cf. left femur, head",
    "Questionable left femur, head",
  )

  tab = open_with_note(note)
  expect (tab.value("Bone"), chosen_side(tab)) == ("femur", "Unknown")
  expect marked_portions(tab) == ["head"]
  tab.click("Confirm")
  expect tab.is_visible("A2 is confirmed.") and headline(tab) == "At least 1 animal"
}

test "a side that's plainly the bone's is filled in" {
  expect chosen_side(open_with_note(each("Femur (left), head", "Crushed left femur, head")))
    == "Left"
}
