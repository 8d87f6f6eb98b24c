// Page tests of how a note is read.
import test_tabs { css }
import ../pages {
  chosen_side, correct, headline, known, marked_portions, noted, offer_file, on_bench,
  open_from_catalog, open_with, open_with_note,
}

with test_tabs

test "a note that doesn't give its portions plainly has none marked" {
  tab = open_with_note(
    each(
      "Left femur",
      "Left femur, head eroded away",
      "Left femur head no 12",
      "Left femur, head, fourth trochanter and midshaft missing",
      "Left femur, head complete",
      "Left femur, condyles, anterior face weathered",
      "Left femur, upper shaft",
    )
  )

  expect marked_portions(tab) == [] and tab.is_disabled("Confirm")
  expect tab.texts(css(".suggestion b")) == ["Left femur"] and tab.value("Bone") == "femur"
  expect tab.texts(css("output")) == ["any size"]
}

test "a femur whose head has eroded away is no second animal, once its condyles are marked" {
  tab = open_with_note("Left femur, head eroded away")
  correct(tab, width: "200")
  expect marked_portions(tab) == []
  tab.click("condyles")
  expect tab.texts(css("output")) == ["7–9 m"]
  tab.click("Confirm")
  expect tab.is_visible("A2 is confirmed.") and headline(tab) == "At least 1 animal"
}

test "a plain wording has its portions marked" {
  (note, portions) = each(
    ("Left femur, head to midshaft. Crushed.", "head, fourth trochanter, midshaft"),
    ("Left femur, head missing", "fourth trochanter, midshaft, lower shaft, condyles"),
    ("Left femur, distal end", "condyles"),
    ("Left femur, proximal half", "head, fourth trochanter"),
    ("Left femur, complete", "head, fourth trochanter, midshaft, lower shaft, condyles"),
    ("Left femur, head, under a rib", "head"),
  )

  expect marked_portions(open_with_note(note)).join(", ") == portions
}

test "a side that's another bone's, or is doubted, is no second animal" {
  note = each(
    "Femur, head, pairs with left femur A1",
    "Femur, head, found with a left femur",
    "cf. left femur, head",
    "Questionable left femur, head",
  )

  tab = open_with_note(note)
  expect (tab.value("Bone"), chosen_side(tab)) == ("femur", "Unknown")
  expect marked_portions(tab) == ["head"]
  tab.click("Confirm")
  expect tab.is_visible("A2 is confirmed.") and headline(tab) == "At least 1 animal"
}

test "a side that's plainly the bone's is filled in" {
  expect chosen_side(open_with_note(each("Femur (left), head", "Crushed left femur, head")))
    == "Left"
}

test "a colon, a dash or a bracket may set a portion off, but nothing else may crowd it" {
  (note, bone, portions) = each(
    ("Left femur: head", "femur", "head"),
    ("Left femur - head", "femur", "head"),
    ("Left femur (head)", "femur", "head"),
    ("Left femur, head-midshaft", "femur", ""),
    ("Crushed left femur head", "femur", ""),
    ("Left metatarsal III midshaft", "metatarsal", "midshaft"),
  )

  tab = open_with_note(note)
  expect (tab.value("Bone"), chosen_side(tab)) == (bone, "Left")
  expect marked_portions(tab).join(", ") == portions
}

test "a digit that's joined to a metatarsal says which it is" {
  expect open_with_note("Left metatarsal2, midshaft").texts(css(".suggestions"))
    == ["The note names a bone that this page doesn't count: metatarsal II."]
}

test "every word of doubt leaves the side open, and only some leave the bone open" {
  (note, offered) = each(
    ("Possibly femur, head", "Femur, side unknown; Humerus, side unknown"),
    ("Presumably femur, head", "Femur, side unknown"),
    ("Presumably left femur, head", "Femur, side unknown"),
  )

  expect open_with_note(note, width: 110).texts(css(".suggestion b")).join("; ") == offered
}

test "an imported row's bone goes before its note, whose side is then a later mention's" {
  tab = open_with_note("Left femur, head")
  offer_file(tab, "June.csv", "number,note,width_mm,bone,side\nC,\"Left femur, head\",210,femur,\n")
  tab.click("Add entries")
  open_from_catalog(tab, "C")
  expect tab.texts(css(".entry .note")) == ["“femur, Left femur, head”"]
  expect (tab.value("Bone"), chosen_side(tab)) == ("femur", "Unknown")
  expect marked_portions(tab) == ["head"] and tab.texts(css("output")) == ["7–9 m"]
}

test "a hedged side starts as unknown, and raises the count only once it's told" {
  tab = open_with([known, noted("A", "Left? femur, head")])
  expect tab.texts(css(".segmented [aria-pressed=true]")) == ["Unknown"]
  expect tab.is_visible("The count would stay at 1.")
  tab.click("Left")
  expect tab.is_visible("The count would rise to 2.")
  tab.click("Right")
  expect tab.is_visible("The count would stay at 1.")
}

test "the three metatarsals of one foot are one animal" {
  tab = open_with(["II", "III", "IV"].map(number => {
    Entry { number, note: "Left metatarsal {number}, complete", width: 110 }
  }))

  expect on_bench(tab) == "III" and tab.texts(css(".suggestion b")) == ["Left metatarsal III"]
  tab.click("Confirm")
  for number in ["II", "IV"] {
    expect on_bench(tab) == number and tab.count(css(".suggestion")) == 0
    expect tab.value("Bone") == "" and tab.is_disabled("Confirm")
    tab.click("Set aside")
  }

  expect headline(tab) == "At least 1 animal"
    and on_bench(tab) == "Every fragment has been examined"
}

test "a bone that isn't counted can be identified by hand, and its note doesn't overrule that" {
  tab = open_with([Entry { number: "T1", note: "Shed tooth, complete", width: 25 }])
  tab.type("Bone", "dentary")
  tab.click("symphysis")
  tab.click("Can't tell")
  tab.click("Confirm")
  tab.reload()
  expect tab.texts(css(".specimen")) == ["T1 Dentary, side unknown any size"]
  tab.click(css(".specimen"))
  expect tab.is_visible("Confirmed") and tab.is_disabled("Save changes")
  expect tab.value("Bone") == "dentary" and marked_portions(tab) == ["symphysis"]
}

test "the bench says which bone isn't counted, until the note is corrected" {
  tab = open_with([noted("A", "LEFT SECOND METATARSAL, under a rib"), noted("B", "Scrap")])
  expect tab.texts(css(".suggestions"))
    == ["The note names a bone that this page doesn't count: metatarsal II."]
  tab.click("Skip")
  expect tab.texts(css(".suggestions")) == ["The note doesn't suggest a bone."]
  tab.click("Skip")
  correct(tab, note: "Left femur, head, under a rib")
  expect tab.texts(css(".suggestion b")) == ["Left femur"] and tab.count(css(".suggestions p")) == 0
}

test "a side that the note doesn't give isn't filled in, to raise the count" {
  note = each("Possibly a left femur, head", "Femur, only the head is left")
  tab = open_with([known, noted("A", note)])
  if note.ends_with("is left") { tab.click("head") }
  expect marked_portions(tab) == ["head"]
  tab.click("Confirm")
  expect headline(tab) == "At least 1 animal"
}

test "a femur that lost its head isn't filled in as a second head" {
  tab = open_with([known, noted("A", "Left femur, head lost in excavation")])
  expect tab.value("Bone") == "femur" and not marked_portions(tab).has("head")
}
