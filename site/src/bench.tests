// Page tests of filling in an entry and deciding it.
import test_tabs { css }
import ./pages { headline, known, marked_portions, noted, on_bench, open_with }

with test_tabs

test "an overlap raises the count, as forecast, and is still there after a reload" {
  tab = open_with([known, noted("A", "Left femur, head to midshaft")])
  expect on_bench(tab) == "A" and marked_portions(tab) == ["head", "fourth trochanter", "midshaft"]
  expect tab.attribute(css(".tray .fossil"), "clip-path") == "url(#cut-0-2)"
  expect tab.is_visible("The count would rise to 2.")
  tab.click("Confirm")
  expect tab.is_visible("A is confirmed. The count rose to 2 animals.")
  tab.reload()
  expect headline(tab) == "At least 2 animals"
    and on_bench(tab) == "Every fragment has been examined"
}

test "the other end of the same bone isn't a second animal" {
  tab = open_with([known, noted("A", "Left femur, complete")])
  tab.click("head")
  tab.click("fourth trochanter")
  expect tab.is_visible("The count would stay at 1.")
  tab.click("Confirm")
  expect headline(tab) == "At least 1 animal"
}

test "another suggestion brings its own size" {
  tab = open_with([known, Entry { number: "A", note: "Limb bone, condyles", width: 110 }])
  expect tab.texts(css(".suggestion b")) == ["Humerus, side unknown", "Femur, side unknown"]
  expect tab.texts(css("output")) == ["7–9 m"]
  tab.click(css(".suggestion:last-child"))
  expect tab.value("Bone") == "femur" and tab.texts(css("output")) == ["3.5–5 m"]
  expect tab.value("Shortest") == "7" and tab.value("Longest") == "10"
  expect tab.is_visible("The count would rise to 2.")
}

test "a size can be set by hand, left open, or taken from the width again" {
  tab = open_with([known, Entry { number: "A", note: "Femur, condyles", width: 110 }])
  tab.type("Longest", "14")
  expect tab.texts(css("output")) == ["3.5–7 m"] and tab.is_visible("The count would stay at 1.")
  tab.click("Can't tell")
  expect tab.texts(css("output")) == ["any size"] and tab.value("Longest") == "24"
  tab.click("Use its width")
  expect tab.texts(css("output")) == ["3.5–5 m"]
}

test "nothing is confirmed without a bone and a portion" {
  tab = open_with([Entry { number: "A", note: "Scrap" }])
  expect tab.is_disabled("Confirm") and tab.is_visible("Choose a bone first.")
  tab.type("Bone", "sacrum")
  expect tab.is_disabled("Confirm") and tab.is_visible("Mark a portion first.")
  expect tab.is_visible("None. It's on the midline.")
  tab.click("Mark all")
  tab.click("Confirm")
  expect tab.texts(css(".specimen")) == ["A Sacrum any size"]
}

test "a skipped entry comes round again as it was left" {
  tab = open_with([noted("A", "Femur, head"), noted("B", "Femur, head"), noted("C", "Femur, head")])
  tab.click("fourth trochanter")
  tab.click("Skip")
  expect on_bench(tab) == "B" and marked_portions(tab) == ["head"]
  tab.click("Set aside")
  tab.click("Skip")
  expect on_bench(tab) == "A" and marked_portions(tab) == ["head", "fourth trochanter"]
  tab.click("Skip")
  expect on_bench(tab) == "C" and headline(tab) == "No animals yet"
}

test "a double click decides only one entry" {
  tab = open_with([noted("A", "Left femur, head"), noted("B", "Left femur, head")])
  tab.double_click(each("Confirm", "Set aside", "Skip"))
  expect on_bench(tab) == "B"
}
