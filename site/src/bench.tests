import random
import test_tabs { BrowserTab, css, role }
import ./pages {
  chosen_side, confirmed, correct, headline, marked_portions, on_bench, open_from_catalog,
  open_with,
}
import ./rules/examples { piece }

with test_tabs

const known = confirmed("K", piece(:femur, :left, 0, 1))

fn noted(number: Str, note: Str) -> Entry { Entry { number, note, width: 210 } }

test "an overlap raises the count, as forecast, and is still there after a reload" {
  tab = open_with([known, noted("A", "Left femur, head to midshaft")])
  expect on_bench(tab) == "A" and marked_portions(tab) == ["head", "fourth trochanter", "midshaft"]
  expect tab.attribute(css(".tray .fossil"), "clip-path") == "url(#cut-0-2)"
  expect tab.is_visible("The count would rise to 2.")
  tab.click("Confirm")
  expect tab.is_visible("A is confirmed. The count rose to 2 animals.")
  tab.reload()
  expect headline(tab) == "At least 2 animals"
    and on_bench(tab) == "Every fragment has been examined"
}

test "the other end of the same bone isn't a second animal" {
  tab = open_with([known, noted("A", "Left femur, complete")])
  tab.click("head")
  tab.click("fourth trochanter")
  expect tab.is_visible("The count would stay at 1.")
  tab.click("Confirm")
  expect headline(tab) == "At least 1 animal"
}

test "a hedged side starts as unknown, and raises the count only once it's told" {
  tab = open_with([known, noted("A", "Left? femur, head")])
  expect tab.texts(css(".segmented [aria-pressed=true]")) == ["Unknown"]
  expect tab.is_visible("The count would stay at 1.")
  tab.click("Left")
  expect tab.is_visible("The count would rise to 2.")
  tab.click("Right")
  expect tab.is_visible("The count would stay at 1.")
}

test "another suggestion brings its own size" {
  tab = open_with([known, Entry { number: "A", note: "Limb bone, condyles", width: 110 }])
  expect tab.texts(css(".suggestion b")) == ["Humerus, side unknown", "Femur, side unknown"]
  expect tab.texts(css("output")) == ["7–9 m"]
  tab.click(css(".suggestion:last-child"))
  expect tab.value("Bone") == "femur" and tab.texts(css("output")) == ["3.5–5 m"]
  expect tab.value("Shortest") == "7" and tab.value("Longest") == "10"
  expect tab.is_visible("The count would rise to 2.")
}

test "a size can be set by hand, left open, or taken from the width again" {
  tab = open_with([known, Entry { number: "A", note: "Femur, condyles", width: 110 }])
  tab.type("Longest", "14")
  expect tab.texts(css("output")) == ["3.5–7 m"] and tab.is_visible("The count would stay at 1.")
  tab.click("Can't tell")
  expect tab.texts(css("output")) == ["any size"] and tab.value("Longest") == "24"
  tab.click("Use its width")
  expect tab.texts(css("output")) == ["3.5–5 m"]
}

test "nothing is confirmed without a bone and a portion" {
  tab = open_with([Entry { number: "A", note: "Scrap" }])
  expect tab.is_disabled("Confirm") and tab.is_visible("Choose a bone first.")
  tab.type("Bone", "sacrum")
  expect tab.is_disabled("Confirm") and tab.is_visible("Mark a portion first.")
  expect tab.is_visible("None. It's on the midline.")
  tab.click("Mark all")
  tab.click("Confirm")
  expect tab.texts(css(".specimen")) == ["A Sacrum any size"]
}

test "a skipped entry comes round again as it was left" {
  tab = open_with([noted("A", "Femur, head"), noted("B", "Femur, head"), noted("C", "Femur, head")])
  tab.click("fourth trochanter")
  tab.click("Skip")
  expect on_bench(tab) == "B" and marked_portions(tab) == ["head"]
  tab.click("Set aside")
  tab.click("Skip")
  expect on_bench(tab) == "A" and marked_portions(tab) == ["head", "fourth trochanter"]
  tab.click("Skip")
  expect on_bench(tab) == "C" and headline(tab) == "No animals yet"
}

test "a double click decides only one entry" {
  tab = open_with([noted("A", "Left femur, head"), noted("B", "Left femur, head")])
  tab.double_click(each("Confirm", "Set aside", "Skip"))
  expect on_bench(tab) == "B"
}

test "the three metatarsals of one foot are one animal" {
  tab = open_with(["II", "III", "IV"].map(number => {
    Entry { number, note: "Left metatarsal {number}, complete", width: 110 }
  }))

  expect on_bench(tab) == "III" and tab.texts(css(".suggestion b")) == ["Left metatarsal III"]
  tab.click("Confirm")
  for number in ["II", "IV"] {
    expect on_bench(tab) == number and tab.count(css(".suggestion")) == 0
    expect tab.value("Bone") == "" and tab.is_disabled("Confirm")
    tab.click("Set aside")
  }

  expect headline(tab) == "At least 1 animal"
    and on_bench(tab) == "Every fragment has been examined"
}

test "a bone that isn't counted can be identified by hand, and its note doesn't overrule that" {
  tab = open_with([Entry { number: "T1", note: "Shed tooth, complete", width: 25 }])
  tab.type("Bone", "dentary")
  tab.click("symphysis")
  tab.click("Can't tell")
  tab.click("Confirm")
  tab.reload()
  expect tab.texts(css(".specimen")) == ["T1 Dentary, side unknown any size"]
  tab.click(css(".specimen"))
  expect tab.is_visible("Confirmed") and tab.is_disabled("Save changes")
  expect tab.value("Bone") == "dentary" and marked_portions(tab) == ["symphysis"]
}

test "the bench says which bone isn't counted, until the note is corrected" {
  tab = open_with([noted("A", "LEFT SECOND METATARSAL, under a rib"), noted("B", "Scrap")])
  expect tab.texts(css(".suggestions"))
    == ["The note names a bone that this page doesn't count: metatarsal II."]
  tab.click("Skip")
  expect tab.texts(css(".suggestions")) == ["The note doesn't suggest a bone."]
  tab.click("Skip")
  correct(tab, note: "Left femur, head, under a rib")
  expect tab.texts(css(".suggestion b")) == ["Left femur"] and tab.count(css(".suggestions p")) == 0
}

test "a side that the note doesn't give isn't filled in, to raise the count" {
  note = each("Possibly a left femur, head", "Femur, only the head is left")
  tab = open_with([known, noted("A", note)])
  if note.ends_with("is left") { tab.click("head") }
  expect marked_portions(tab) == ["head"]
  tab.click("Confirm")
  expect headline(tab) == "At least 1 animal"
}

test "a femur that lost its head isn't filled in as a second head" {
  tab = open_with([known, noted("A", "Left femur, head lost in excavation")])
  expect tab.value("Bone") == "femur" and not marked_portions(tab).has("head")
}

test "correcting a width keeps what was filled in by hand, and the size follows it" {
  tab = open_with([known, noted("A", "Left femur, head")])
  tab.click("Unknown")
  correct(tab, width: "205")
  expect chosen_side(tab) == "Unknown" and tab.texts(css("output")) == ["6.5–9 m"]
  expect tab.is_visible("The count would stay at 1.")
}

test "requeuing doesn't bring back a side that was withdrawn" {
  tab = open_with([noted("A", "Femur, head")])
  for button in ["Left", "Confirm"] { tab.click(button) }
  tab.click(css(".specimen"))
  for button in ["Unknown", "Save changes"] { tab.click(button) }
  tab.click(css(".specimen"))
  tab.click("Requeue")
  expect chosen_side(tab) == "Unknown"
}

type Detour = confirm | set_aside | requeue | skip | correct_note | correct_width

// It ends with the quarry's only entry back on the bench.
fn take_detour(tab: BrowserTab, detour: Detour, step: Int) {
  buttons: List<Text> = match detour {
    :confirm => ["Confirm", "Save changes"]
    :set_aside => ["Set aside"]
    :requeue => ["Requeue"]
    :skip => ["Skip"]
    :correct_note => return correct(tab, note: "Left femur, head, bag {step}")
    :correct_width => return correct(tab, width: "{150 + step}")
  }

  offered = tab.texts(css(".decision button:enabled"))
  if buttons.first_where(it => offered.has(it)) is some(button) { tab.click(role(:button, button)) }
  open_from_catalog(tab, "A")
}

test "whatever is done to an entry, its form is as it was last filled in" {
  set_time_limit(120s)
  tab = open_with([noted("A", "Left femur, head")])
  var rng = random.new(1)
  for step in 0..60 {
    tab.click(["Left", "Unknown", "Right"][rng.below(3)])
    tab.click(css(".portion:nth-child({1 + rng.below(5)})"))
    filled_in = (chosen_side(tab), marked_portions(tab))
    detour = Detour.all[rng.below(Detour.all.size)]
    take_detour(tab, detour, step)
    expect (detour, (chosen_side(tab), marked_portions(tab))) == (detour, filled_in)
  }
}
