import test_tabs { css }
import ../pages { confirmed, on_bench, open_with }
import ../rules/examples { piece }

with test_tabs

test "each fragment is drawn in its animal, on its side, and can be opened" {
  tab = open_with([
    confirmed("young", piece(:sacrum, :midline, 1, 2, low: 7, high: 9)),
    confirmed("right", piece(:femur, :right, 0, 2, low: 15, high: 20)),
    confirmed("unknown", piece(:femur, :unknown, 2, 4)),
  ])

  tab.click("Skeletons")
  expect tab.texts(css(".mount h3")) == ["Animal 1 7.5–9 m", "Animal 2 3.5–4.5 m"]
  (left, right) =
    (".mount:first-of-type [data-side=left]", ".mount:first-of-type [data-side=right]")
  expect tab.attribute(css("{left} .part.sideless"), "data-tip")
    == "unknown: Femur, side unknown, midshaft to condyles"
  expect tab.attribute(css("{right} .part .fossil"), "clip-path") == "url(#cut-0-2)"
  expect tab.texts(css(".specimen b")) == ["unknown", "young"]
  expect tab.count(css("{left} .proof")) == 1 and tab.count(css("{right} .proof")) == 0
  expect tab.count(css(".mount:first-of-type .part")) == 2
  expect tab.count(css(".mount:last-of-type .part")) == 2
  sacrum = css(".mount:last-of-type [data-side=left] .part")
  expect tab.attribute(sacrum, "transform") == placement_of(:sacrum)
  tab.click("1 fragment")
  tab.click("young: Sacrum, second sacral to third sacral")
  expect on_bench(tab) == "young"
  expect tab.attribute(css(".located"), "transform") == placement_of(:sacrum)
}

test "there are no skeletons before anything is confirmed" {
  tab = open_with([])
  tab.click("Skeletons")
  expect tab.is_visible("Confirm a fragment to start the first skeleton.")
}
