import test_tabs { css }
import ../pages { confirmed, headline, marked_portions, on_bench, open_with }
import ../rules/catalog { Entry }
import ../rules/examples { piece }

with test_tabs

const entries = [
  confirmed("K", piece(:femur, :left, 0, 1)),
  Entry { number: "fits", note: "Left femur, condyles", width: 200 },
  Entry { number: "scrap" },
  Entry { number: "sideless", note: "Femur, head", width: 210 },
  Entry { number: "overlap", note: "Left femur, head", width: 210 },
]

test "the page asks first about what would raise the count, and then thinks again" {
  tab = open_with(entries)
  expect tab.texts(css(".queue h3")) == [
    "Would raise the count 1",
    "Could raise it 1",
    "Too vague to tell 1",
    "Fit a known animal 1",
  ]
  expect tab.texts(css(".queued b")) == ["overlap", "sideless", "scrap", "fits"]
  expect on_bench(tab) == "overlap" and tab.texts(css("[aria-current=true] b")) == ["overlap"]
  expect tab.texts(css(".queued small")) == ["Left femur", "Femur", "No suggestion", "Left femur"]
  expect tab.attribute(css("[data-prospect=fits] .fossil"), "clip-path") == "url(#cut-4-4)"
  tab.click("Right")
  tab.click("Confirm")
  expect on_bench(tab) == "sideless"
  expect tab.texts(css("[data-prospect=would_raise] b")) == ["sideless"]
}

test "an entry can be taken out of turn" {
  tab = open_with(entries)
  tab.click(css(".queued:has(.mystery)"))
  expect on_bench(tab) == "scrap"
  tab.click("Set aside")
  expect on_bench(tab) == "overlap" and tab.count(css(".queued")) == 3
}

test "a specimen can be reopened from the evidence, and corrected or left alone" {
  tab = open_with(entries)
  tab.click("Confirm")
  tab.click(css("li:first-child .specimen"))
  expect on_bench(tab) == "K" and tab.is_disabled("Save changes")
  tab.click("head")
  tab.click("Close")
  tab.click(css("li:first-child .specimen"))
  expect headline(tab) == "At least 2 animals" and marked_portions(tab).size == 2
  tab.click("Unknown")
  expect tab.is_visible("The count would fall to 1.")
  tab.click("Save changes")
  expect headline(tab) == "At least 1 animal"
}

test "an unknown side is asked about again only if telling it could matter" {
  tab = open_with([
    confirmed("K", piece(:femur, :right, 0, 1)),
    confirmed("overlaps", piece(:femur, :unknown, 1, 2)),
    confirmed("apart", piece(:femur, :unknown, 4, 4)),
  ])

  expect headline(tab) == "At least 1 animal" and tab.texts(css(".second-look b")) == ["overlaps"]
  tab.click(css(".second-look .queued"))
  tab.click("Right")
  tab.click("Save changes")
  expect headline(tab) == "At least 2 animals" and tab.count(css(".second-look")) == 0
}

test "an unknown side is asked about again, though no one portion would show the rise" {
  tab = open_with([
    confirmed("A", piece(:pubis, :right, 2, 2, low: 12, high: 12)),
    confirmed("B", piece(:pubis, :unknown, 0, 2, low: 2, high: 24)),
    confirmed("C", piece(:pubis, :left, 1, 1, low: 13, high: 13)),
    confirmed("D", piece(:pubis, :left, 2, 3, low: 11, high: 12)),
  ])

  expect headline(tab) == "At least 2 animals" and tab.texts(css(".second-look b")) == ["B"]
  tab.click(css(".second-look .queued"))
  tab.click("Left")
  expect tab.is_visible("The count would rise to 3.")
}

test "bones that aren't counted wait, and aren't said to raise the count" {
  tab = open_with([
    confirmed("K", piece(:femur, :left, 0, 4)),
    Entry { number: "T1", note: "Shed tooth, complete", width: 25 },
    Entry { number: "V1", note: "Caudal vertebra, complete", width: 150 },
    Entry { number: "R1", note: "Rib, midshaft", width: 40 },
    Entry { number: "F1", note: "Left femur, head", width: 210 },
  ])

  expect tab.texts(css(".queue h3")) == ["Would raise the count 1", "Too vague to tell 3"]
  expect tab.texts(css(".queued b")) == ["F1", "T1", "V1", "R1"] and on_bench(tab) == "F1"
  expect tab.texts(css(".queued small"))
    == ["Left femur", "No suggestion", "No suggestion", "No suggestion"]
}
