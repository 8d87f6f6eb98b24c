import test_tabs { css, open_tab, role }
import ./pages { confirmed, headline, import_as_the_quarry, listed_genera, on_bench, open_with }
import ./rules/catalog { Entry }
import ./rules/examples { piece }

with test_tabs

test "a first visit shows the sample quarry" {
  tab = open_tab("/")
  expect headline(tab) == "At least 3 animals"
  expect tab.is_visible("Cottonwood Wash (sample) · 22 of 200 fragments examined")
  expect tab.count(css(".herd .animal")) == 3
  expect on_bench(tab) == "CW-022"
  expect tab.texts(css("[data-prospect=would_raise] h3")) == ["Would raise the count 26"]
  expect tab.texts(css(".why"))[0]
    == "Both have the head of the right femur. No animal has that twice."
}

const north_pit = """
  number,note,width_mm
  F1,"Left femur, head",210
  F2,"Left femur, condyles",200
  F3,"Left femur, head to midshaft",210
  T1,"Right tibia, cnemial crest",110
  """

// README.md shows this, so change both together.
test "a small file is counted, and the count comes with its specimens" {
  tab = open_tab("/")
  import_as_the_quarry(tab, "north", north_pit)
  for (number, count) in [
    ("F1", "1 animal"), ("F3", "2 animals"), ("T1", "3 animals"), ("F2", "3 animals"),
  ] {
    expect on_bench(tab) == number
    tab.click("Confirm")
    expect headline(tab) == "At least {count}"
  }

  expect tab.is_visible("Why no fewer than 3")
  expect tab.texts(css(".group h3")) == ["2 animals 7–9 m", "1 animal 3.5–4.5 m"]
  expect tab.texts(css(".specimen"))
    == ["F1 Left femur 7–9 m", "F3 Left femur 7–9 m", "T1 Right tibia 3.5–4.5 m"]
  expect tab.texts(css(".why, .plus, .sufficiency")) == [
    "Both have the head of the left femur. No animal has that twice.",
    "plus, too small to be any of those",
    "No more are needed. Every confirmed fragment fits into 3 skeletons.",
  ]
}

test "a full catalog's figures are written alike" {
  set_time_limit(120s)
  tab = open_with(List.filled_by(2000, i => Entry { number: "A{i}", status: :set_aside }))
  expect tab.texts(css(".progress")) == ["Test pit · 2,000 of 2,000 fragments examined"]
}

test "only confirmed fragments are counted" {
  tab = open_with([
    confirmed("A", piece(:femur, :left, 0, 1)),
    Entry { number: "B", note: "Left femur, head", width: 210 },
    Entry { number: "C", note: "Left femur, head", width: 210, status: :set_aside },
  ])

  expect headline(tab) == "At least 1 animal"
  expect tab.is_visible("Test pit · 2 of 3 fragments examined")
}

test "an empty catalog has no animals" {
  tab = open_with([])
  expect headline(tab) == "No animals yet" and tab.count(css(".herd .animal")) == 0
}

test "every screen fits a phone" {
  tab = open_tab("/")
  tab.resize(360, 740)
  for screen in ["Skeletons", "Catalog", "Bones", "Identify"] {
    tab.click(screen)
    expect not tab.overflows_horizontally(css("html"))
  }
}

test "random use never breaks the page" {
  set_time_limit(120s)
  open_tab("/").run_random_steps(120)
}

test "the herd is drawn to scale" {
  tab = open_with([
    confirmed("young", piece(:ulna, :left, 0, 1, low: 7, high: 9)),
    confirmed("adult", piece(:ulna, :left, 0, 1, low: 14, high: 18)),
  ])

  // The silhouette is 1,000 long, and the scene is in half meters.
  expect (tab.attribute(css(".animal:first-child"), "style") else "").contains("0.016")
  expect (tab.attribute(css(".animal:last-child"), "style") else "").contains("0.008")
}

test "a saved quarry that can't be read is reported, and can be downloaded" {
  tab = open_with([confirmed("A", piece(:femur, :left, 0, 1))])
  expect tab.count(role(:alert)) == 0
  damaged = (tab.stored(:local, "catalog") else "").replace("femur", "fibula")
  tab.store(:local, "catalog", damaged)
  tab.reload()
  expect tab.count(role(:alert)) == 1 and tab.has_text(role(:alert), "can't be read")
  tab.click("Download what was saved")
  expect tab.downloads()[0].body == damaged.bytes
}

// An entry as it was saved while any such word was taken for a genus.
fn saved_femur(number: Str, portion: Int, genus: Str) -> Text {
  `"KEY":{"number":"KEY","note":"","status":{"confirmed":{"bone":"femur","side":"left",`.replace(
    "KEY",
    number,
  )
    + `"portions":{"first":AT,"last":AT},"lengths":{"low":14,"high":18}}},"genus":"NAME"}`
      .replace("AT", "{portion}")
      .replace("NAME", genus)
}

test "a quarry that was saved with a word for an unknown genus opens with it undetermined" {
  tab = open_with([])
  word = each("Indeterminate", "Unidentified", "None", "Na")
  filed = "{saved_femur("1", 0, "Allosaurus")},{saved_femur("2", 4, word)}"
  tab.store(:local, "catalog", `{"name":"Pit","filed":{FILED}}`.replace("FILED", filed))
  tab.reload()
  expect tab.is_visible("Pit · 2 of 2 fragments examined")
  expect headline(tab) == "At least 1 animal" and listed_genera(tab) == ["Allosaurus 1"]
  tab.click("Catalog")
  expect tab.texts(css("td .genus")) == ["Allosaurus", "Undetermined"]
  expect tab.is_visible("Left femur, head") and tab.is_visible("Left femur, condyles")
}
