import test_tabs { BrowserTab, css }
import ../pages { confirmed, headline, on_bench, open_with }
import ../rules/catalog { Entry }
import ../rules/examples { jumble, numbered, piece }
import ../rules/fragment { any_length }
import ../rules/model { fewest_by_trying_everything }

with test_tabs

test "overlaps and sizes are both shown, and a fragment that proves nothing isn't" {
  tab = open_with([
    Entry { number: "waiting" },
    confirmed("young", piece(:tibia, :unknown, 3, 4, low: 7, high: 9)),
    confirmed("A", piece(:femur, :right, 0, 2)),
    confirmed("spare", piece(:femur, :right, 4, 4)),
    confirmed("B", piece(:femur, :right, 2, 3, low: 15, high: 19)),
  ])

  expect headline(tab) == "At least 3 animals"
  expect tab.texts(css(".group h3")) == ["2 animals 7–9.5 m", "1 animal 3.5–4.5 m"]
  expect tab.texts(css(".why"))
    == ["Both have the midshaft of the right femur. No animal has that twice."]
  expect tab.texts(css(".specimen"))
    == ["A Right femur 7–9 m", "B Right femur 7.5–9.5 m", "young Tibia, side unknown 3.5–4.5 m"]
  expect tab.is_visible("No more are needed. Every confirmed fragment fits into 3 skeletons.")

  first = ".group:first-of-type li:first-child"
  expect tab.attribute(css("{first} .bone"), "data-bone") == "femur"
  expect tab.attribute(css("{first} .fossil:not(.marked)"), "clip-path") == "url(#cut-0-2)"
  expect tab.attribute(css("{first} .marked"), "clip-path") == "url(#cut-2-2)"
}

test "three of unknown side are two animals" {
  tab = open_with(["A", "B", "C"].map(number => confirmed(number, piece(:ulna, :unknown, 0, 0))))
  expect headline(tab) == "At least 2 animals"
  expect tab.texts(css(".why")) == [
    "These 3 all have the olecranon of the ulna. Whatever their sides, an animal has at most two.",
  ]
}

test "two specimens both have a landmark, whether or not their sides are known" {
  group = Group { bone: :ulna, landmark: :pair(0, 0), lengths: any_length }
  expect explain(group, 2)
    == "Both have the olecranon of the ulna. Whatever their sides, an animal has at most two."
  expect explain(Group { ..group, landmark: :single(:left, 0) }, 3)
    == "These 3 all have the olecranon of the left ulna. No animal has that twice."
}

test "a fragment that clashes on either side is a second animal" {
  tab = open_with([
    confirmed("L", piece(:femur, :left, 0, 0)),
    confirmed("U", piece(:femur, :unknown, 0, 2)),
    confirmed("R", piece(:femur, :right, 2, 2)),
  ])

  expect headline(tab) == "At least 2 animals"
  expect tab.has_text(css(".why"), "Each of these 3 has the left head or the right midshaft")
  marks = [1, 2, 3].map(row => tab.attribute(css("li:nth-child({row}) .marked"), "clip-path"))
  expect marks == ["url(#cut-0-0)", "url(#cut-0-2)", "url(#cut-2-2)"]
}

test "an open side is argued both ways" {
  tab = open_with([
    confirmed("A", piece(:femur, :left, 0, 0)),
    confirmed("B", piece(:femur, :unknown, 0, 1)),
    confirmed("C", piece(:femur, :unknown, 1, 2)),
    confirmed("D", piece(:femur, :left, 2, 2)),
  ])

  expect headline(tab) == "At least 2 animals"
  expect tab.has_text(css(".doubt"), "The side of B is open")
  expect tab.texts(css("summary")) == ["If it's a left: 2 animals", "If it's a right: 2 animals"]
  expect tab.texts(css(".case .specimen b")) == ["A", "B", "B", "C", "D"]
  expect tab.texts(css(".cited .kind"))
    == ["Left femur", "Femur, side unknown", "Femur, side unknown", "Left femur"]
}

test "an open size is argued both ways" {
  tab = open_with([
    confirmed("small", piece(:femur, :left, 0, 0, low: 6, high: 8)),
    confirmed("either", piece(:femur, :left, 0, 1, low: 6, high: 11)),
    confirmed("large", piece(:femur, :left, 1, 1, low: 9, high: 11)),
  ])

  expect headline(tab) == "At least 3 animals"
  expect tab.texts(css("summary"))
    == ["If its animal was 4 m or less: 3 animals", "If its animal was 4.5 m or more: 3 animals"]
}

test "a count whose cases all start folded still shows its specimens" {
  tab = open_with([
    confirmed("D1", piece(:dentary, :left, 4, 4, low: 9, high: 10)),
    confirmed("D2", piece(:dentary, :left, 2, 4, low: 11, high: 13)),
    confirmed("D3", piece(:dentary, :left, 3, 3, low: 11, high: 12)),
    confirmed("D4", piece(:dentary, :left, 3, 4, low: 10, high: 12)),
    confirmed("D5", piece(:dentary, :left, 3, 4, low: 9, high: 12)),
  ])

  expect headline(tab) == "At least 5 animals" and tab.is_visible("Why no fewer than 5")
  expect tab.texts(css(".evidence .specimen")) == [
    "D1 Left dentary 4.5–5 m",
    "D2 Left dentary 5.5–6.5 m",
    "D3 Left dentary 5.5–6 m",
    "D4 Left dentary 5–6 m",
    "D5 Left dentary 4.5–6 m",
  ]

  tab.click("D3 Left dentary 5.5–6 m")
  expect on_bench(tab) == "D3"
}

// A case within a case starts closed.
fn open_every_case(tab: BrowserTab, within: Str) {
  for nth in 1..=tab.count(css("{within} > details")) {
    case = "{within} > details:nth-of-type({nth})"
    if tab.attribute(css(case), "open") is none { tab.click(css("{case} > summary")) }
    open_every_case(tab, case)
  }
}

test "the specimens that are drawn need the count by themselves, and every screen names the same" {
  set_time_limit(120s)

  // The last three have cases, which go one, two and four deep.
  finds = jumble(each(0, 1, 10, 42, 96), 12, [:pubis])
  tab = open_with(finds.map(find => confirmed("F{find.id.zero_pad(2)}", find.fragment)))
  open_every_case(tab, ".evidence")
  expect tab.count(css(".group")) == tab.count(css(".group:has(.specimen)"))
  drawn = Set.of(tab.texts(css(".group .specimen b")))
  specimens = finds.filter(find => drawn.has("F{find.id.zero_pad(2)}"))
  expect specimens == Census.of(finds).specimens
  count = fewest_by_trying_everything(specimens)
  expect headline(tab) == "At least {count} animals"
  tab.click("Catalog")
  expect Set.of(tab.texts(css("tr:has(.badge.primary) .link"))) == drawn
  tab.click("Skeletons")
  expect tab.count(css(".mount")) == count and tab.count(css(".mount:has(.part)")) == count
}

test "however an argument goes, just its specimens are in sight, and each opens its entry" {
  set_time_limit(120s)

  // The last three have cases, which go one, two and four deep.
  finds = jumble(each(0, 10, 42, 96), 12, [:pubis])
  tab = open_with(finds.map(find => confirmed("F{find.id.zero_pad(2)}", find.fragment)))
  numbers = Census.of(finds).specimens.map(find => "F{find.id.zero_pad(2)}")
  expect Set.of(tab.texts(css(".specimen b"))) == Set.of(numbers)

  // A case that's been folded stays so when the count changes, so folding can't hide any either.
  open_case = ".evidence > details[open]"
  for _ in 0..tab.count(css(open_case)) {
    tab.click(css("{open_case}:not({open_case} ~ *) > summary"))
  }

  expect tab.texts(css(".specimen b")).sorted() == numbers
  for number in numbers {
    tab.click(css(".specimen:not(details *)", showing: number))
    expect on_bench(tab) == number
  }
}

test "a search that gave up doesn't say that its count is enough" {
  finds = numbered([
    piece(:femur, :left, 0, 0),
    piece(:femur, :unknown, 0, 1),
    piece(:femur, :unknown, 1, 2),
    piece(:femur, :left, 2, 2),
  ])

  expect sufficiency_text(Census.of(finds, budget: 0))
    == "The closest fit that was found takes 2 skeletons, so the fewest may be as high as that."
}

test "the search can give up on only 15 fragments, and then the page says so" {
  tab = open_with(jumble(4300, 15, [:sacrum]).map(find => confirmed("S{find.id}", find.fragment)))
  expect headline(tab) == "At least 9 animals" and tab.count(css(".herd .animal")) == 9
  expect tab.texts(css(".sufficiency"))
    == ["The closest fit that was found takes 11 skeletons, so the fewest may be as high as that."]
  tab.click("Skeletons")
  expect tab.count(css(".mount")) == 11
}

test "a difference of genus is given as the reason, and each specimen has its genus" {
  tab = open_with([
    confirmed("A", piece(:femur, :left, 0, 0), genus: "Allosaurus"),
    confirmed("B", piece(:femur, :left, 4, 4), genus: "Ceratosaurus"),
  ])

  expect tab.is_visible("Why no fewer than 2")
  expect tab.texts(css(".specimen"))
    == ["A Allosaurus Left femur 7–9 m", "B Ceratosaurus Left femur 7–9 m"]
  expect tab.texts(css(".plus")) == ["plus more, which can't be any of those: their genera differ"]
}

test "if one genus is argued by cases, every specimen is listed above them" {
  tab = open_with([
    confirmed("small", piece(:femur, :left, 0, 0, low: 6, high: 8), genus: "Yi"),
    confirmed("either", piece(:femur, :left, 0, 1, low: 6, high: 11), genus: "Yi"),
    confirmed("large", piece(:femur, :left, 1, 1, low: 9, high: 11), genus: "Yi"),
    confirmed("other", piece(:ulna, :left, 1, 1, low: 6, high: 11), genus: "Mei"),
  ])

  expect headline(tab) == "At least 4 animals" and tab.texts(css(".apart > h3")) == ["Yi", "Mei"]
  expect tab.texts(css(".cited b")) == ["small", "either", "large", "other"]
}

test "specimens that are apart for several reasons are all in sight, with those reasons" {
  tab = open_with([
    confirmed("A", piece(:femur, :left, 0, 0, low: 8), genus: "Allosaurus"),
    confirmed("C", piece(:tibia, :left, 0, 4, low: 6, high: 8), genus: "Ceratosaurus"),
    confirmed("U", piece(:femur, :left, 0, 0)),
  ])

  expect headline(tab) == "At least 3 animals" and tab.texts(css(".specimen b")) == ["A", "C", "U"]
  expect tab.texts(css(".apart > h3")) == ["Allosaurus", "Ceratosaurus", "Any genus"]
  expect tab.texts(css(".plus")).map(it => "{it.cut(':').1 else ""}")
    == [" their genera differ", " their sizes don't meet, or they have the same portion of a bone"]
}

test "an open genus is argued both ways" {
  tab = open_with([
    confirmed("A", piece(:femur, :left, 0, 0), genus: "Allosaurus"),
    confirmed("U", piece(:femur, :left, 0, 1)),
    confirmed("V", piece(:femur, :left, 1, 2)),
    confirmed("W", piece(:femur, :left, 2, 3)),
    confirmed("C", piece(:femur, :left, 3, 3), genus: "Ceratosaurus"),
  ])

  expect headline(tab) == "At least 3 animals"
  expect tab.texts(css(".cited b")) == ["A", "U", "V", "W", "C"]
  expect tab.has_text(css(".doubt"), "The genus of V is open")
  expect tab.texts(css("summary"))
    == ["If it's Allosaurus: 3 animals", "If it isn't Allosaurus: 3 animals"]
  expect tab.count(css(".case .specimen")) == 6
    and tab.count(css(".case .genus", showing: "Not ")) == 1
}

test "sideless specimens that each need a side say why" {
  tab = open_with([
    confirmed("A", piece(:femur, :unknown, 0, 0), genus: "Allosaurus"),
    confirmed("C", piece(:femur, :unknown, 4, 4), genus: "Ceratosaurus"),
    confirmed("U", piece(:femur, :unknown, 0, 4)),
    confirmed("V", piece(:femur, :left, 0, 4)),
    confirmed("W", piece(:femur, :right, 0, 4)),
  ])

  expect headline(tab) == "At least 3 animals" and tab.texts(css(".group h3")) == ["3 animals"]
  expect tab.texts(css(".specimen b")) == ["A", "C", "U", "V", "W"]
  expect tab.texts(css(".why")) == [
    "No two of these 5 could be from the same side of one animal: their genera differ, or they have "
      + "the same portion of a bone, or they're a left and a right. An animal has only two sides.",
  ]
}
