import test_tabs { css, open_tab }
import ../pages { confirmed, headline, listed_genera, open_with }
import ../rules/bones { Bone }
import ../rules/catalog { Entry }
import ../rules/examples { jumble, nth_genus, piece }
import ../rules/fragment { Side }
import ../rules/sample { sample_catalog }

with test_tabs

const head = piece(:femur, :left, 0, 0)

fn two_genera_and(heads: Int) -> List<Entry> {
  List.filled_by(heads, i => confirmed("U{i}", head)) + [
    confirmed("H", piece(:humerus, :left, 0, 4), genus: "Ceratosaurus"),
    confirmed("T", piece(:tibia, :left, 0, 4), genus: "Allosaurus"),
  ]
}

test "there's no list until a confirmed fragment has a genus" {
  tab = open_with([confirmed("A", head), Entry { number: "W", genus: "Torvosaurus" }])
  expect tab.count(css(".figures")) == 0
  tab.click("Skeletons")
  expect tab.texts(css(".mount h3")) == ["Animal 1 7–9 m"]
}

test "undetermined fragments join the animals that have room" {
  tab = open_with(two_genera_and(2))
  expect headline(tab) == "At least 2 animals"
    and listed_genera(tab) == ["Allosaurus 1", "Ceratosaurus 1"]
}

test "one that has no room is one more of any genus, in a skeleton of its own" {
  tab = open_with(two_genera_and(3))
  expect headline(tab) == "At least 3 animals"
  expect listed_genera(tab) == ["Allosaurus 1", "Ceratosaurus 1", "1 more of any genus"]
  tab.click("Skeletons")
  expect tab.texts(css(".mount .genus")).sorted() == ["Allosaurus", "Ceratosaurus", "Undetermined"]
}

test "an undetermined fragment is drawn in the one skeleton that has room" {
  tab = open_with([
    confirmed("A", piece(:femur, :left, 0, 0, low: 8), genus: "Allosaurus"),
    confirmed("C", piece(:tibia, :left, 0, 4, low: 6, high: 8), genus: "Ceratosaurus"),
    confirmed("U", piece(:femur, :left, 0, 0, low: 8)),
  ])

  expect listed_genera(tab) == ["Allosaurus 1", "Ceratosaurus 1"]
  tab.click("Skeletons")
  expect tab.texts(css(".mount h3")) == ["Animal 1 Allosaurus 4–9 m", "Animal 2 Ceratosaurus 4 m"]
  tab.click("2 fragments")
  expect tab.texts(css(".parts li")) == ["C: Left tibia, complete", "U: Left femur, head"]
}

test "choosing a genus shows its own specimens, and there's a way back" {
  tab = open_with(two_genera_and(3))
  tab.click("Ceratosaurus 1")
  expect tab.texts(css(".evidence h2")) == ["Why no fewer than 1 Ceratosaurus"]
  expect tab.texts(css(".specimen")) == ["H Ceratosaurus Left humerus 7–9 m"]
  expect tab.is_visible(
    "No more are needed. Every confirmed fragment of Ceratosaurus fits into 1 skeleton."
  )
  tab.click(each("Back to the whole count", "Ceratosaurus 1"))
  expect tab.is_visible("Why no fewer than 3")
    and tab.texts(css(".specimen b")) == ["U0", "U1", "U2"]
}

test "the whole count's evidence comes back when the chosen genus leaves the list" {
  tab = open_with(two_genera_and(3))
  tab.click("Ceratosaurus 1")
  tab.click(css(".specimen"))
  tab.click("Set aside")
  expect listed_genera(tab) == ["Allosaurus 1", "2 more of any genus"]
    and tab.is_visible("Why no fewer than 3")
}

test "when the search gives up on a genus, the count is still the sum, and the page says so" {
  sacra =
    jumble(4300, 15, [:sacrum]).map(find => confirmed("S{find.id}", find.fragment, genus: "Yi"))
  tab = open_with(sacra + [confirmed("A", head, genus: "Mei")])
  expect headline(tab) == "At least 10 animals" and listed_genera(tab) == ["Yi 9", "Mei 1"]
  expect tab.texts(css(".sufficiency")) == [
    "The closest fit that was found takes 12 skeletons, so the fewest may be as high as that.",
    "The figure for Yi may be as high as 11.",
  ]

  tab.click("Yi 9")
  expect tab.texts(css(".sufficiency"))
    == ["The closest fit that was found takes 11 skeletons, so the fewest may be as high as that."]
}

test "the sample has no list, until three of its fragments are given genera" {
  expect listed_genera(open_tab("/")).is_empty()
  tab = open_with(sample_catalog().entries().map(entry => match entry.number {
    "CW-009" | "CW-035" => Entry { ..entry, genus: "Allosaurus" }
    "CW-007" => Entry { ..entry, genus: "Ceratosaurus" }
    else => entry
  }))

  expect headline(tab) == "At least 4 animals"
  expect listed_genera(tab) == ["Allosaurus 2", "Ceratosaurus 1", "1 more of any genus"]
}

test "20 genera in 2,000 entries are each counted, and can be read on a phone" {
  set_time_limit(120s)
  bones = Bone.all.filter(bone => bone.is_paired)[..10]
  tab = open_with(List.filled_by(2000, i => {
    whole = piece(bones[i / 20 % 10], [Side.left, :right][i / 200 % 2], 0, 4)
    confirmed("A{i}", whole, genus: nth_genus(i % 20))
  }))

  tab.resize(360, 740)
  expect headline(tab) == "At least 100 animals"
  expect listed_genera(tab) == List.filled_by(20, n => "{nth_genus(n)} 5")
  expect not tab.overflows_horizontally(css("html"))
    and not tab.overflows_horizontally(css(".figures"))
}

test "the longest name fits a phone on every screen" {
  tab = open_with(
    two_genera_and(1) + [confirmed("L", head, genus: "Wwwwwwwwwwwwwwwwwwwwwwwwwwwwwwwwwwwwwwww")]
  )
  tab.resize(360, 740)
  tab.click(css(".figures button", showing: "Www"))
  for screen in ["Skeletons", "Catalog", "Bones", "Identify"] {
    tab.click(screen)
    expect not tab.overflows_horizontally(css("html"))
      and not tab.overflows_horizontally(css(".figures"))
  }
}
