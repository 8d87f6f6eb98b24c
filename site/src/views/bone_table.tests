import test_tabs { BrowserTab, becomes_true, css, open_tab }
import ../pages { confirmed, headline, on_bench, open_with }
import ../rules/catalog { Entry }
import ../rules/examples { nth_genus, piece }
import ../rules/fragment { Fragment, Side }
import ../rules/bones { Bone }

with test_tabs

const left_femur = piece(:femur, :left, 0, 4)
const right_femur = piece(:femur, :right, 0, 4)
const right_tibia = piece(:tibia, :right, 0, 4)
const head = piece(:femur, :left, 0, 0)

fn open_bones(entries: [Entry]) -> BrowserTab {
  tab = open_with(entries)
  tab.click("Bones")
  tab
}

// They're numbered from A1.
fn entries_of(fragments: [Fragment]) -> List<Entry> {
  List.filled_by(fragments.size, i => confirmed("A{i + 1}", fragments[i]))
}

fn table_of(tab: BrowserTab) -> List<Text> {
  tab.texts(css(".bones td")).chunks(6).map(cells => cells.join("|"))
}

fn listed(tab: BrowserTab) -> List<Text> { tab.texts(css(".bone-entries b")) }

const femurs_and_tibias =
  entries_of([right_tibia, left_femur, right_femur, left_femur, right_tibia, left_femur])

test "each bone has a row, and the total leaves Animals blank" {
  tab = open_bones(femurs_and_tibias)
  expect tab.texts(css("[role=tab]")) == ["Identify", "Skeletons", "Catalog", "Bones"]
  expect tab.texts(css(".bones th")) == ["Bone", "Left", "Right", "Side unknown", "All", "Animals"]
  expect table_of(tab) == ["Femur|3|1|0|4|3", "Tibia|0|2|0|2|2", "Total|3|3|0|6|"]
}

test "a bone lists its entries, and one of them can be corrected at the bench" {
  tab = open_bones(femurs_and_tibias)
  expect listed(tab).is_empty()
  tab.click("Femur")
  expect listed(tab) == ["A2", "A3", "A4", "A6"] and tab.is_focused(css("#bone-entries"))
  expect tab.count(css(".left-out")) == 0
  tab.click(css(".bone-entries button", showing: "A4"))
  expect on_bench(tab) == "A4"
  tab.press("r")
  tab.click("Save changes")
  tab.click("Bones")
  expect table_of(tab)[0] == "Femur|2|2|0|4|2"
  expect tab.texts(css(".bone-entries .kind"))
    == ["Left femur", "Right femur", "Right femur", "Left femur"]
  tab.click("Undo")
  expect table_of(tab)[0] == "Femur|3|1|0|4|3"
  tab.click("Tibia")
  expect listed(tab) == ["A1", "A5"]
}

test "a bone's list is in the catalog's order, and goes when its row does" {
  tab = open_bones([
    confirmed("Z", left_femur),
    Entry { number: "S", note: "Left femur", status: :set_aside },
    confirmed("B", piece(:femur, :unknown, 0, 4, low: 6, high: 8)),
    confirmed("T", right_tibia, genus: "Yi"),
  ])

  tab.click("Femur")
  expect listed(tab) == ["Z", "B"]
  tab.click("Yi 1")
  expect table_of(tab)[0] == "Tibia|0|1|0|1|1" and tab.count(css(".bone-entries")) == 0
}

test "an entry of unknown side goes with whichever side has fewer" {
  (unknown, row) = each((1, "Femur|2|0|1|3|2"), (3, "Femur|2|0|3|5|3"))
  tab = open_bones(entries_of([head, head] + List.filled(unknown, piece(:femur, :unknown, 0, 0))))
  expect table_of(tab)[0] == row
}

test "one entry of unknown side is an animal" {
  tab = open_bones(entries_of([piece(:humerus, :unknown, 0, 4)]))
  expect table_of(tab) == ["Humerus|0|0|1|1|1", "Total|0|0|1|1|"]
}

test "the sacrum has no sides, and an entry is in the table only while it's confirmed" {
  sacrum = piece(:sacrum, :midline, 0, 4)
  tab = open_bones(
    entries_of([sacrum, sacrum, piece(:maxilla, :left, 0, 4)]) + [
      Entry { number: "S", note: "Right tibia", status: :set_aside },
      Entry { number: "W", note: "Left femur, head", width: 210 },
    ]
  )

  before: List<Text> = ["Maxilla|1|0|0|1|1", "Sacrum|–|–|–|2|2", "Total|1|0|0|3|"]
  expect table_of(tab) == before
  tab.click("Identify")
  tab.click("Confirm")
  tab.click("Bones")
  expect table_of(tab) == [before[0], before[1], "Femur|1|0|0|1|1", "Total|2|0|0|4|"]
  tab.click("Undo")
  expect table_of(tab) == before
}

test "size plays no part in Animals, though it does in the count" {
  tab = open_bones(entries_of([piece(:tibia, :left, 0, 4, low: 6, high: 8), right_tibia]))
  expect table_of(tab)[0] == "Tibia|1|1|0|2|1" and headline(tab) == "At least 2 animals"
  expect tab.has_text(css(".bones"), "Size and genus play no part in it.")
}

test "two entries that could be parts of one bone aren't two animals" {
  tab = open_bones(entries_of([head, piece(:femur, :left, 4, 4)]))
  expect table_of(tab)[0] == "Femur|2|0|0|2|1" and headline(tab) == "At least 1 animal"
  expect tab.has_text(css(".bones"), "never count as two animals")
  tab.click("Femur")
  expect listed(tab) == ["A1", "A2"]
  expect tab.texts(css("li:has(> .left-out) b")) == ["A2"]
  expect tab.is_visible("Left out of Animals, since it could be one bone with A1.")
}

const mixed_femurs = [
  confirmed("A1", left_femur, genus: "Allosaurus"),
  confirmed("C", left_femur, genus: "Ceratosaurus"),
  confirmed("U", right_femur),
  confirmed("A2", left_femur, genus: "Allosaurus"),
]

test "while a genus is chosen, the table has just its entries" {
  tab = open_bones(mixed_femurs)
  expect table_of(tab)[0] == "Femur|3|1|0|4|3"
  tab.click("Allosaurus 2")
  expect tab.texts(css(".bones h2")) == ["Bones of Allosaurus"]
  expect table_of(tab) == ["Femur|2|0|0|2|2", "Total|2|0|0|2|"]
  tab.click("Femur")
  expect listed(tab) == ["A1", "A2"]
  tab.click("Back to the whole count")
  expect listed(tab) == ["A1", "C", "U", "A2"]
  expect tab.texts(css(".bones h2")) == ["Bones of the whole quarry"]
  expect table_of(tab) == ["Femur|3|1|0|4|3", "Total|3|1|0|4|"]
}

test "the table follows another tab" {
  tab = open_bones(
    femurs_and_tibias + [Entry { number: "W", note: "Left femur, head", width: 210 }]
  )
  open_tab("/").click("Confirm")
  expect table_of(tab)[0] == "Femur|4|1|0|5|4"
}

test "with nothing confirmed, there's no table" {
  tab = open_bones(List.filled(each(0, 1), Entry { number: "W", note: "Left femur" }))
  expect tab.count(css("table")) == 0 and tab.has_text(css(".bones"), "Nothing is confirmed")
}

test "2,000 entries have commas, and on a phone every column and screen is in sight" {
  set_time_limit(120s)
  bones = Bone.all.filter(bone => bone.is_paired)[1..]
  tab = open_bones(List.filled_by(2000, i => {
    whole = piece(bones[i / 20 % 10], [Side.left, :right][i / 200 % 2], 0, 4)
    confirmed("A{i}", whole, genus: nth_genus(i % 20))
  }))

  lines = table_of(tab)
  expect lines.size == 11 and lines[..10].all(line => line.ends_with("|100|100|0|200|100"))
  expect lines[9].starts_with("Metatarsal III|") and lines[10] == "Total|1,000|1,000|0|2,000|"
  for width in [360, 320] {
    tab.resize(width, 740)
    expect not tab.overflows_horizontally(css("html"))
    expect not tab.overflows_horizontally(css("[role=tablist]"))
    expect not tab.overflows_horizontally(css(".bones :has(> table)"))
    expect tab.bounding_box("Undo").y == tab.bounding_box("Redo").y
    headers = tab.bounding_boxes(css(".bones th"))
    expect headers.size == 6
      and headers.all(box => box.x >= 0.0 and box.width > 20.0 and box.x + box.width <= F64(width))
  }
}

test "a long list can be scrolled to its end" {
  set_time_limit(120s)
  tab = open_bones(entries_of(List.filled_by(200, i => piece(:femur, :left, i % 5, i % 5))))
  expect table_of(tab)[0] == "Femur|200|0|0|200|40"
  tab.click("Femur")
  expect tab.is_visible("Femur: 200 entries") and listed(tab)[..2] == ["A1", "A2"]
  tab.scroll_by(css("#bone-entries"), 0.0, 9000.0)
  expect becomes_true(10s, () => listed(tab).last() == "A200")
  tab.click(css(".bone-entries button", showing: "A200"))
  expect on_bench(tab) == "A200"
}
