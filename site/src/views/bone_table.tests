import test_tabs { BrowserTab, css, open_tab }
import ../pages { confirmed, headline, open_with }
import ../rules/catalog { Entry }
import ../rules/examples { nth_genus, piece }
import ../rules/fragment { Fragment, Side }
import ../rules/bones { Bone }

with test_tabs

const left_femur = piece(:femur, :left, 0, 4)
const right_femur = piece(:femur, :right, 0, 4)
const right_tibia = piece(:tibia, :right, 0, 4)
const head = piece(:femur, :left, 0, 0)

fn open_bones(entries: [Entry]) -> BrowserTab {
  tab = open_with(entries)
  tab.click("Bones")
  tab
}

// They're numbered from A1.
fn entries_of(fragments: [Fragment]) -> List<Entry> {
  List.filled_by(fragments.size, i => confirmed("A{i + 1}", fragments[i]))
}

fn table_of(tab: BrowserTab) -> List<Text> {
  tab.texts(css(".bones td")).chunks(6).map(cells => cells.join("|"))
}

const femurs_and_tibias =
  entries_of([right_tibia, left_femur, right_femur, left_femur, right_tibia, left_femur])

test "each bone has a row, and the total leaves Animals blank" {
  tab = open_bones(femurs_and_tibias)
  expect tab.texts(css("[role=tab]")) == ["Identify", "Skeletons", "Catalog", "Bones"]
  expect tab.texts(css(".bones th")) == ["Bone", "Left", "Right", "Side unknown", "All", "Animals"]
  expect table_of(tab) == ["Femur|3|1|0|4|3", "Tibia|0|2|0|2|2", "Total|3|3|0|6|"]
}

test "an entry of unknown side goes with whichever side has fewer" {
  (unknown, row) = each((1, "Femur|2|0|1|3|2"), (3, "Femur|2|0|3|5|3"))
  tab = open_bones(entries_of([head, head] + List.filled(unknown, piece(:femur, :unknown, 0, 0))))
  expect table_of(tab)[0] == row
}

test "one entry of unknown side is an animal" {
  tab = open_bones(entries_of([piece(:humerus, :unknown, 0, 4)]))
  expect table_of(tab) == ["Humerus|0|0|1|1|1", "Total|0|0|1|1|"]
}

test "the sacrum has no sides, and an entry is in the table only while it's confirmed" {
  sacrum = piece(:sacrum, :midline, 0, 4)
  tab = open_bones(
    entries_of([sacrum, sacrum, piece(:maxilla, :left, 0, 4)]) + [
      Entry { number: "S", note: "Right tibia", status: :set_aside },
      Entry { number: "W", note: "Left femur, head", width: 210 },
    ]
  )

  before: List<Text> = ["Maxilla|1|0|0|1|1", "Sacrum|–|–|–|2|2", "Total|1|0|0|3|"]
  expect table_of(tab) == before
  tab.click("Identify")
  tab.click("Confirm")
  tab.click("Bones")
  expect table_of(tab) == [before[0], before[1], "Femur|1|0|0|1|1", "Total|2|0|0|4|"]
  tab.click("Undo")
  expect table_of(tab) == before
}

test "size plays no part in Animals, though it does in the count" {
  tab = open_bones(entries_of([piece(:tibia, :left, 0, 4, low: 6, high: 8), right_tibia]))
  expect table_of(tab)[0] == "Tibia|1|1|0|2|1" and headline(tab) == "At least 2 animals"
  expect tab.has_text(css(".bones"), "Size and genus play no part in it.")
}

test "two entries that could be parts of one bone aren't two animals" {
  tab = open_bones(entries_of([head, piece(:femur, :left, 4, 4)]))
  expect table_of(tab)[0] == "Femur|2|0|0|2|1" and headline(tab) == "At least 1 animal"
  expect tab.has_text(css(".bones"), "never count as two animals")
}

const mixed_femurs = [
  confirmed("A1", left_femur, genus: "Allosaurus"),
  confirmed("C", left_femur, genus: "Ceratosaurus"),
  confirmed("U", right_femur),
  confirmed("A2", left_femur, genus: "Allosaurus"),
]

test "while a genus is chosen, the table has just its entries" {
  tab = open_bones(mixed_femurs)
  expect table_of(tab)[0] == "Femur|3|1|0|4|3"
  tab.click("Allosaurus 2")
  expect tab.texts(css(".bones h2")) == ["Bones of Allosaurus"]
  expect table_of(tab) == ["Femur|2|0|0|2|2", "Total|2|0|0|2|"]
  tab.click("Back to the whole count")
  expect tab.texts(css(".bones h2")) == ["Bones of the whole quarry"]
  expect table_of(tab) == ["Femur|3|1|0|4|3", "Total|3|1|0|4|"]
}

test "the table follows another tab" {
  tab = open_bones(
    femurs_and_tibias + [Entry { number: "W", note: "Left femur, head", width: 210 }]
  )
  open_tab("/").click("Confirm")
  expect table_of(tab)[0] == "Femur|4|1|0|5|4"
}

test "with nothing confirmed, there's no table" {
  tab = open_bones(List.filled(each(0, 1), Entry { number: "W", note: "Left femur" }))
  expect tab.count(css("table")) == 0 and tab.has_text(css(".bones"), "Nothing is confirmed")
}

test "2,000 entries have commas, and on a phone every column and screen is in sight" {
  set_time_limit(120s)
  bones = Bone.all.filter(bone => bone.is_paired)[1..]
  tab = open_bones(List.filled_by(2000, i => {
    whole = piece(bones[i / 20 % 10], [Side.left, :right][i / 200 % 2], 0, 4)
    confirmed("A{i}", whole, genus: nth_genus(i % 20))
  }))

  lines = table_of(tab)
  expect lines.size == 11 and lines[..10].all(line => line.ends_with("|100|100|0|200|100"))
  expect lines[9].starts_with("Metatarsal III|") and lines[10] == "Total|1,000|1,000|0|2,000|"
  for width in [360, 320] {
    tab.resize(width, 740)
    expect not tab.overflows_horizontally(css("html"))
    expect not tab.overflows_horizontally(css("[role=tablist]"))
    expect not tab.overflows_horizontally(css(".bones :has(> table)"))
    headers = tab.bounding_boxes(css(".bones th"))
    expect headers.size == 6
      and headers.all(box => box.x >= 0.0 and box.width > 20.0 and box.x + box.width <= F64(width))
  }
}
