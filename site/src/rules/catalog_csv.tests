import ./examples { Sketch, piece }
import ./suggestions { suggestions_for }

const header = "number,status,bone,side,first_portion,last_portion,min_length_m,max_length_m\n"

fn entries_in(text: Str) -> List<Entry> { read_catalog("Pit", text).entries() }

fn reason_for(text: Str) -> Text {
  _ = entries_in(text) catch problem { return problem.reason }
  "It was read."
}

test "what's written reads back the same" (sketches: List<Sketch>, width: Width?) {
  var entries: List<Entry> = [
    Entry { number: "Ä 1", note: "Broken, with a \"knob\"\nat one end", width },
    Entry { number: "007", status: :set_aside },
  ]

  for i, sketch in sketches {
    entries.push(Entry { number: "B-{i}", status: :confirmed(sketch.fragment()) })
  }

  expect entries_in(write_catalog(entries)) == entries
}

// Random text seldom has what a spreadsheet or a CSV reader would trip on.
const scraps: List<Text> = [
  "A", "1", "007", "true", "é", " ", "'", "\"", ",", ";", "|", "\t", "\n", "\r", "=", "+", "-", "@",
  "\u{feff}", "\u{a0}",
]

type Scrap = Int where 0 <= it < 20
data Row { number: List<Scrap>, note: List<Scrap>, width: Width?, sketch: Sketch?, is_aside: Bool }

// The form and the reader both trim what they're given, so a catalog's text has no outer spaces.
fn spelled(picks: [Scrap]) -> Text { picks.map(pick => scraps[pick]).join("").trim() }

fn expect_a_round_trip(entries: [Entry]) {
  var catalog = Catalog("Pit")
  for entry in entries {
    catalog.add(entry) catch _ { continue }
  }

  before = copy catalog
  downloaded = read_catalog("Pit", write_catalog(catalog.entries()))
  expect downloaded.entries() == before.entries()
  catalog.merge(downloaded)
  expect catalog == before
}

test "any catalog reads back the same, so adding its own download adds nothing" (rows: List<Row>) {
  expect_a_round_trip(rows.map(row => {
    undecided: Status = if row.is_aside { :set_aside } else { :waiting }
    status = row.sketch.map(it => Status.confirmed(it.fragment())) else undecided
    Entry { number: spelled(row.number), note: spelled(row.note), width: row.width, status }
  }))
}

test "any number and note read back the same" (number: Text, note: Text) {
  expect_a_round_trip([Entry { number: number.trim(), note: note.trim() }])
}

test "every text of up to three scraps reads back the same" {
  for a in scraps {
    for b in scraps {
      texts = (scraps + [""]).map(c => "{"{a}{b}{c}".trim()}")
      expect_a_round_trip(texts.map(text => Entry { number: text, note: text }))
    }
  }
}

test "every bone, side, run of portions and size reads back the same" {
  var entries = List<Entry>()
  for bone in Bone.all {
    for side in Side.all.filter(it => (it == :midline) != bone.is_paired) {
      for first in 0..portion_count {
        for last in first..portion_count {
          (low, high) = (shortest + entries.size % 23, shortest + entries.size / 23 % 23)
          fragment = piece(bone, side, first, last, low: min(low, high), high: max(low, high))
          entries.push(Entry { number: "{entries.size}", status: :confirmed(fragment) })
        }
      }
    }
  }

  expect entries.size == 510
  expect_a_round_trip(entries)
}

test "a cell that a spreadsheet would run is marked in the file, and only there" {
  entries = [Entry { number: "-A1", note: "=femur" }]
  expect write_catalog(entries).contains(`"'-A1","'=femur"`)
  expect entries_in(write_catalog(entries)) == entries
}

test "a note that looks like rows of its own doesn't change the separator" {
  expect_a_round_trip([
    Entry { number: "A", note: each(";\n;\n;A", "a|b\nc|d\ne|f", "a\tb\nc\td\ne\tf") },
  ])
}

test "an apostrophe that this page wouldn't have added is kept" {
  expect entries_in("number,note\n'98-12,'90s dig\n98-12,\n")
    == [Entry { number: "'98-12", note: "'90s dig" }, Entry { number: "98-12" }]
}

test "a field crew's sheet needs only numbers, and its guesses aren't confirmed" {
  expect entries_in(" Number ;Bone;Side;Note;width_mm\nA1;femur;left;head;20,6\n;;;;\nA2;;;;\n")
    == [Entry { number: "A1", note: "left femur, head", width: 21 }, Entry { number: "A2" }]
}

test "blank sides and sizes stay open, and sizes are rounded outward" {
  entries = entries_in(header + "A,confirmed,Femur,,1,2,,\nB,confirmed,sacrum,,5,5,7.4,8.1\n")
  expect entries.map(entry => entry.status) == [
    :confirmed(piece(:femur, :unknown, 0, 1, low: 2, high: 24)),
    :confirmed(piece(:sacrum, :midline, 4, 4, low: 14, high: 17)),
  ]
}

fn row_reason(row: Str) -> Text { reason_for("{header}{row}\n") }

expect reason_for("id,note\n1,femur\n").contains("one must be “number”")
expect reason_for("number\nA\na\n") == "Row 3: a is listed twice."
expect reason_for("number,note\n,femur\n") == "Row 2: it has no number."
expect reason_for("number,width_mm\nA,wide\n") == "Row 2: width_mm must be a number."
expect reason_for("number,width_mm\nA,0\n") == "Row 2: width_mm must be from 1 to 2000."
expect row_reason("A,done,,,,,,").contains("the status must be")
expect row_reason("A,confirmed,rib,,1,1,,").contains("“rib” isn't one of the bones")
expect row_reason("A,confirmed,sacrum,left,1,1,,") == "Row 2: the sacrum has no side “left”."
expect row_reason("A,confirmed,femur,left?,1,1,,") == "Row 2: the femur has no side “left?”."
expect row_reason("A,confirmed,femur,,0,1,,") == "Row 2: first_portion must be from 1 to 5."
expect row_reason("A,confirmed,femur,,3,1,,") == "Row 2: first_portion is after last_portion."
expect row_reason("A,confirmed,femur,,1,1,9,8") == "Row 2: min_length_m is more than max_length_m."
expect row_reason("A,confirmed,femur,,1,1,9,80") == "Row 2: max_length_m must be from 1 to 12."

test "a file can have 2,000 entries, and no more" {
  sheet = "number\n{List.filled_by(2000, i => "A{i}\n").join("")}"
  expect entries_in(sheet).size == 2000
  expect reason_for("{sheet}B\n") == "Row 2002: a catalog can have only 2000 entries."
}

test "any text is read or refused" (text: Text) {
  expect not reason_for(text).is_empty() and not row_reason(text).is_empty()
}

test "a row about a bone that isn't counted keeps the status that the file gives it" {
  sheet =
    "number,note,status,bone,first_portion,last_portion\nA,Rib,,,,\nB,Rib,confirmed,ulna,3,3\n"
  expect entries_in(sheet).map(entry => entry.status)
    == [:waiting, :confirmed(piece(:ulna, :unknown, 2, 2, low: 2, high: 24))]
}

test "a row's bone doesn't hide which metatarsal its note says it is" {
  sheet = "number,bone,side,note\nA,metatarsal,left,Metatarsal II\nB,femur,left,Under a rib\n"
  expect entries_in(sheet).map(entry => suggestions_for(entry).map(it => it.fragment.bone))
    == [[], [:femur]]
}

// It drops needless quotes, and writes whatever looks like a number as that number.
fn saved_by_a_spreadsheet(text: Str) -> Text {
  var out = csv.Writer.for_programs(',')
  for row in csv.rows(text, ',') {
    out.write_row(row.map(written => written.to_float().map(number => "{number}") else written))
  }

  out.take_text()
}

test "a download keeps its catalog numbers when a spreadsheet saves it" {
  entries = ["007", "7", "1.10", "1E5", "98-12", "'98-12", "CW-001"].map(number => Entry { number })
  expect entries_in(saved_by_a_spreadsheet(write_catalog(entries[..1]))) == entries[..1]
  expect entries_in(saved_by_a_spreadsheet(write_catalog(entries))) == entries
}

test "a genus is the last column, and reads back for an entry of any status" {
  entries = [
    Entry { number: "A", status: :confirmed(piece(:femur, :left, 0, 0)), genus: "Allosaurus" },
    Entry { number: "W", status: :set_aside, genus: "Alosaurus" },
    Entry { number: "X", genus: "True" },
    Entry { number: "Y", note: "Torvosaurus left ulna" },
  ]

  written = write_catalog(entries)
  expect csv.rows(written, ',').map(row => row[10..].join(","))
    == ["genus", "Allosaurus", "Alosaurus", "True", ""]
  expect entries_in(written) == entries
}

test "a download from before there were genera reads as it did" {
  downloaded = read_catalog(
    "Pit",
    "\u{feff}number,note,width_mm,status,bone,side,first_portion,last_portion,min_length_m,"
      + "max_length_m\r\n\"'007\",,,waiting,,,,,,\r\n",
  )

  expect downloaded.entries() == [Entry { number: "007" }]
  var catalog = Catalog("Pit")
  catalog.add(Entry { number: "007", genus: "Allosaurus" })
  catalog.merge(downloaded)
  expect catalog.entries() == [Entry { number: "007", genus: "Allosaurus" }]
}

expect entries_in("number,Genus\nA, ALLOSAURUS \nB,indet.\n")
  == [Entry { number: "A", genus: "Allosaurus" }, Entry { number: "B" }]

expect reason_for("number,genus\nA,Allosaurus\nB,Allosaurus/Torvosaurus\n")
  == "Row 3: “Allosaurus/Torvosaurus” is refused. A genus is one word of 2 to 40 letters, from A to Z."

fn sheet_with_width(written: Str) -> Text {
  "number,note,width_mm\nA,Left pubis boot,\"{written}\"\n"
}

const unclear_width =
  "Row 2: width_mm has three digits after a comma, which could be thousands or decimals."

expect reason_for(sheet_with_width("1,200")) == unclear_width
expect entries_in(sheet_with_width("1200"))[0].width == 1200
expect entries_in(sheet_with_width("210,5"))[0].width == 211

test "a width is read as it was meant or refused, however it's written" (width: Width) {
  grouped = width.with_commas()
  for written in [
    grouped,
    "+{grouped}",
    " {grouped} ",
    "{grouped}e0",
    "{grouped}.0",
    "{width},000",
  ] {
    if written.has(',') {
      expect (written, reason_for(sheet_with_width(written))) == (written, unclear_width)
    } else {
      expect entries_in(sheet_with_width(written))[0].width == width
    }
  }

  for decimals in [",0", ",25", ",2500", ".250"] {
    expect entries_in(sheet_with_width("{width}{decimals}"))[0].width == width
  }
}
