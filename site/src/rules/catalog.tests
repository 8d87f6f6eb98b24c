import json
import ./examples { Sketch, piece }

fn catalog_of(numbers: [Str]) -> Catalog {
  var catalog = Catalog("Test pit")
  for number in numbers { catalog.add(Entry { number }) }
  catalog
}

test "a number can't be blank, or used twice in any case" {
  expect catalog_of(["A-1", "a-1"]) fails Refusal.number_taken
  expect catalog_of([" "]) fails Refusal.no_number
}

test "only confirmed entries are finds" {
  var catalog = catalog_of(["A-1", "A-2", "A-3"])
  femur = piece(:femur, :left, 0, 1)
  catalog.set_status("A-1", :set_aside)
  catalog.set_status("A-3", :confirmed(femur))
  catalog.set_status("A-4", :confirmed(femur))
  expect finds_in(catalog.entries()) == [Find { id: 2, fragment: femur }]
  catalog.remove(Entry { number: "A-2" })
  expect finds_in(catalog.entries()) == [Find { id: 1, fragment: femur }]
}

test "saved text that lists a number twice isn't read" {
  saved = json.encode(catalog_of(["A-1", "A-2"]))
  expect json.try_decode<Catalog>(saved) == catalog_of(["A-1", "A-2"])
  expect json.try_decode<Catalog>(saved.replace("A-2", "A-1")) is none
}

test "a merge that would overfill the catalog adds nothing" {
  var catalog = catalog_of(["A-1"])
  numbers = List.filled_by(max_entries, i => "B-{i}")
  expect catalog.merge(catalog_of(numbers.map(number => number[..]))) fails Refusal.full
  expect catalog.entries().size == 1
}

test "a merge adds the new numbers in order, up to the very last place" {
  var catalog = catalog_of(["B-1"])
  catalog.set_status("b-1", :set_aside)
  numbers = List.filled_by(max_entries, i => "B-{i}")
  catalog.merge(catalog_of(numbers.map(number => number[..])))
  expect catalog.entries()[..3] == [
    Entry { number: "B-1", status: :set_aside },
    Entry { number: "B-0" },
    Entry { number: "B-2" },
  ]
  expect catalog.entries().size == 2000
  expect catalog.add(Entry { number: "C" }) fails Refusal.full
}

test "no two ways to write one number are both added, one at a time or from another catalog" {
  var spellings = List<Text>()
  for letter in ["Ö", "ö", "O\u{308}", "o\u{308}"] {
    for space in ["", " ", "\u{a0}", "\u{3000}", "\u{feff}"] {
      spellings.append(["{space}{letter}-1", "{letter}-1{space}"])
    }
  }

  for first in spellings {
    for second in spellings {
      expect catalog_of([first, second]) fails Refusal.number_taken
      var catalog = catalog_of([first])
      catalog.merge(catalog_of([second, "O-1"]))
      expect catalog == catalog_of([first, "O-1"])
    }
  }
}

test "a catalog that was saved with two ways to write a number is still read" {
  saved = json.encode(catalog_of(["1-1", "2-1"])).replace("1-1", "Ö-1").replace("2-1", "ö-1")
  var catalog = json.decode<Catalog>(saved)
  catalog.remove(Entry { number: "ö-1" })
  expect catalog.entries() == [Entry { number: "Ö-1" }]
}

test "a catalog that was saved before there were genera is read, all undetermined" {
  saved = `{"name":"Pit","filed":{"a":{"number":"A","note":"","width":210,"status":{"confirmed":`
    + `{"bone":"femur","side":"left","portions":{"first":0,"last":4},"lengths":{"low":14,"high":18}}}}}}`
  expect json.decode<Catalog>(saved).entries() == [
    Entry { number: "A", width: 210, status: :confirmed(piece(:femur, :left, 0, 4)), genus: none },
  ]
}

test "an entry that the last version saved keeps everything but a genus that names none" (
  sketch: Sketch,
  note: Text,
  width: Width?,
) {
  status = each(Status.waiting, :set_aside, :confirmed(sketch.fragment()))
  (saved, genus): (Text?, Genus?) = each((none, none), ("Nanosaurus", "Nanosaurus"), ("Na", none))
  entry = json.encode(EntryV1 { number: "A", note, width, status, genus: saved })
  expect json.decode<Catalog>(`{"name":"Pit","filed":{"a":` + entry + "}}").entries()
    == [Entry { number: "A", note, width, status, genus }]
}
