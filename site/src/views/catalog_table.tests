import test_tabs { becomes_true, css }
import ../pages { confirmed, on_bench, open_with }
import ../rules/examples { piece }

with test_tabs

test "the table says what each entry is and does, and a search finds one to open" {
  tab = open_with([
    Entry { number: "W", note: "Jaw" },
    confirmed("A", piece(:femur, :left, 0, 4)),
    confirmed("B", piece(:ulna, :unknown, 0, 1, low: 2, high: 24)),
    Entry { number: "S", note: "Pebble", status: :set_aside },
  ])

  tab.click("Catalog")
  expect tab.texts(css("td .badge")) == ["Waiting", "Proves the count", "Confirmed", "Set aside"]
  expect tab.is_visible("Left femur, complete") and tab.is_visible("any size")
  expect tab.is_visible("Ulna, side unknown, olecranon to coronoid process")
  tab.type(css("input[type=search]"), "pebble")
  expect becomes_true(2s, () => tab.texts(css("td .link")) == ["S"])
  tab.click("S")
  expect on_bench(tab) == "S"
  tab.click("Requeue")
  expect tab.texts(css(".queued b")) == ["W", "S"]
}

test "the table has each entry's genus, whatever its status, and a search finds it" {
  tab = open_with([
    Entry { number: "W", genus: "Torvosaurus" },
    confirmed("A", piece(:femur, :left, 0, 4), genus: "Allosaurus"),
    Entry { number: "S", status: :set_aside, genus: "Torvosaurus" },
    Entry { number: "X" },
  ])

  tab.click("Catalog")
  expect tab.texts(css("td .genus")) == ["Torvosaurus", "Allosaurus", "Torvosaurus", "Undetermined"]
  tab.type(css("input[type=search]"), "torvo")
  expect becomes_true(2s, () => tab.texts(css("td .link")) == ["W", "S"])
}
