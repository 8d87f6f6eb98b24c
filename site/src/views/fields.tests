import test_tabs { css, open_tab, role }
import ../pages {
  confirmed, correct, headline, offered_genera, on_bench, open_from_catalog, open_with,
}
import ../rules/catalog { Entry }
import ../rules/examples { piece }

with test_tabs

const a = confirmed("A", piece(:femur, :left, 0, 0), genus: "Allosaurus")
const b = confirmed("B", piece(:femur, :left, 4, 4))

const w = Entry {
  number: "W",
  note: "Right tibia, cnemial crest",
  width: 220,
  genus: "Torvosaurus",
}

const x = Entry { number: "X", note: "Torvosaurus left ulna, olecranon", width: 85 }

test "a new genus raises the count, as forecast, and is still there after a reload" {
  tab = open_with([a, b])
  open_from_catalog(tab, "B")
  expect headline(tab) == "At least 1 animal" and tab.is_disabled("Save changes")
  tab.type("Genus", " ceratosaurus ")
  expect tab.is_visible("The count would rise to 2.") and headline(tab) == "At least 1 animal"
  tab.click("Save changes")
  expect tab.is_visible("B is confirmed. The count rose to 2 animals.")
  tab.click(css(".specimen", showing: "Ceratosaurus"))
  expect tab.value("Genus") == "Ceratosaurus" and tab.is_disabled("Save changes")
  tab.reload()
  expect headline(tab) == "At least 2 animals"
  expect tab.texts(css(".specimen .genus")) == ["Allosaurus", "Ceratosaurus"]
}

test "the same genus in capitals, or none, is no second animal" {
  tab = open_with([a, Entry { ..b, genus: "Ceratosaurus" }])
  open_from_catalog(tab, "B")
  tab.type("Genus", each("ALLOSAURUS", "Indet."))
  expect tab.is_visible("The count would fall to 1.")
  tab.click("Save changes")
  expect headline(tab) == "At least 1 animal"
}

test "a name that's refused says why, and can't be saved even by a key" {
  tab = open_with([a, b])
  saved = tab.stored(:local, "catalog")
  open_from_catalog(tab, "B")
  tab.click("lower shaft")
  tab.type("Genus", each("Allosaurus fragilis", "X"))
  expect tab.is_visible("A genus is one word of 2 to 40 letters, from A to Z.")
  expect tab.is_visible("Correct the genus first.") and tab.is_disabled("Save changes")
  tab.press_in(css("#bench"), "c")
  expect tab.stored(:local, "catalog") == saved
}

test "the letters of a name aren't shortcuts" {
  tab = open_with([a, x, w])
  for key in ["c", "a", "s"] { tab.press_in("Genus", key) }
  expect on_bench(tab) == "W" and tab.is_visible("Test pit · 1 of 3 fragments examined")
}

test "the form offers the genera of entries of any status, and narrows them as one is typed" {
  tab = open_with([Entry { ..w, status: :set_aside }, a, x])
  expect offered_genera(tab) == ["Undetermined", "Allosaurus", "Torvosaurus"]
  tab.type("Genus", "to")
  expect tab.texts(css("[role=option]")) == ["Torvosaurus"]
  tab.click(role(:option, "Torvosaurus"))
  expect tab.value("Genus") == "Torvosaurus" and tab.is_visible("The count would rise to 2.")
  expect offered_genera(tab).size == 3
  tab.click(role(:option, "Undetermined"))
  expect tab.value("Genus") == "" and tab.is_visible("The count would stay at 1.")
}

test "a form starts from its entry's genus, which requeuing keeps" {
  tab = open_with([a, x, w])
  expect headline(tab) == "At least 1 animal"
    and tab.texts(css("[data-prospect=would_raise] b")) == ["W"]
  expect on_bench(tab) == "W" and tab.value("Genus") == "Torvosaurus"
  tab.click("Confirm")
  expect headline(tab) == "At least 2 animals" and on_bench(tab) == "X"
  expect tab.value("Genus") == "" and tab.attribute("Genus", "placeholder") == "Undetermined"
  open_from_catalog(tab, "W")
  tab.click("Requeue")
  tab.reload()
  expect headline(tab) == "At least 1 animal" and tab.value("Genus") == "Torvosaurus"
}

test "setting aside and correcting keep the genus, and don't save one that's only typed" {
  tab = open_with([w])
  tab.type("Genus", "Yi")
  correct(tab, width: "200")
  expect tab.value("Genus") == "Yi"
  tab.click("Set aside")
  tab.reload()
  open_from_catalog(tab, "W")
  expect tab.value("Genus") == "Torvosaurus"
}

test "a genus that another tab saves is kept when this one sets the entry aside" {
  tab = open_with([x])
  other = open_tab("/")
  tab.click("Right")
  other.type("Genus", "Yi")
  other.click("Confirm")
  open_from_catalog(tab, "X")
  tab.click("Set aside")
  open_from_catalog(other, "X")
  expect other.value("Genus") == "Yi" and headline(other) == "No animals yet"
}
