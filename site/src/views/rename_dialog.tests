import test_tabs { BrowserTab, css, open_tab, role }
import ../pages { confirmed, headline, listed_genera, offered_genera, open_with, pick }
import ../rules/catalog { Entry }
import ../rules/catalog_csv { read_catalog }
import ../rules/examples { piece }

with test_tabs

const misspelled = [
  confirmed("A", piece(:femur, :left, 0, 0), genus: "Allosaurus"),
  confirmed("B", piece(:femur, :left, 4, 4), genus: "Alosaurus"),
  Entry {
    number: "W",
    note: "Right tibia, cnemial crest",
    width: 220,
    status: :set_aside,
    genus: "Alosaurus",
  },
  Entry { number: "X", note: "Left ulna, olecranon", width: 85 },
]

fn fill_in(tab: BrowserTab, from: Str, to: Str) {
  pick(tab, "Rename a genus…")
  tab.type("Genus to rename", from)
  tab.type("New name", to)
}

fn rename(tab: BrowserTab, from: Str, to: Str) {
  fill_in(tab, from, to)
  tab.click("Rename")
}

fn downloaded(tab: BrowserTab) -> List<Entry> {
  pick(tab, "Download as CSV")
  read_catalog("Pit", (tab.downloads().last() else panic("it was downloaded")).text()).entries()
}

fn genera_saved(tab: BrowserTab) -> List<Text> { downloaded(tab).map(entry => entry.genus else "") }

test "renaming to another genus merges them, and one Undo takes it all back" {
  tab = open_with(misspelled)
  expect headline(tab) == "At least 2 animals" and downloaded(tab) == misspelled
  rename(tab, "Alosaurus", "allosaurus")
  expect tab.is_visible("Alosaurus is now Allosaurus. The count fell to 1 animal.")
  expect genera_saved(tab) == ["Allosaurus", "Allosaurus", "Allosaurus", ""]
  expect listed_genera(tab) == ["Allosaurus 1"]
    and offered_genera(tab) == ["Undetermined", "Allosaurus"]
  tab.click("Undo")
  expect headline(tab) == "At least 2 animals" and downloaded(tab) == misspelled
  expect tab.is_disabled("Undo")
}

test "renaming to a blank makes them undetermined" {
  tab = open_with(misspelled)
  rename(tab, "Alosaurus", each("", "indet."))
  expect tab.is_visible("Alosaurus is now Undetermined. The count fell to 1 animal.")
  expect genera_saved(tab) == ["Allosaurus", "", "", ""]
}

test "a new name keeps the count, and a refused or unchanged one changes nothing" {
  tab = open_with(misspelled)
  rename(tab, "Alosaurus", "Allosaurus fragilis")
  expect tab.texts(role(:alert)) == ["A genus is one word of 2 to 40 letters, from A to Z."]
  tab.type("New name", "ALOSAURUS")
  tab.click("Rename")
  expect tab.is_visible("Alosaurus keeps its name.") and tab.is_disabled("Undo")
  rename(tab, "Alosaurus", "Abelisaurus")
  expect tab.is_visible("Alosaurus is now Abelisaurus.")
  expect listed_genera(tab) == ["Abelisaurus 1", "Allosaurus 1"]
}

test "a form keeps what was filled in by hand, and takes the new name" {
  tab = open_with([Entry { ..misspelled[2], status: :waiting }])
  tab.click("Left")
  rename(tab, "Alosaurus", "Allosaurus")
  expect tab.value("Genus") == "Allosaurus"
    and tab.texts(css(".segmented [aria-pressed=true]")) == ["Left"]
  tab.click("Undo")
  expect tab.value("Genus") == "Alosaurus"
    and tab.texts(css(".segmented [aria-pressed=true]")) == ["Left"]
}

test "a name that was renamed away doesn't come back from an earlier form" {
  tab = open_with([misspelled[3]])
  tab.type("Genus", "Yi")
  tab.click("Confirm")
  tab.click(css(".specimen"))
  tab.click("Requeue")
  rename(tab, "Yi", "")
  expect tab.value("Genus") == ""
}

test "a genus that another tab has renamed meanwhile isn't mistaken for the next" {
  tab = open_with(misspelled)
  fill_in(tab, "Alosaurus", "Yi")
  other = open_tab("/")
  rename(other, "Alosaurus", "Mei")
  tab.click("Rename")
  expect tab.has_text(role(:alert), "No entry has that genus any more")
  expect genera_saved(other) == ["Allosaurus", "Mei", "Mei", ""]
}

test "there's nothing to rename in a quarry with no genus" {
  tab = open_with([misspelled[3]])
  tab.click("Quarry")
  expect tab.is_disabled("Rename a genus…")
}
