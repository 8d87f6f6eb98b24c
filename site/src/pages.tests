// Helpers for the page tests.
import json
import test_tabs { BrowserTab, css, open_blank_tab, role, wait }
import ./rules/catalog { Catalog, Entry, Width }
import ./rules/examples { piece }
import ./rules/fragment { Fragment }
import ./rules/genus { Genus }

pub fn open_with(entries: [Entry]) -> BrowserTab {
  var catalog = Catalog("Test pit")
  for entry in entries { catalog.add(entry) }
  tab = open_blank_tab()
  tab.store(:local, "catalog", json.encode(catalog))
  tab.visit("/")
  tab
}

pub fn confirmed(number: Str, fragment: Fragment, genus: Genus? = none) -> Entry {
  Entry { number, status: :confirmed(fragment), genus }
}

pub const known = confirmed("K", piece(:femur, :left, 0, 1))

pub fn noted(number: Str, note: Str) -> Entry { Entry { number, note, width: 210 } }

// A1 is confirmed as a left femur's head, at 7–9 m, and A2 is on the bench.
pub fn open_with_note(note: Str, width: Width = 210) -> BrowserTab {
  open_with([confirmed("A1", piece(:femur, :left, 0, 0)), Entry { number: "A2", note, width }])
}

pub fn open_from_catalog(tab: BrowserTab, number: Str) {
  tab.click("Catalog")
  tab.click(css("td .link", text: number))
}

// Opens Edit on the bench's entry, types just the fields that are given, and saves.
pub fn correct(tab: BrowserTab, note: Str? = none, width: Str? = none) {
  tab.click("Edit entry")
  if note is some(text) { tab.type("Field note", text) }
  if width is some(text) { tab.type("Greatest width, in mm", text) }
  tab.click("Save")
}

pub fn pick(tab: BrowserTab, item: Str) {
  tab.click("Quarry")
  tab.click(item)
}

pub fn drop_file(tab: BrowserTab, name: Str, bytes: [u8]) {
  tab.add_file(name, "text/csv", bytes)
  tab.drop_files(css(".drop-zone"), [name])
}

pub fn offer_file(tab: BrowserTab, name: Str, bytes: [u8]) {
  pick(tab, "Import a catalog…")
  drop_file(tab, name, bytes)
}

// A press that came too soon after "Replace quarry" would be taken for half of a double click.
pub fn import_as_the_quarry(tab: BrowserTab, name: Str, sheet: Str) {
  offer_file(tab, "{name}.csv", sheet)
  tab.click("Replace quarry")
  if tab.count(role(:button, "Replace")) == 1 {
    wait(1s)
    tab.click("Replace")
  }
}

pub fn load_the_sample(tab: BrowserTab) {
  pick(tab, "Load the sample…")
  tab.click("Replace")
}

pub fn progress(tab: BrowserTab) -> Text { tab.texts(css(".progress")).join("") }

pub fn headline(tab: BrowserTab) -> Text { tab.texts(css(".count")).join("") }

pub fn on_bench(tab: BrowserTab) -> Text { tab.texts(css(".bench h2")).join("") }

pub fn chosen_side(tab: BrowserTab) -> Text {
  tab.texts(css(".segmented [aria-pressed=true]")).join("")
}

pub fn marked_portions(tab: BrowserTab) -> List<Text> {
  tab.texts(css(".portion[aria-pressed=true]"))
}

pub fn offered_genera(tab: BrowserTab) -> List<Text> {
  tab.click("Genus")
  tab.texts(css("[role=option]"))
}

pub fn listed_genera(tab: BrowserTab) -> List<Text> { tab.texts(css(".figures li")) }
