// Helpers for the page tests.
import json
import test_tabs { BrowserTab, css, open_blank_tab }
import ./rules/catalog { Catalog, Entry }
import ./rules/fragment { Fragment }
import ./rules/genus { Genus }

pub fn open_with(entries: [Entry]) -> BrowserTab {
  var catalog = Catalog("Test pit")
  for entry in entries { catalog.add(entry) }
  tab = open_blank_tab()
  tab.store(:local, "catalog", json.encode(catalog))
  tab.visit("/")
  tab
}

pub fn confirmed(number: Str, fragment: Fragment, genus: Genus? = none) -> Entry {
  Entry { number, status: :confirmed(fragment), genus }
}

pub fn headline(tab: BrowserTab) -> Text { tab.texts(css(".count")).join("") }

pub fn on_bench(tab: BrowserTab) -> Text { tab.texts(css(".bench h2")).join("") }

pub fn chosen_side(tab: BrowserTab) -> Text {
  tab.texts(css(".segmented [aria-pressed=true]")).join("")
}

pub fn marked_portions(tab: BrowserTab) -> List<Text> {
  tab.texts(css(".portion[aria-pressed=true]"))
}

pub fn offered_genera(tab: BrowserTab) -> List<Text> {
  tab.click("Genus")
  tab.texts(css("[role=option]"))
}

pub fn listed_genera(tab: BrowserTab) -> List<Text> { tab.texts(css(".figures li")) }
