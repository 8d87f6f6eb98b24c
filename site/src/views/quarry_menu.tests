import test_tabs { BrowserTab, css, open_tab, role }
import ../pages {
  confirmed, drop_file, headline, listed_genera, load_the_sample, marked_portions, offer_file,
  on_bench, open_with, pick, progress,
}
import ../rules/catalog { Entry }
import ../rules/catalog_csv { read_catalog }
import ../rules/examples { piece }
import ../rules/sample { sample_catalog }

with test_tabs

const two_animals = ["A", "B"].map(number => confirmed(number, piece(:femur, :left, 0, 1)))

test "a bad file changes nothing, and a good one can be added without repeating a number" {
  tab = open_with(two_animals)
  offer_file(tab, "sheet.xlsx", [0xff, 0xfe, 0])
  expect tab.has_text(role(:alert), "isn't text")
  drop_file(tab, "twice.csv", "number\nC\nC\n")
  expect tab.texts(role(:alert)) == ["Row 3: C is listed twice."]
  drop_file(tab, "June.csv", "number,note\na,Ulna\nC,Left femur head\n")
  expect tab.texts(css(".summary"))
    == ["“June” has 2 entries. Adding them would leave out 1 number that this quarry already has."]
  tab.click("Add entries")
  expect tab.is_visible("Added 1 entry.") and on_bench(tab) == "C"
  expect headline(tab) == "At least 2 animals"
}

test "a download brings back the count after a new quarry is started" {
  tab = open_with(two_animals)
  pick(tab, "Download as CSV")
  pick(tab, "Start a new quarry…")
  expect tab.is_disabled("Start")
  tab.type("Its name", "Pit 2")
  tab.click("Start")
  expect on_bench(tab) == "The catalog is empty" and headline(tab) == "No animals yet"
  tab.click("Import a catalog")
  saved = tab.downloads()[0]
  drop_file(tab, saved.name, saved.body)
  tab.click("Replace quarry")
  expect headline(tab) == "At least 2 animals"
  expect tab.is_visible("Test pit · 2 of 2 fragments examined")
}

test "adding a quarry's own download counts no fragment twice" {
  tab = open_with([confirmed("-A1", piece(:femur, :left, 0, 4))])
  pick(tab, "Download as CSV")
  pick(tab, "Import a catalog…")
  saved = tab.downloads()[0]
  drop_file(tab, saved.name, saved.body)
  tab.click("Add entries")
  expect tab.is_visible("Added 0 entries.") and headline(tab) == "At least 1 animal"
}

test "the sample replaces a quarry only when that's agreed, and it can be undone" {
  tab = open_with(two_animals)
  pick(tab, "Load the sample…")
  tab.click("Cancel")
  expect headline(tab) == "At least 2 animals"
  load_the_sample(tab)
  expect headline(tab) == "At least 3 animals"
  tab.click("Undo")
  expect headline(tab) == "At least 2 animals"
}

test "loading the sample again forgets what was half filled in" {
  tab = open_tab("/")
  tab.click("Mark all")
  load_the_sample(tab)
  expect on_bench(tab) == "CW-022" and marked_portions(tab) == ["head"]
}

fn expect_a_download_to_import(note: Str) {
  tab = open_with(two_animals + [Entry { number: "Diary", note, status: :set_aside }])
  pick(tab, "Download as CSV")
  pick(tab, "Import a catalog…")
  saved = tab.downloads()[0]
  drop_file(tab, saved.name, saved.body)
  expect tab.texts(role(:alert)) == [] and tab.has_text(css(".summary"), "has 3 entries")
}

test "a download of over 2 MB can be imported" {
  expect_a_download_to_import("x".repeat(2_000_000))
}

// A browser keeps some five million characters, and none takes more of a file than this one does.
test "the download of the largest quarry that a browser can keep can be imported" {
  set_time_limit(120s)
  expect_a_download_to_import("骨".repeat(5_200_000))
}

test "a number isn't new for an invisible space or a capital with an accent" {
  tab = open_with([confirmed("Ö-1", piece(:femur, :left, 0, 4))])
  pick(tab, "Import a catalog…")
  header = "number,status,bone,side,first_portion,last_portion"
  drop_file(tab, "June.csv", "{header}\n{each("Ö-1\u{a0}", "ö-1")},confirmed,femur,left,1,5\n")
  summary = tab.texts(css(".summary")).join("")
  tab.click("Add entries")
  expect headline(tab) == "At least 1 animal" and summary.contains("leave out 1 number")
}

const question = css("[role=alertdialog]")

fn import_one_entry(tab: BrowserTab) {
  offer_file(tab, "June.csv", "number,note\nJ-1,Left femur head\n")
}

test "an import asks before it replaces a quarry, which can be downloaded there" {
  tab = open_tab("/")
  import_one_entry(tab)
  tab.double_click("Replace quarry")
  expect tab.texts(css("[role=alertdialog] p")) == [
    "This replaces Cottonwood Wash (sample). To keep that, download it first.",
    "22 of its 200 entries have been examined.",
  ]

  tab.click("Download as CSV")
  download = tab.downloads()[0]
  expect download.name == "Cottonwood Wash (sample).csv"
  expect read_catalog("Cottonwood Wash (sample)", download.body.utf8_lossy()) == sample_catalog()
  expect tab.is_visible(question) and tab.stored(:local, "catalog") is none
  if each("decline", "agree") == "decline" {
    tab.click(css("[role=alertdialog] button", text: "Cancel"))
    tab.click("Add entries")
    expect progress(tab) == "Cottonwood Wash (sample) · 22 of 201 fragments examined"
  } else {
    tab.click("Replace")
    expect progress(tab) == "June · 0 of 1 fragment examined" and tab.count(css("dialog")) == 0
    tab.click("Undo")
    expect progress(tab) == "Cottonwood Wash (sample) · 22 of 200 fragments examined"
  }
}

test "an import replaces a quarry that has no entries at once" {
  tab = open_with([])
  import_one_entry(tab)
  tab.click("Replace quarry")
  expect progress(tab) == "June · 0 of 1 fragment examined" and tab.count(css("dialog")) == 0
}

type Replacement = by_import | by_sample | by_new_quarry

// Gets as far as the control that asks for this replacement, and returns its label.
fn prepare(tab: BrowserTab, replacement: Replacement) -> Str {
  if replacement == :by_import { import_one_entry(tab) } else { tab.click("Quarry") }
  match replacement {
    :by_import => "Replace quarry"
    :by_sample => "Load the sample…"
    :by_new_quarry => "Start a new quarry…"
  }
}

fn warns_of(tab: BrowserTab, name: Str) -> Bool {
  tab.texts(css("dialog p")).has("This replaces {name}. To keep that, download it first.")
}

// The window's shape decides which of a dialog's buttons the second click lands on.
test "no double click replaces a quarry, or dismisses the warning that it would" {
  set_time_limit(120s)
  replacement = each(Replacement.by_import, :by_sample)
  tab = open_with([Entry { number: "A" }])
  (width, height) = each((360, 250), (360, 300), (1280, 800))
  tab.resize(width, height)
  saved = tab.stored(:local, "catalog")
  tab.double_click(prepare(tab, replacement))
  expect tab.stored(:local, "catalog") == saved and warns_of(tab, "Test pit")
}

test "every way to replace a quarry names the one that's saved now, and waits for a yes" {
  set_time_limit(120s)
  replacement = Replacement.all[each(0..Replacement.all.size)]
  tab = open_with([Entry { number: "A" }])
  tab.click(prepare(tab, replacement))
  expect warns_of(tab, "Test pit")

  // Another tab opens a different quarry meanwhile.
  theirs = (tab.stored(:local, "catalog") else "").replace("Test pit", "Their pit")
  tab.store(:local, "catalog", theirs)
  expect warns_of(tab, "Their pit")
  tab.press(each("enter", "escape"))
  expect tab.stored(:local, "catalog") == theirs
}

test "however the import's question is declined, nothing changes and the file is still ready" {
  set_time_limit(120s)
  tab = open_with(two_animals)
  tab.resize(360, 250)
  saved = tab.stored(:local, "catalog")
  import_one_entry(tab)
  tab.click("Replace quarry")
  match each("escape", "enter", "double click") {
    "double click" => tab.double_click(css("[role=alertdialog] button", text: "Cancel"))
    key => tab.press(key)
  }

  expect tab.count(question) == 0 and tab.stored(:local, "catalog") == saved
  tab.click("Add entries")
  expect progress(tab) == "Test pit · 2 of 3 fragments examined"
}

test "an imported word for an unknown genus is no second animal" {
  tab = open_with([])
  offer_file(
    tab,
    "June.csv",
    "number,status,bone,side,first_portion,last_portion,min_length_m,max_length_m,genus\n"
      + "A1,confirmed,femur,left,1,1,7,9,Allosaurus\n"
      + "A2,confirmed,femur,left,5,5,7,9,{each("Indeterminate", "NA")}\n",
  )

  tab.click("Replace quarry")
  expect headline(tab) == "At least 1 animal" and listed_genera(tab) == ["Allosaurus 1"]
}
