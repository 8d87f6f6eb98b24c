import json
import test_tabs { BrowserTab, css, open_tab, role }
import ../pages {
  confirmed, correct, headline, import_as_the_quarry, load_the_sample, on_bench, open_from_catalog,
  open_with, open_with_note, pick, progress,
}
import ../rules/catalog { Catalog }
import ../rules/catalog_csv { read_catalog, write_catalog }
import ../rules/examples { piece }
import ../rules/fragment { Lengths }
import ../rules/sample { sample_catalog }
import ../rules/wording { lengths_text }

with test_tabs

test "a new entry is refused until it's right, and then comes to the bench" {
  tab = open_with([confirmed("A-1", piece(:femur, :left, 0, 1))])
  tab.click("Add a fragment")
  tab.type("Field note", "Left femur, head")
  tab.click("Save")
  expect tab.texts(role(:alert)) == ["Give the fragment a catalog number."]
  tab.type("Catalog number", " a-1 ")
  tab.click("Save")
  expect tab.texts(role(:alert)) == ["That number is already in the catalog."]
  tab.type("Catalog number", "A-2")
  tab.type("Greatest width, in mm", "21 cm")
  tab.click("Save")
  expect tab.has_text(role(:alert), "The width must be a whole number")
  tab.type("Greatest width, in mm", "210")
  tab.click("Save")
  expect on_bench(tab) == "A-2" and tab.is_visible("The count would rise to 2.")
}

test "correcting an entry changes its suggestion, and canceling changes nothing" {
  tab = open_with([Entry { number: "A", note: "Femur, head", width: 210 }])
  tab.click("Edit entry")
  tab.type("Field note", "Ulna")
  tab.click("Cancel")
  tab.click("Edit entry")
  expect tab.value("Field note") == "Femur, head"
  tab.type("Greatest width, in mm", "105")
  tab.click("Save")
  expect tab.texts(css("output")) == ["3.5–4.5 m"]
}

test "a removed specimen leaves the count, until that's undone" {
  tab = open_with(["A", "B", "C"].map(number => confirmed(number, piece(:femur, :left, 0, 1))))
  tab.click(css("li:first-child .specimen"))
  tab.click("Edit entry")
  tab.click("Remove")
  expect headline(tab) == "At least 2 animals" and tab.texts(css(".specimen b")) == ["B", "C"]
  tab.click("Undo")
  expect headline(tab) == "At least 3 animals" and on_bench(tab) == "A"
}

const femur_head = Entry { number: "A", note: "Femur, head", width: 210 }

test "correcting a width doesn't erase a note that another tab has just written" {
  (first, second) = (open_with([femur_head]), open_tab("/"))
  for tab in [first, second] { tab.click("Edit entry") }
  second.type("Field note", "Right femur, head")
  second.click("Save")
  first.type("Greatest width, in mm", "205")
  first.click("Save")
  expect second.texts(css(".entry .note")) == ["“Right femur, head”"]
    and second.is_visible("205 mm wide")
}

test "a note that's being typed outlasts another tab's finishing the queue" {
  (first, second) = (open_with([femur_head]), open_tab("/"))
  first.click("Edit entry")
  first.type("Field note", "A long and careful note")
  second.click("Confirm")
  expect first.count(css("textarea")) == 1
}

type Meanwhile = confirm | set_aside | new_note | new_width | remove | new_quarry

fn carry_out(tab: BrowserTab, meanwhile: Meanwhile) {
  match meanwhile {
    :confirm => tab.click("Confirm")
    :set_aside => tab.click("Set aside")
    :new_note => correct(tab, note: "Theirs")
    :new_width => correct(tab, width: "99")
    :remove => for button in ["Edit entry", "Remove"] { tab.click(button) }
    :new_quarry => load_the_sample(tab)
  }
}

fn saved_entry(tab: BrowserTab) -> Entry? {
  json.decode<Catalog>(tab.stored(:local, "catalog") else "").get("A")
}

test "whatever another tab does meanwhile, a correction changes just what was typed, or says why not" {
  set_time_limit(120s)
  (first, second) = (open_with([femur_head]), open_tab("/"))
  field = each("Field note", "Greatest width, in mm")
  first.click("Edit entry")
  first.type(field, "205")
  meanwhile = Meanwhile.all[each(0..Meanwhile.all.size)]
  carry_out(second, meanwhile)
  theirs = saved_entry(second)
  first.click("Save")
  expect saved_entry(second) == theirs.map(it => {
    if field == "Field note" {
      Entry { ..it, note: "205" }
    } else if meanwhile == :confirm {
      // They confirmed the size that 210 mm gave, so it follows the width.
      Entry { ..it, width: 205, status: :confirmed(piece(:femur, :unknown, 0, 0, low: 13)) }
    } else {
      Entry { ..it, width: 205 }
    }
  })

  if theirs is none {
    expect first.texts(role(:alert)) == ["Another tab has taken this entry out of the catalog."]
    expect first.value(field) == "205"
  }
}

// A is confirmed as offered, at 7–9 m, and B is on the bench.
fn open_beside_a_femur(width: Width) -> BrowserTab {
  tab = open_with([
    Entry { number: "A", note: "Left femur, head", width: 210 },
    Entry { number: "B", note: "Left tibia, cnemial crest", width },
  ])

  tab.click("Confirm")
  tab.click(css(".queued"))
  tab
}

fn confirm_b(tab: BrowserTab) {
  tab.click("Confirm")
  open_from_catalog(tab, "B")
}

// The slider is in half meters.
fn set_size(tab: BrowserTab, low: Int, high: Int) {
  tab.type("Shortest", "{low}")
  tab.type("Longest", "{high}")
}

// The form has nothing left to save, so this is also the size that's confirmed.
fn confirmed_size(tab: BrowserTab) -> Text {
  expect tab.is_disabled("Save changes")
  tab.texts(css(".size output, .size .source")).join(". ")
}

test "a mistyped width stops proving an animal once it's corrected, until that's undone" {
  tab = open_beside_a_femur(120)
  confirm_b(tab)
  expect headline(tab) == "At least 2 animals"
  correct(tab, width: "220")
  expect headline(tab) == "At least 1 animal" and confirmed_size(tab) == "7–9 m. From its width."
  expect tab.texts(css(".news")) == ["B is corrected. The count fell to 1 animal."]
  if each("reload", "undo") == "reload" {
    tab.reload()
    open_from_catalog(tab, "B")
    expect headline(tab) == "At least 1 animal" and confirmed_size(tab) == "7–9 m. From its width."
  } else {
    tab.click("Undo")
    expect tab.is_visible("120 mm wide") and confirmed_size(tab) == "3.5–5 m. From its width."
    expect headline(tab) == "At least 2 animals"
  }
}

test "a width that's blank or doesn't suit the bone gives any size, until it's corrected again" {
  tab = open_beside_a_femur(120)
  confirm_b(tab)
  correct(tab, width: "")
  expect confirmed_size(tab) == "any size. It wasn't measured."
  expect headline(tab) == "At least 1 animal"
  correct(tab, width: "22")
  expect confirmed_size(tab) == "any size. Its width doesn't suit this bone."
  expect tab.texts(css(".news")) == ["B is corrected."]
  correct(tab, width: "120")
  expect confirmed_size(tab) == "3.5–5 m. From its width."
  expect tab.texts(css(".news")) == ["B is corrected. The count rose to 2 animals."]
}

test "a corrected width is read by the bone and portions that were confirmed, and not the note's" {
  tab = open_beside_a_femur(40)
  for button in ["Right", "midshaft"] { tab.click(button) }
  confirm_b(tab)
  expect headline(tab) == "At least 2 animals"
  expect confirmed_size(tab) == "3.5–4.5 m. From its width."
  correct(tab, note: "Left ulna", width: "80")
  expect headline(tab) == "At least 1 animal" and confirmed_size(tab) == "7–9 m. From its width."
  tab.click("Catalog")
  expect tab.is_visible("Right tibia, midshaft")
}

test "a size that was set by hand outlasts a corrected width" {
  tab = open_beside_a_femur(120)
  set_size(tab, 6, 8)
  confirm_b(tab)
  correct(tab, width: "220")
  expect headline(tab) == "At least 2 animals" and confirmed_size(tab) == "3–4 m. Set by hand."
}

test "a size that couldn't be told stays open when the width is corrected" {
  tab = open_beside_a_femur(120)
  tab.click("Can't tell")
  confirm_b(tab)
  correct(tab, width: "220")
  expect confirmed_size(tab) == "any size. Set by hand."
}

test "a size that another tab has just set by hand outlasts a corrected width" {
  first = open_beside_a_femur(120)
  confirm_b(first)
  first.click("Edit entry")
  second = open_tab("/")
  open_from_catalog(second, "B")
  set_size(second, 6, 8)
  second.click("Save changes")
  first.type("Greatest width, in mm", "220")
  first.click("Save")
  expect first.is_visible("220 mm wide") and confirmed_size(first) == "3–4 m. Set by hand."
}

test "a size follows a corrected width even if another tab has just corrected that too" {
  first = open_beside_a_femur(120)
  confirm_b(first)
  first.click("Edit entry")
  second = open_tab("/")
  open_from_catalog(second, "B")
  correct(second, width: "100")
  first.type("Greatest width, in mm", "220")
  first.click("Save")
  expect confirmed_size(second) == "7–9 m. From its width."
}

test "the form doesn't hold on to a size that a correction has changed" {
  tab = open_beside_a_femur(120)
  set_size(tab, 6, 10)
  set_size(tab, 7, 10)
  confirm_b(tab)
  correct(tab, width: "220")
  expect confirmed_size(tab) == "7–9 m. From its width."
}

// Widths for B, and the sizes that they give, worked out by hand.
const widths_and_sizes: List<(Text, Text)> = [
  ("120", "3.5–5 m"), ("", "any size"), ("220", "7–9 m"), ("95", "3–4 m"), ("22", "any size"),
]

test "however a size was chosen, the form shows what's confirmed after each correction" {
  set_time_limit(120s)
  tab = open_beside_a_femur(120)
  (low, high) = each((7, 10), (6, 8), (2, 24), (14, 18), (5, 20))
  set_size(tab, 4, 22)
  set_size(tab, low, high)
  confirm_b(tab)
  var size = lengths_text(Lengths { low, high }), last_given = "3.5–5 m"
  for (width, given) in widths_and_sizes {
    correct(tab, width: width)
    if size == last_given { size = given }
    last_given = given
    shown = confirmed_size(tab)
    expect (shown.cut_text(". ").0, shown.ends_with("Set by hand.")) == (size[..], size != given)
  }
}

test "a size that its width doesn't give outlasts opening the quarry and correcting its note" {
  tibia = piece(:tibia, :left, 0, 0, low: 7, high: 10)
  entry = Entry { number: "B", note: "Left tibia", width: 220, status: :confirmed(tibia) }
  tab = open_with(read_catalog("Imported", write_catalog([entry])).entries())
  open_from_catalog(tab, "B")
  correct(tab, note: "Left tibia, cnemial crest")
  expect confirmed_size(tab) == "3.5–5 m. Set by hand."
}

const replaced = "Nothing was done. Another tab has replaced this entry, or its whole quarry."

test "Edit doesn't reach into a quarry that has taken the place of its own" {
  (first, second) = (open_with([]), open_tab("/"))
  import_as_the_quarry(first, "north", write_catalog([
    Entry { number: "1", note: "Left femur, head" },
  ]))
  first.click("Edit entry")
  tibia = Entry { ..confirmed("1", piece(:tibia, :left, 0, 4)), note: "Left tibia" }
  import_as_the_quarry(second, "south", write_catalog([tibia]))
  south = second.stored(:local, "catalog")
  first.type("Field note", "Right femur, head")
  first.click(each("Remove", "Save"))
  expect second.stored(:local, "catalog") == south and first.texts(role(:alert)) == [replaced]
  expect headline(second) == "At least 1 animal"
    and second.is_visible("south · 1 of 1 fragment examined")
}

type Swap = by_import | by_sample | by_hand

// Puts a new entry where the sample's first in the queue was, alike in all that can be seen.
fn swap_for_a_twin(tab: BrowserTab, swap: Swap, twin: Entry) {
  match swap {
    :by_import => import_as_the_quarry(tab, sample_catalog().name, write_catalog([twin]))
    :by_sample => load_the_sample(tab)
    :by_hand => {
      carry_out(tab, :remove)
      pick(tab, "Add a fragment…")
      tab.type("Catalog number", twin.number)
      tab.type("Field note", twin.note)
      tab.type("Greatest width, in mm", twin.width.map(it => "{it}") else "")
      tab.click("Save")
    }
  }
}

test "Edit changes only the entry that it was opened on, however like it another is" {
  set_time_limit(120s)
  first = open_tab("/")
  if each("first visit", "loaded") == "loaded" { load_the_sample(first) }
  twin = sample_catalog().get(on_bench(first)) else panic("the sample is open")
  first.click("Edit entry")
  second = open_tab("/")
  swap_for_a_twin(second, Swap.all[each(0..Swap.all.size)], twin)
  theirs = second.stored(:local, "catalog")
  first.type("Greatest width, in mm", "99")
  for button in ["Save", "Remove"] {
    first.click(button)
    expect second.stored(:local, "catalog") == theirs and first.texts(role(:alert)) == [replaced]
  }
}

test "Remove says so if another tab has already taken the entry out" {
  (first, second) = (open_with([femur_head]), open_tab("/"))
  first.click("Edit entry")
  carry_out(second, :remove)
  first.click("Remove")
  expect first.texts(role(:alert)) == ["Another tab has taken this entry out of the catalog."]
}

test "a new entry goes into whichever quarry is open when it's saved" {
  (first, second) = (open_with_note("Left femur, head"), open_tab("/"))
  pick(first, "Add a fragment…")
  first.type("Catalog number", "N1")
  load_the_sample(second)
  first.click("Save")
  for tab in [first, second] {
    expect progress(tab) == "Cottonwood Wash (sample) · 22 of 201 fragments examined"
  }
}
