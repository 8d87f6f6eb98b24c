import json
import test_tabs { BrowserTab, css, open_tab, role }
import ../pages { confirmed, headline, on_bench, open_with }
import ../rules/catalog { Catalog }
import ../rules/examples { piece }

with test_tabs

test "a new entry is refused until it's right, and then comes to the bench" {
  tab = open_with([confirmed("A-1", piece(:femur, :left, 0, 1))])
  tab.click("Add a fragment")
  tab.type("Field note", "Left femur, head")
  tab.click("Save")
  expect tab.texts(role(:alert)) == ["Give the fragment a catalog number."]
  tab.type("Catalog number", " a-1 ")
  tab.click("Save")
  expect tab.texts(role(:alert)) == ["That number is already in the catalog."]
  tab.type("Catalog number", "A-2")
  tab.type("Greatest width, in mm", "21 cm")
  tab.click("Save")
  expect tab.has_text(role(:alert), "The width must be a whole number")
  tab.type("Greatest width, in mm", "210")
  tab.click("Save")
  expect on_bench(tab) == "A-2" and tab.is_visible("The count would rise to 2.")
}

test "correcting an entry changes its suggestion, and canceling changes nothing" {
  tab = open_with([Entry { number: "A", note: "Femur, head", width: 210 }])
  tab.click("Edit entry")
  tab.type("Field note", "Ulna")
  tab.click("Cancel")
  tab.click("Edit entry")
  expect tab.value("Field note") == "Femur, head"
  tab.type("Greatest width, in mm", "105")
  tab.click("Save")
  expect tab.texts(css("output")) == ["3.5–4.5 m"]
}

test "a removed specimen leaves the count, until that's undone" {
  tab = open_with(["A", "B", "C"].map(number => confirmed(number, piece(:femur, :left, 0, 1))))
  tab.click(css("li:first-child .specimen"))
  tab.click("Edit entry")
  tab.click("Remove")
  expect headline(tab) == "At least 2 animals" and tab.texts(css(".specimen b")) == ["B", "C"]
  tab.click("Undo")
  expect headline(tab) == "At least 3 animals" and on_bench(tab) == "A"
}

const femur_head = Entry { number: "A", note: "Femur, head", width: 210 }

test "correcting a width doesn't erase a note that another tab has just written" {
  (first, second) = (open_with([femur_head]), open_tab("/"))
  for tab in [first, second] { tab.click("Edit entry") }
  second.type("Field note", "Right femur, head")
  second.click("Save")
  first.type("Greatest width, in mm", "205")
  first.click("Save")
  expect second.texts(css(".entry .note")) == ["“Right femur, head”"]
    and second.is_visible("205 mm wide")
}

test "a note that's being typed outlasts another tab's finishing the queue" {
  (first, second) = (open_with([femur_head]), open_tab("/"))
  first.click("Edit entry")
  first.type("Field note", "A long and careful note")
  second.click("Confirm")
  expect first.count(css("textarea")) == 1
}

type Meanwhile = confirm | set_aside | new_note | new_width | remove | new_quarry

fn carry_out(tab: BrowserTab, meanwhile: Meanwhile) {
  match meanwhile {
    :confirm => tab.click("Confirm")
    :set_aside => tab.click("Set aside")
    :new_note | :new_width | :remove => {
      tab.click("Edit entry")
      if meanwhile == :new_note { tab.type("Field note", "Theirs") }
      if meanwhile == :new_width { tab.type("Greatest width, in mm", "99") }
      tab.click(if meanwhile == :remove { "Remove" } else { "Save" })
    }
    :new_quarry => {
      for button in ["Quarry", "Load the sample…", "Replace"] { tab.click(button) }
    }
  }
}

fn saved_entry(tab: BrowserTab) -> Entry? {
  json.decode<Catalog>(tab.stored(:local, "catalog") else "").get("A")
}

test "whatever another tab does meanwhile, a correction changes just what was typed, or says why not" {
  set_time_limit(120s)
  (first, second) = (open_with([femur_head]), open_tab("/"))
  field = each("Field note", "Greatest width, in mm")
  first.click("Edit entry")
  first.type(field, "205")
  carry_out(second, Meanwhile.all[each(0..Meanwhile.all.size)])
  theirs = saved_entry(second)
  first.click("Save")
  expect saved_entry(second) == theirs.map(it => {
    if field == "Field note" { Entry { ..it, note: "205" } } else { Entry { ..it, width: 205 } }
  })

  if theirs is none {
    expect first.texts(role(:alert)) == ["Another tab has taken this entry out of the catalog."]
    expect first.value(field) == "205"
  }
}
