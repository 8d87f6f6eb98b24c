// Page tests of what an entry's form keeps, and what it takes from the note.
import random
import test_tabs { BrowserTab, css, open_tab, role }
import ./pages {
  chosen_side, correct, headline, known, load_the_sample, marked_portions, noted, on_bench,
  open_from_catalog, open_with, open_with_note,
}

with test_tabs

test "a form follows a corrected note, though a genus was typed" {
  tab = open_with_note("Left femur, head")
  tab.type("Genus", "Allosaurus")
  correct(tab, note: "Right femur, head")
  expect (chosen_side(tab), tab.value("Genus")) == ("Right", "Allosaurus")
  tab.click("Confirm")
  expect tab.is_visible("A2 is confirmed.") and headline(tab) == "At least 1 animal"
}

test "a note that's corrected to a rib leaves only what was set by hand" {
  tab = open_with_note("Left femur, head")
  tab.type("Genus", "Allosaurus")
  correct(tab, note: "Rib")
  expect (tab.value("Bone"), tab.value("Genus")) == ("", "Allosaurus")
  expect tab.is_disabled("Confirm")
  tab.type("Bone", "femur")
  expect marked_portions(tab) == [] and tab.is_disabled("Confirm")
}

test "a side that was chosen stays, while the portions follow a corrected note" {
  tab = open_with_note("Left femur, head")
  side = each("Unknown", "Left")
  tab.click(side)
  correct(tab, note: "Right femur, condyles")
  expect chosen_side(tab) == side and marked_portions(tab) == ["condyles"]
}

test "a set-aside entry keeps its side through Close, and through Undo" {
  tab = open_with_note("Left femur, head")
  for button in ["Right", "Set aside"] { tab.click(button) }
  open_from_catalog(tab, "A2")
  tab.click("Close")
  open_from_catalog(tab, "A2")
  expect chosen_side(tab) == "Right"
  for button in ["Requeue", "Confirm"] {
    tab.click(button)
    tab.click("Undo")
    expect tab.texts(css(".entry .badge")) == ["Set aside"] and chosen_side(tab) == "Right"
  }
}

test "a side that was chosen outlasts another tab's correction" {
  (first, second) = (open_with_note("Left femur, head"), open_tab("/"))
  first.click("Right")
  correct(second, width: "208")
  expect chosen_side(first) == "Right" and first.texts(css("output")) == ["6.5–9 m"]
  first.click("Confirm")
  expect first.is_visible("A2 is confirmed.") and headline(first) == "At least 1 animal"
}

test "a suggestion that was picked counts as set by hand" {
  tab = open_with_note("Left femur, head")
  tab.click(css(".suggestion"))
  correct(tab, note: "Right tibia, malleoli")
  expect filled_in(tab) == Filled { bone: "femur", side: "Left", portions: [0], genus: "" }
}

test "what was once confirmed counts as set by hand, even if that was in another tab" {
  (first, second) = (open_with_note("Left femur, head"), open_tab("/"))
  for button in ["Right", "Confirm"] { second.click(button) }
  open_from_catalog(second, "A2")
  second.click("Requeue")
  correct(first, note: "Tibia, malleoli")
  expect filled_in(first) == Filled { bone: "femur", side: "Right", portions: [0], genus: "" }
}

test "closing a confirmed entry drops its unsaved changes" {
  tab = open_with_note("Left femur, head")
  tab.click("Confirm")
  open_from_catalog(tab, "A2")
  for button in ["Right", "Close"] { tab.click(button) }
  open_from_catalog(tab, "A2")
  expect chosen_side(tab) == "Left" and tab.is_disabled("Save changes")
  tab.click("Requeue")
  expect chosen_side(tab) == "Left"
}

test "a new entry doesn't get the form of one that had its number" {
  (first, second) = (open_with_note("Left femur, head"), open_tab("/"))
  first.click("Right")
  tab = if each("this tab", "another") == "this tab" { first } else { second }
  for button in ["Edit entry", "Remove", "Add a fragment"] { tab.click(button) }
  tab.type("Catalog number", "A2")
  tab.type("Field note", "Left femur, head")
  tab.type("Greatest width, in mm", "210")
  tab.click("Save")
  expect on_bench(first) == "A2" and chosen_side(first) == "Left"
}

test "a form doesn't outlast another tab's replacing the quarry" {
  (first, second) = (open_tab("/"), open_tab("/"))
  first.click("Right")
  load_the_sample(second)
  expect on_bench(first) == "CW-022" and chosen_side(first) == "Unknown"
}

test "a side outlasts choosing the sacrum, and the portions and size go with the next bone" {
  tab = open_with_note("Left femur, head")
  tab.click("Right")
  for bone in ["sacrum", "tibia"] { tab.type("Bone", bone) }
  expect (tab.value("Bone"), chosen_side(tab)) == ("tibia", "Right")
  expect marked_portions(tab) == ["cnemial crest"]
  expect tab.texts(css(".size output, .size .source")) == ["6.5–9 m", "From its width."]
}

test "Undo brings back a removed entry's form" {
  tab = open_with_note("Left femur, head")
  for button in ["Right", "Edit entry", "Remove", "Undo"] { tab.click(button) }
  expect on_bench(tab) == "A2" and chosen_side(tab) == "Right"
}

test "Undo doesn't bring back a replaced quarry's forms" {
  tab = open_with_note("Left femur, head")
  tab.click("Right")
  load_the_sample(tab)
  tab.click("Undo")
  expect on_bench(tab) == "A2" and chosen_side(tab) == "Left"
}

test "correcting a width keeps what was filled in by hand, and the size follows it" {
  tab = open_with([known, noted("A", "Left femur, head")])
  tab.click("Unknown")
  correct(tab, width: "205")
  expect chosen_side(tab) == "Unknown" and tab.texts(css("output")) == ["6.5–9 m"]
  expect tab.is_visible("The count would stay at 1.")
}

test "requeuing doesn't bring back a side that was withdrawn" {
  tab = open_with([noted("A", "Femur, head")])
  for button in ["Left", "Confirm"] { tab.click(button) }
  tab.click(css(".specimen"))
  for button in ["Unknown", "Save changes"] { tab.click(button) }
  tab.click(css(".specimen"))
  tab.click("Requeue")
  expect chosen_side(tab) == "Unknown"
}

type Detour = confirm | set_aside | requeue | skip | correct_note | correct_width

// It ends with the quarry's only entry back on the bench.
fn take_detour(tab: BrowserTab, detour: Detour, step: Int) {
  buttons: List<Text> = match detour {
    :confirm => ["Confirm", "Save changes"]
    :set_aside => ["Set aside"]
    :requeue => ["Requeue"]
    :skip => ["Skip"]
    :correct_note => return correct(tab, note: "Left femur, head, bag {step}")
    :correct_width => return correct(tab, width: "{150 + step}")
  }

  offered = tab.texts(css(".decision button:enabled"))
  if buttons.first_where(it => offered.has(it)) is some(button) { tab.click(role(:button, button)) }
  open_from_catalog(tab, "A")
}

test "whatever is done to an entry, its form is as it was last filled in" {
  set_time_limit(480s)
  tab = open_with([noted("A", "Left femur, head")])
  var rng = random.new(1)
  for step in 0..60 {
    tab.click(["Left", "Unknown", "Right"][rng.below(3)])
    tab.click(css(".portion:nth-child({1 + rng.below(5)})"))
    filled_in = (chosen_side(tab), marked_portions(tab))
    detour = Detour.all[rng.below(Detour.all.size)]
    take_detour(tab, detour, step)
    expect (detour, (chosen_side(tab), marked_portions(tab))) == (detour, filled_in)
  }
}

// The notes that the model's entry can have, and what each suggests.
const readings: List<(Text, Text, Text, List<Int>)> = [
  ("Left femur, head", "femur", "Left", [0]),
  ("Right femur, condyles", "femur", "Right", [4]),
  ("Tibia, proximal half", "tibia", "Unknown", [0, 1]),
  ("Left tibia", "tibia", "Left", []),
]

// Fields of a form. In the model, one that's none hasn't been set.
data Filled {
  bone: Text? = none,
  side: Text? = none,
  portions: List<Int>? = none,
  genus: Text? = none,
}

fn Filled.over(self, below: Filled) -> Filled {
  Filled {
    bone: if @bone is none { below.bone } else { @bone },
    side: if @side is none { below.side } else { @side },
    portions: if @portions is none { below.portions } else { @portions },
    genus: if @genus is none { below.genus } else { @genus },
  }
}

fn filled_in(tab: BrowserTab) -> Filled {
  (names, marked) = (tab.texts(css(".portion")), marked_portions(tab))
  Filled {
    bone: tab.value("Bone"),
    side: chosen_side(tab),
    portions: marked.filter_map(name => names.find(name).map(at => Int(at))),
    genus: tab.value("Genus"),
  }
}

fn suggested_on(tab: BrowserTab) -> Filled {
  note = tab.texts(css(".entry .note")).join("")
  (_, bone, side, portions) =
    readings.first_where(it => note == "“{it.0}”") else panic("it's listed")
  Filled { bone, side, portions, genus: "" }
}

type Move =
  | set_bone
  | set_side
  | mark
  | pick
  | type_genus
  | note
  | their_note
  | their_width
  | confirm
  | decide
  | close
  | undo
  | redo

// Returns false if the button can't be pressed.
fn press(tab: BrowserTab, labels: [Str]) -> Bool {
  label = labels.first_where(it => tab.count(role(:button, it)) == 1) else return false
  if tab.is_disabled(role(:button, label)) { return false }
  tab.click(role(:button, label))
  true
}

test "whatever happens, an unconfirmed form has what was set by hand, and else its note's" {
  set_time_limit(180s)
  (tab, other) =
    (open_with([Entry { number: "A2", note: readings[0].0, width: 210 }]), open_tab("/"))
  open_from_catalog(other, "A2")
  var rng = random.new(each(1, 2, 3)), by_hand = Filled {}, once_confirmed = Filled {}
  for step in 0..40 {
    move = Move.all[rng.below(Move.all.size)]
    is_confirmed = tab.texts(css(".entry .badge")) == ["Confirmed"]
    if is_confirmed and move is :set_bone | :set_side | :mark | :pick | :type_genus { continue }
    match move {
      :set_bone => {
        by_hand.bone = if tab.value("Bone") == "femur" { "tibia" } else { "femur" }
        tab.type("Bone", by_hand.bone else "")
      }
      :set_side => {
        by_hand.side = ["Left", "Unknown", "Right"][rng.below(3)]
        tab.click(by_hand.side else "")
      }
      :mark => {
        tab.click(css(".portion:nth-child({1 + rng.below(5)})"))
        by_hand.portions = filled_in(tab).portions
      }
      :pick => {
        tab.click(css(".suggestion:first-child"))
        by_hand = Filled { ..suggested_on(tab), genus: by_hand.genus }
      }
      :type_genus => {
        by_hand.genus = ["Yi", "Mei"][rng.below(2)]
        tab.type("Genus", by_hand.genus else "")
        tab.press("escape")
      }
      :note => correct(tab, note: readings[rng.below(4)].0)
      :their_note => correct(other, note: readings[rng.below(4)].0)
      :their_width => correct(other, width: "{150 + step}")
      :confirm => if press(tab, ["Confirm"]) { by_hand = Filled {} }
      :decide => if press(tab, ["Requeue", "Set aside"]) and is_confirmed { by_hand = Filled {} }
      :close => _ = press(tab, ["Close", "Skip"])
      :undo => _ = press(tab, ["Undo"])
      :redo => _ = press(tab, ["Redo"])
    }

    if on_bench(tab) != "A2" { open_from_catalog(tab, "A2") }
    if tab.texts(css(".entry .badge")) == ["Confirmed"] {
      expect (step, move, tab.is_disabled("Save changes")) == (step, move, true)
      once_confirmed = filled_in(tab)
    } else {
      expected = by_hand.over(once_confirmed).over(suggested_on(tab))
      expect (step, move, filled_in(tab)) == (step, move, expected)
    }
  }
}
