import ./bones { Portion, portion_count }

fn femur_portions(text: Str) -> (Int, Int)? {
  portions_in(FieldNote(text), :femur).map(span => (Int(span.first), Int(span.last)))
}

expect femur_portions("Head to midshaft") == (0, 2)
expect femur_portions("distal half") == (3, 4)
expect femur_portions("lower shaft") == (3, 3)
expect femur_portions("Complete; crushed") == (0, 4)
expect femur_portions("femur lacking the head") == (1, 4)
expect femur_portions("Femur, condyles missing") == (0, 3)
expect femur_portions("incomplete femur") is none
expect femur_portions("head, no head") is none
expect femur_portions("") is none

test "a portion that the note says is gone is never taken to be there" {
  for bone in Bone.all {
    for gone in 0..portion_count {
      (name, kept) = (bone.portion_name(gone), bone.portion_name((gone + 2) % portion_count))
      for loss in [
        "{name} missing", "{name} missing?", "{name} lost in excavation", "{name} missing (eroded)",
        "{name} missing\n{kept}", "{name} missing but {kept} present", "{name} absent",
        "{name} gone", "{name} not preserved", "{name} lacking entirely", "no {name}",
        "missing the {name}", "complete except for the {name}", "not complete",
      ] {
        note = "{bone.label}, {loss}"
        expect (note, portions_in(FieldNote(note), bone)?.has(gone) else false) == (note, false)
      }
    }
  }
}

expect femur_portions("Complete femur missing the head") is none
expect femur_portions("Complete except for the condyles") is none
expect femur_portions("Femur\nhead missing\ncrushed") == (1, 4)
expect femur_portions("Head with no cracks") is none
expect femur_portions("Head, not crushed") == (0, 0)
expect femur_portions("Head, not crushed, label lost in transit") is none
expect femur_portions("Left femur head") == (0, 0)
expect femur_portions("No femur head") is none
expect femur_portions("Left femur, rib head") is none
expect portions_in(FieldNote("Left ischium, foot foot missing"), :ischium) is none

// A pair of another bone's portions gives the one that this bone has, unless the note names it.
expect portions_in(FieldNote("Limb bone, midshaft to condyles"), :tibia)
  == Span { first: 2, last: 2 }

expect portions_in(FieldNote("Tibia, midshaft to condyles"), :tibia) is none
expect portions_in(FieldNote("Limb bone, midshaft and crumbs"), :tibia) is none

// Every wording that README.md lists, written out for one bone.
fn listed_wordings(bone: Bone) -> Map<Text, Span> {
  var names: List<(Text, Portion)> = [
    ("proximal end", 0), ("proximal shaft", 1), ("distal shaft", 3), ("distal end", 4),
  ]

  for portion in 0..portion_count { names.push((bone.portion_name(portion), portion)) }
  var listed = Map<Text, Span>()
  listed["complete"] = Span { first: 0, last: 4 }
  listed["proximal half"] = Span { first: 0, last: 1 }
  listed["distal half"] = Span { first: 3, last: 4 }
  for (name, at) in names {
    listed[name] = Span { first: at, last: at }
    for (other, to) in names {
      run = Span { first: min(at, to), last: max(at, to) }
      if at != to { listed["{name} to {other}"] = run }
      if (at - to).abs() == 1 { listed["{name} and {other}"] = run }
    }

    if at is 0 | 4 {
      rest = if at == 0 { Span { first: 1, last: 4 } } else { Span { first: 0, last: 3 } }
      for loss in [
        "{name} missing",
        "missing the {name}",
        "lacks the {name}",
        "lacking the {name}",
      ] {
        listed[loss] = rest
      }
    }
  }

  listed
}

fn expect_portions(note: Str, bone: Bone, portions: Span?) {
  expect (note, portions_in(FieldNote(note), bone)) == (note, portions)
}

test "every wording that's listed is read, whatever is said of other things" (bone: Bone) {
  for wording, portions in listed_wordings(bone) {
    for note in [
      "Left {bone.label}, {wording}",
      "{bone.label}? {wording.upper_ascii()}. Glued in the field.",
      "{bone.label} (left): {wording}; bag no. 12",
      "Crushed {bone.label}\n{wording}, under a complete tibia",
    ] {
      expect_portions(note, bone, portions)
    }
  }
}

// Some of these make up the listed wordings, and the rest are what a field crew might add.
const loose_words: List<Text> = [
  "to", "and", "missing", "missing the", "lacks the", "complete", "proximal half", "distal end",
  "proximal", "anterior", "shaft", "upper shaft", "malleoli", "or", "no", "not", "minus", "nearly",
  "chip of", "eroded away", "sheared", "(crushed)", "12", "60%", "½", "+", "?", "rib",
]

test "no other wording gives a portion" (bone: Bone, first: u8) {
  listed = listed_wordings(bone)
  words = loose_words + [0, 1, 4].map(portion => "{bone.portion_name(portion)}")
  start = words[first % words.size]
  for wording in [start]
      + words.flat_map(a => ["{start} {a}"] + words.map(b => "{start} {a} {b}")) {
    expect_portions("Left {bone.label}, {wording}", bone, listed.get(wording))
  }
}

test "a plain wording gives nothing if the note says more about portions" (
  bone: Bone,
  at: Portion,
) {
  more: List<Text> = [
    bone.portion_name(at), "{bone.portion_name(at)} weathered", "{bone.portion_name(at)} missing",
    "anterior face weathered", "both ends worn", "upper third sheared", "incomplete", "missing",
    "mostly gone", "eroded away", "broken off", "not preserved", "a chip of the trochanter",
    "destroyed", "since removed", "almost", "or nearly so", "just a chip",
  ]

  for wording, _ in listed_wordings(bone) {
    for remark in more {
      expect_portions("Left {bone.label}, {wording}, {remark}", bone, none)
      expect_portions("Left {bone.label}. {remark}; {wording}.", bone, none)
    }
  }
}
