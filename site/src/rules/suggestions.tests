import ./catalog { Width }
import ./examples { piece }

fn suggested(note: Str, width: Width? = none) -> List<Fragment> {
  suggestions_for(Entry { number: "1", note, width }).map(it => it.fragment)
}

test "a firm note has one suggestion, sized by its width" {
  expect suggested("Left femur, head to midshaft", width: 210) == [piece(:femur, :left, 0, 2)]
}

test "the same width is an adult's humerus or a young animal's femur" {
  expect suggested("Limb bone, condyles", width: 110)
    == [piece(:humerus, :unknown, 4, 4), piece(:femur, :unknown, 4, 4, low: 7, high: 10)]
}

test "a hedged name leaves room for other bones" {
  expect suggested("Femur? Head only").map(it => it.bone) == [:femur, :humerus]
}

test "a bone that would be too large isn't suggested" {
  expect suggested("Limb midshaft", width: 110).map(it => it.bone) == [:femur, :tibia]
}

test "without a width or a portion, the size is left open" {
  expect suggested("Right tibia, distal end")[0].lengths == any_length
  expect suggested("Piece of a tibia", width: 100)[0].lengths == any_length
}

test "a note that says nothing useful has no suggestions" {
  expect suggested("Weathered scrap").is_empty() and suggested("").is_empty()
}

test "no side is suggested that the note doesn't have" (before: Text, after: Text, bone: Bone) {
  note = "{before} {bone.name} {after}"
  for fragment in suggested(note) {
    expect fragment.side is :unknown | :midline or note.lower_ascii().contains(fragment.side.name)
  }
}

test "a bone that isn't counted has no suggestion" {
  (note, width) = each(
    ("Left metatarsal II, complete", 110),
    ("Left metatarsal IV, complete", 110),
    ("Shed tooth, complete", 25),
    ("Caudal vertebra, complete", 150),
    ("Rib, midshaft", 40),
    ("Left fibula, head", 100),
    ("LEFT SECOND METATARSAL, midshaft", 52),
    ("Left metatarsal 4, complete", 110),
    ("Two teeth, complete", 25),
    ("Rib, lying under left femur", 40),
  )
  expect suggested(note, width: width) == []
}

test "a metatarsal is the third unless the note gives it another number" {
  note = each(
    "Left metatarsal 3, complete",
    "Left metatarsal, complete",
    "Left metatarsal, 2 pieces, complete",
  )
  expect suggested(note, width: 110) == [piece(:metatarsal, :left, 0, 4)]
}

test "a counted bone is still suggested if it's the first that the note names" {
  head = piece(:femur, :left, 0, 0)
  expect suggested("Left femur, head, under a rib", width: 210) == [head]
  expect suggested("Tooth marks on left femur, head", width: 210) == [head]
  expect suggested("Jaw with teeth, symphysis", width: 85)[0].bone == :dentary
  expect suggested("Vertebra, second sacral", width: 255).map(it => it.bone) == [:sacrum]
}

test "the rule of the first bone has no exceptions" {
  expect suggested("Dentary tooth", width: 85)[0].bone == :dentary
  expect suggested("Foot claw", width: 52).map(it => it.bone) == [:ischium, :metatarsal]
  expect suggested("Left foot, metatarsal II", width: 52)[0].bone == :metatarsal
  expect uncounted_bone_in("Metatarsal 2 pieces") == "metatarsal II"
}

test "a tooth isn't a scapula for being like a blade, nor a caudal a sacrum for its dash" {
  note = each("Blade-like tooth, complete", "Vertebra – caudal, complete", "Tooth\nRow 3, complete")
  expect suggested(note, width: 100) == []
}

test "a tibia isn't offered as the femur that it lay beside" {
  note = each("Left tibia, midshaft, next to a femur", "Left tibia, midshaft. Femur in same jacket")
  expect suggested(note, width: 100)[0] == piece(:tibia, :left, 2, 2, low: 17, high: 23)
}

test "the bone that's named first is offered first" (width: Width?) {
  for own in Bone.all {
    for later in Bone.all {
      note = "{own.label}, distal half. {later.label} in the same jacket."
      expect (note, suggested(note, width: width)[0].bone) == (note, own)
    }
  }
}

test "the bone that a fragment lay against makes no difference" (other: Bone, width: Width?) {
  own = each("Left humerus, midshaft", "Tibia? Distal half", "Jaw, symphysis", "Limb bone", "Pubis")
  neighbors: List<Text> = [
    "a {other.label}",
    "a complete right {other.label}",
    "the {other.portion_name(0)} of a left {other.label}",
    "two left ribs",
  ]

  for place in [", under", " next to", ". Found near", "; lying on top of", " (beside"] {
    for neighbor in neighbors {
      note = "{own}{place} {neighbor}"
      expect (note, suggested(note, width: width)) == (note, suggested(own, width: width))
    }
  }
}
