import ./bones { portion_count }

expect side_in(FieldNote("LEFT femur"), :femur) == :left
expect side_in(FieldNote("femur (right)"), :femur) == :right
expect side_in(FieldNote("left sacrum"), :sacrum) == :midline

test "a side that isn't stated firmly is unknown" {
  text = each(
    "femur",
    "left? femur",
    "?right femur",
    "probably left femur",
    "left or right femur",
    "femur, left in the jacket",
    "femur, right next to the skull",
    "upright femur",
  )
  expect side_in(FieldNote(text), :femur) == :unknown
}

// In these notes, SIDE and BONE stand for each side and each paired bone.
fn expect_side(pattern: Str, is_told: Bool) {
  for bone in Bone.all.filter(it => it.is_paired) {
    for side in [Side.left, :right] {
      for rest in ["", ", distal half", ". Probably crushed", "; age uncertain"] {
        note = pattern.replace("SIDE", side.name).replace("BONE", bone.label) + rest
        expected = if is_told { side } else { :unknown }
        expect (note, side_in(FieldNote(note), bone)) == (note, expected)
      }
    }
  }
}

test "a side is unknown however it's doubted" {
  doubts = [
    "possibly", "possible", "poss.", "probably", "probable", "prob.", "perhaps", "maybe", "likely",
    "presumably", "presumed", "apparently", "tentatively", "uncertain", "unsure", "unclear",
    "unknown", "doubtful", "questionable", "cf.", "Cf.", "I think", "guess", "may", "might",
    "could", "not",
  ]
  for doubt in doubts {
    for pattern in [
      "{doubt} SIDE BONE",
      "{doubt} a SIDE BONE",
      "{doubt} part of the SIDE BONE",
      "BONE, SIDE ({doubt})",
      "SIDE BONE ({doubt})",
      "SIDE BONE, side {doubt}",
      "BONE, SIDE, {doubt}",
    ] {
      expect_side(pattern, false)
    }
  }

  for pattern in ["SIDE(?) BONE", "? SIDE BONE", "SIDE BONE, side?"] { expect_side(pattern, false) }
}

test "a left or a right that isn't the bone's is no side" {
  for aside in [
    "only the head is left", "little left", "left unprepared", "broken at a right angle",
    "SIDE side of the quarry", "from the SIDE bank", "to the SIDE", "SIDE edge worn",
    "looks all right", "with a SIDE rib", "SIDE fibula in the same jacket",
  ] {
    expect_side("BONE, {aside}", false)
  }
}

test "a side that goes with a later mention of any bone is never this one's" (later: Bone) {
  for name in ["BONE", later.label, "leg", "rib"] {
    for link in [
      ", pairs with", ", found with a", ". Smaller than the", ";", ", beside a", " like",
    ] {
      for mention in [
        "SIDE {name}", "SIDE {name} A1", "SIDE distal {name}", "{name} (SIDE)", "{name}, SIDE",
        "{name} A1, SIDE side", "{name}, crushed, SIDE",
      ] {
        expect_side("BONE{link} {mention}", false)
        expect_side("Limb bone{link} {mention}", false)
      }

      expect_side("SIDE BONE{link} {name} A1", true)
      expect_side("BONE, SIDE, crushed{link} {name} A1", true)
    }
  }
}

test "a portion that's named like a bone is no later mention" {
  for bone in Bone.all.filter(it => it.is_paired) {
    for portion in 0..portion_count {
      name = bone.portion_name(portion)
      for note in ["{bone.label}, {name}, left", "{name} of a left {bone.label}"] {
        expect (note, side_in(FieldNote(note), bone)) == (note, :left)
      }
    }
  }
}

expect side_in(FieldNote("Ischium, foot foot, left"), :ischium) == :unknown
expect side_in(FieldNote("Femur 2, left"), :femur) == :left
expect side_in(FieldNote("Shoulder blade (left)"), :scapula) == :left
expect side_in(FieldNote("Left femur, head, cf. Allosaurus"), :femur) == :left

test "a side that's plainly the bone's is told" {
  for pattern in [
    "SIDE BONE", "Crushed SIDE BONE", "Piece of a SIDE BONE", "SIDE distal BONE", "SIDE BONE?",
    "BONE, SIDE", "BONE (SIDE)", "BONE: SIDE", "BONE fragment (SIDE)", "BONE, SIDE side",
    "BONE, side: SIDE", "BONE, SIDE proximal end", "SIDE, BONE", "SIDE BONE, not crushed",
  ] {
    expect_side(pattern, true)
  }
}
