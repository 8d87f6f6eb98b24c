// The few wordings that portions are filled in from. README.md lists them, so change both together.
import ./bones { Bone, Portion, portion_count }
import ./fragment { Span, whole_bone }

// `wording` is lowercase, with one space between words. It has to match from end to end.
pub fn plain_portions(bone: Bone, wording: Str) -> Span? {
  match wording {
    "complete" => return whole_bone
    "proximal half" => return Span { first: 0, last: 1 }
    "distal half" => return Span { first: 3, last: 4 }
    else => {}
  }

  if lost_in(wording) is some(name) { return all_but(try portion_called(bone, name)) }
  if pair_in(wording) is some((one, other, reach)) {
    (a, b) = (try portion_called(bone, one), try portion_called(bone, other))
    return if 0 < (a - b).abs() <= reach {
      Span { first: min(a, b), last: max(a, b) }
    } else {
      none
    }
  }

  portion_called(bone, wording).map(it => Span { first: it, last: it })
}

// "Midshaft to condyles" is plain for a femur. If the bone is a tibia after all, it has the one of
// those two that a tibia can have.
pub fn shared_portion(bone: Bone, wording: Str) -> Span? {
  (one, other, _) = try pair_in(wording)
  if Bone.all.all(it => plain_portions(it, wording) is none) { return none }
  [shared] = [one, other].filter_map(name => portion_called(bone, name)) else return none
  Span { first: shared, last: shared }
}

fn portion_called(bone: Bone, name: Str) -> Portion? {
  match name {
    "proximal end" => return 0
    "proximal shaft" => return 1
    "distal shaft" => return 3
    "distal end" => return 4
    else => {}
  }

  for portion in 0..portion_count {
    if bone.portion_name(portion) == name { return portion }
  }

  none
}

fn lost_in(wording: Str) -> Str? {
  for start in ["missing the ", "lacks the ", "lacking the "] {
    if wording.strip_prefix(start) is some(name) { return name }
  }

  wording.strip_suffix(" missing")
}

// A fragment is one piece, so only an end can be lost.
fn all_but(lost: Portion) -> Span? {
  match lost {
    0 => Span { first: 1, last: 4 }
    4 => Span { first: 0, last: 3 }
    else => none
  }
}

// Two names, and how far apart their portions may be. "And" says nothing of what lies between.
fn pair_in(wording: Str) -> (Str, Str, Int)? {
  if wording.cut_text(" to ") is (one, some(other)) { return (one, other, portion_count) }
  if wording.cut_text(" and ") is (one, some(other)) { return (one, other, 1) }
  none
}
