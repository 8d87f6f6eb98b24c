// Reads which side a field note gives its bone.
import ./bone_names { first_bone_among }
import ./bones { Bone, hints }
import ./field_note { Clause, FieldNote, find_phrase, nearness_words }
import ./fragment { Side, untold_side }
import ./note_doubts { doubts_the_side }
import ./note_words { sign }

// A side is unknown unless it's plainly the bone's, and is neither doubted nor contradicted.
pub fn side_in(note: FieldNote, bone: Bone) -> Side {
  is_left = note.mentions("left")
  if not bone.is_paired or is_left == note.mentions("right") { return untold_side(bone) }
  side = if is_left { Side.left } else { :right }
  is_the_bones = leads_the_first_bone(side, note) or comes_before_a_later_bone(side, note, bone)
  if is_the_bones and not doubts_the_side(note, side.name) { side } else { :unknown }
}

// As in "left theropod femur", but not "left end of a femur".
fn leads_the_first_bone(side: Side, note: FieldNote) -> Bool {
  for clause in note.clauses {
    words = clause.without_signs()
    end = first_bone_among(words) else continue
    at = words[..end].find(side.name) else return false
    return not words[at..end].any(word => word is "in" | "at" | "of" or nearness_words.has(word))
  }

  false
}

// Whether the side goes with the bone before any bone is mentioned a second time. Past that, it
// may be the other's, as in "femur, like femur A1, left".
fn comes_before_a_later_bone(side: Side, note: FieldNote, bone: Bone) -> Bool {
  var mentions = 0
  for clause in note.clauses {
    mentions += count_bone_names(without_portions(clause, bone))
    if mentions > 1 { return false }
    if goes_with(bone, side, clause.without_signs()) { return true }
    if clause.had_a_neighbor { return false }
  }

  false
}

// A portion such as "hip plate" is no mention of a bone. One that's repeated at once may be, as
// the second word of "foot foot" is.
fn without_portions(clause: Clause, bone: Bone) -> List<Text> {
  var words = copy clause.words
  for name in bone.portion_names() {
    var from = 0
    while from < words.size and find_phrase(words[from..], name) is some((start, end)) {
      words[from + start..from + end].fill(sign)
      from += end + 1
    }
  }

  words
}

// Names that run together, as in "shoulder blade", are one.
fn count_bone_names(words: [Text]) -> Int {
  var count = 0, was_a_name = false
  for at in 0..words.size {
    is_a_name = first_bone_among(words[at..min(at + 2, words.size)]) == 0
    if is_a_name and not was_a_name { count += 1 }
    was_a_name = is_a_name
  }

  count
}

// As in "femur (left)" or "left distal end", but not "little left" or "left side of the quarry".
fn goes_with(bone: Bone, side: Side, words: [Text]) -> Bool {
  at = words.find(side.name) else return false
  follows_the_bone = words[..at].all(word => word == "side" or describes(bone, word))
  match words[at + 1..] {
    [] | ["side"] => follows_the_bone
    [next, ..] => next == bone.name or (follows_the_bone and describes(bone, next))
  }
}

fn describes(bone: Bone, word: Str) -> Bool {
  places = "proximal distal anterior posterior half shaft middle complete whole"
  portions = "{bone.portion_names().join(" ")} {places}"
  known = " {bone.label.lower_ascii()} {hints(bone)} {portions} bone end fragment piece partial "
  known.contains(" {word} ")
}
