// Reads what a field note is unsure of. README.md lists these words, so change both together.
import ./bones { Bone }
import ./field_note { FieldNote }

// These doubt a side, and also a bone whose name comes straight after. "Possibly femur, head" may
// be a humerus.
const doubts_of_bone_or_side: List<Text> = [
  "possibly", "probably", "perhaps", "maybe", "likely", "not",
]

// These leave the bone as it's named, so "presumably femur, head" is only a femur. A side has the
// longer list since it must never be assumed, while doubting a bone only offers others beside it.
const doubts_of_side_alone: List<Text> = [
  "possible", "poss", "probable", "prob", "presumably", "presumed", "apparently", "tentatively",
  "uncertain", "unsure", "unclear", "unknown", "doubtful", "think", "guess", "may", "might",
  "could", "cf", "questionable",
]

// Whether the note has the word, and never with a question mark beside it or a doubt before it.
pub fn is_sure_of(note: FieldNote, word: Str) -> Bool {
  note.mentions(word)
    and not note.mentions("{word} ?")
    and not note.mentions("? {word}")
    and not doubts_of_bone_or_side.any(doubt => note.mentions("{doubt} {word}"))
}

// The first counted bone that the note calls by its name, and is sure of.
pub fn first_sure_bone(note: FieldNote) -> Bone? {
  sure = Bone.all.filter(bone => is_sure_of(note, bone.name))
  for clause in note.clauses {
    for word in clause.words {
      if sure.first_where(bone => word == bone.name) is some(bone) { return bone }
    }
  }

  none
}

// `side` is "left" or "right".
pub fn doubts_the_side(note: FieldNote, side: Str) -> Bool {
  not is_sure_of(note, side) or note.clauses.any(it => casts_doubt_on(side, it.without_signs()))
}

// A doubt that has something else to go with, as in "probably crushed", isn't about the side.
fn casts_doubt_on(side: Str, words: [Text]) -> Bool {
  if words.find(side) is some(at) {
    return words[..at].any(is_a_doubt) or is_a_doubt(words[words.size - 1])
  }

  if words.has("side") { return words.has("?") or words.any(is_a_doubt) }
  words.any(is_a_doubt) and words.all(word => word is "i" | "sure" or is_a_doubt(word))
}

// A question mark isn't one, since in "left femur?" it's about the bone.
fn is_a_doubt(word: Text) -> Bool {
  doubts_of_bone_or_side.has(word) or doubts_of_side_alone.has(word)
}
