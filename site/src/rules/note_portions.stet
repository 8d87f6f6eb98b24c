// Finds the one clause of a field note that gives its portions. `plain_wordings` reads it.
import ./bone_names { first_bone_among }
import ./bones { Bone }
import ./field_note { Clause, FieldNote, has_phrase }
import ./fragment { Span }
import ./plain_wordings { plain_portions, shared_portion }

// A clause that has one of these may be about the fragment's portions, whatever its bone.
const portion_words: List<Text> = [
  "proximal", "distal", "anterior", "posterior", "upper", "lower", "middle", "half", "complete",
  "incomplete", "whole", "end", "shaft", "midshaft", "head", "neck", "crest", "trochanter",
  "condyle", "malleolus", "malleoli", "process", "peduncle", "plate", "tip", "pit", "symphysis",
  "glenoid", "olecranon", "acetabulum", "apron", "boot", "almost", "nearly", "chip",
]

// So may one that tells of a loss without naming what's lost, as in "head, broken off".
const loss_words: List<Text> = [
  "missing", "lacks", "lacking", "lost", "absent", "gone", "without", "except", "minus", "eroded",
  "destroyed", "removed", "away", "off",
]

const loss_phrases: List<Str> = ["not preserved", "not present", "not found", "not collected"]

const telling_words = Set.of(portion_words + portion_words.map(word => "{word}s") + loss_words)

// It's none unless just one clause speaks of portions, and does so in a plain wording.
pub fn portions_in(note: FieldNote, bone: Bone) -> Span? {
  [clause] = clauses_about_portions(note, bone) else return none
  if read_wording(clause.words, note, bone) is some(portions) { return portions }
  read_wording(try after_its_bone(clause, note), note, bone)
}

fn clauses_about_portions(note: FieldNote, bone: Bone) -> List<Clause> {
  phrases = (loss_phrases + bone.portion_names()).filter(phrase => note.mentions(phrase))
  note.clauses.filter(clause => {
    clause.words.any(word => telling_words.has(word))
      or phrases.any(phrase => has_phrase(clause.words, phrase))
  })
}

fn read_wording(words: [Text], note: FieldNote, bone: Bone) -> Span? {
  wording = words.join(" ")
  if plain_portions(bone, wording) is some(portions) { return portions }
  if note.mentions(bone.name) { none } else { shared_portion(bone, wording) }
}

// The "head" of "left femur head". It has to be the note's own bone, unlike "femur, rib head", and
// only a side may come before it, unlike "no femur head".
fn after_its_bone(clause: Clause, note: FieldNote) -> List<Text>? {
  if note.clauses.first_where(it => first_bone_among(it.without_signs()) is not none) != clause {
    return none
  }

  words = clause.words
  var at = try words.find_where(word => word is not "left" | "right" | "?")
  if first_bone_among(words[at..]) != 0 { return none }
  at += 1
  while words[at..] is ["left" | "right" | "?" | "bone" | "iii", ..] { at += 1 }
  words[at..]
}
