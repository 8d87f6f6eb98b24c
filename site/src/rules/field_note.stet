// Reads what a field note says about a bone, its side and its portions.
import ./bones { Bone, hints, portion_count }
import ./fragment { Side, Span, untold_side }
import ./note_words { clauses_in, sign }
import ./plain_wordings { plain_portions, shared_portion }
import ./bone_names { first_bone_among }

// `all` is the clauses' words with a space on either side of each, so a search finds whole words.
pub type FieldNote { clauses: List<Clause>, all: Text }

// `text` is the words, with a "#" for each digit or sign among them, as in "60% complete".
data Clause { words: List<Text>, text: Text, had_a_neighbor: Bool }

const doubt_words: List<Text> = ["?", "possibly", "probably", "perhaps", "maybe", "likely", "not"]

const more_doubts_of_side: List<Text> = [
  "possible", "poss", "probable", "prob", "presumably", "presumed", "apparently", "tentatively",
  "uncertain", "unsure", "unclear", "unknown", "doubtful", "think", "guess", "may", "might",
  "could", "cf", "questionable",
]

const nearness_words: List<Text> = [
  "under", "underneath", "beneath", "below", "above", "over", "atop", "on", "near", "beside",
  "next", "by", "against", "behind", "among", "alongside", "across",
]

// A clause that has one of these may be about the fragment's portions, whatever its bone.
const portion_words: List<Text> = [
  "proximal", "distal", "anterior", "posterior", "upper", "lower", "middle", "half", "complete",
  "incomplete", "whole", "end", "shaft", "midshaft", "head", "neck", "crest", "trochanter",
  "condyle", "malleolus", "malleoli", "process", "peduncle", "plate", "tip", "pit", "symphysis",
  "glenoid", "olecranon", "acetabulum", "apron", "boot", "almost", "nearly", "chip",
]

// So may one that tells of a loss without naming what's lost, as in "head, broken off".
const loss_words: List<Text> = [
  "missing", "lacks", "lacking", "lost", "absent", "gone", "without", "except", "minus", "eroded",
  "destroyed", "removed", "away", "off",
]

const loss_phrases: List<Text> = ["not preserved", "not present", "not found", "not collected"]

const telling_words = Set.of(portion_words + portion_words.map(word => "{word}s") + loss_words)

pub fn FieldNote.new(text: Str) -> FieldNote {
  clauses = own_clauses(text)
  FieldNote { clauses, all: " {clauses.map(clause => clause.words.join(" ")).join(" , ")} " }
}

// Each clause, less any words that are about a neighbor, such as "under a left tibia".
fn own_clauses(text: Str) -> List<Clause> {
  var clauses = List<Clause>(), is_bone_named = false
  for clause in take clauses_in(text) {
    var words = clause, had_a_neighbor = false

    // A neighbor comes after the note's own bone, so "marks on a femur" has none.
    earliest = if is_bone_named { some(0) } else { first_bone_among(words) }
    if earliest is some(start) {
      is_bone_named = true
      if neighbor_among(words[start..]) is some(at) {
        words.truncate(start + at)
        had_a_neighbor = true
      }
    }

    clauses.push(Clause {
      words: words.filter(word => word != sign),
      text: words.join(" "),
      had_a_neighbor,
    })
  }

  clauses
}

// Where the words about a neighbor start, which in "right next to the skull" is at "right".
fn neighbor_among(words: [Text]) -> Int? {
  at = try words.find_where(word => nearness_words.has(word))
  if first_bone_among(words[at..]) is none { return none }
  if words[..at] is [.., "left" | "right"] { at - 1 } else { at }
}

pub fn FieldNote.mentions(self, phrase: Str) -> Bool { @all.contains(" {phrase} ") }

// Whether the note has the word, and doesn't hedge it.
pub fn FieldNote.is_sure_of(self, word: Str) -> Bool {
  is_hedged = @mentions("{word} ?") or doubt_words.any(doubt => @mentions("{doubt} {word}"))
  @mentions(word) and not is_hedged
}

// The first counted bone that the note calls by its name, and is sure of.
pub fn FieldNote.named_bone(self) -> Bone? {
  Bone.all
    .filter(bone => @is_sure_of(bone.name))
    .min_by(bone => @all.cut_text(" {bone.name} ").0.size)
}

// A side is unknown unless it's plainly the bone's, and is neither doubted nor contradicted.
pub fn FieldNote.side_of(self, bone: Bone) -> Side {
  if not bone.is_paired or @mentions("left") == @mentions("right") { return untold_side(bone) }
  side = if @mentions("left") { Side.left } else { :right }
  is_the_bones = @leads_the_first_bone(side) or @comes_before_a_later_bone(side, bone)
  is_doubted = not @is_sure_of(side.name) or @clauses.any(it => casts_doubt_on(side, it.words))
  if is_the_bones and not is_doubted { side } else { :unknown }
}

// As in "left theropod femur", but not "left end of a femur".
fn FieldNote.leads_the_first_bone(self, side: Side) -> Bool {
  for clause in @clauses {
    words = clause.words
    end = first_bone_among(words) else continue
    at = words[..end].find(side.name) else return false
    return not words[at..end].any(word => word is "in" | "at" | "of" or nearness_words.has(word))
  }

  false
}

// Whether the side goes with the bone before any bone is mentioned a second time. Past that, it
// may be the other's, as in "femur, like femur A1, left".
fn FieldNote.comes_before_a_later_bone(self, side: Side, bone: Bone) -> Bool {
  var mentions = 0
  for clause in @clauses {
    mentions += clause.count_mentions(bone)
    if mentions > 1 { return false }
    if goes_with(bone, side, clause.words) { return true }
    if clause.had_a_neighbor { return false }
  }

  false
}

// "Shoulder blade" is one mention of a bone, and a portion such as "hip plate" is none.
fn Clause.count_mentions(self, bone: Bone) -> Int {
  var rest = " {@text} "
  for name in portion_names_of(bone) { rest = rest.replace(" {name} ", " # ") }
  words = rest.words().list().map(word => "{word}")
  var count = 0, was_a_name = false
  for at in 0..words.size {
    is_a_name = first_bone_among(words[at..min(at + 2, words.size)]) == 0
    if is_a_name and not was_a_name { count += 1 }
    was_a_name = is_a_name
  }

  count
}

// As in "femur (left)" or "left distal end", but not "little left" or "left side of the quarry".
fn goes_with(bone: Bone, side: Side, words: [Text]) -> Bool {
  at = words.find(side.name) else return false
  follows_the_bone = words[..at].all(word => word == "side" or describes(bone, word))
  match words[at + 1..] {
    [] | ["side"] => follows_the_bone
    [next, ..] => next == bone.name or (follows_the_bone and describes(bone, next))
  }
}

fn describes(bone: Bone, word: Str) -> Bool {
  places = "proximal distal anterior posterior half shaft middle complete whole"
  portions = "{portion_names_of(bone).join(" ")} {places}"
  known = " {bone.label.lower_ascii()} {hints(bone)} {portions} bone end fragment piece partial "
  known.contains(" {word} ")
}

fn portion_names_of(bone: Bone) -> List<Str> {
  List.filled_by(portion_count, portion => bone.portion_name(portion))
}

// A doubt that has something else to go with, as in "probably crushed", isn't about the side.
fn casts_doubt_on(side: Side, words: [Text]) -> Bool {
  if words.find(side.name) is some(at) {
    return words[..at].any(is_a_hedge) or is_a_hedge(words[words.size - 1])
  }

  if words.has("side") { return words.has("?") or words.any(is_a_hedge) }
  words.any(is_a_hedge) and words.all(word => word is "i" | "sure" or is_a_hedge(word))
}

fn is_a_hedge(word: Text) -> Bool {
  word != "?" and (doubt_words.has(word) or more_doubts_of_side.has(word))
}

// It's none unless just one clause speaks of portions, and does so in a plain wording.
pub fn FieldNote.portions_of(self, bone: Bone) -> Span? {
  [clause] = @clauses.filter(it => it.speaks_of_portions(bone)) else return none
  if @portions_in(clause.text, bone) is some(portions) { return portions }
  @portions_in(try @after_its_bone(clause), bone)
}

fn FieldNote.portions_in(self, wording: Str, bone: Bone) -> Span? {
  if plain_portions(bone, wording) is some(portions) { return portions }
  if @mentions(bone.name) { none } else { shared_portion(bone, wording) }
}

fn Clause.speaks_of_portions(self, bone: Bone) -> Bool {
  spaced = " {@text} "
  @words.any(word => telling_words.has(word))
    or loss_phrases.any(phrase => spaced.contains(" {phrase} "))
    or portion_names_of(bone).any(name => spaced.contains(" {name} "))
}

// The "head" of "left femur head". It has to be the note's own bone, unlike "femur, rib head", and
// only a side may come before it, unlike "no femur head".
fn FieldNote.after_its_bone(self, clause: Clause) -> Text? {
  if @clauses.first_where(it => first_bone_among(it.words) is not none) != clause { return none }
  words = clause.text.words().list().map(word => "{word}")
  var at = try words.find_where(word => word is not "left" | "right" | "?")
  if first_bone_among(words[at..]) != 0 { return none }
  at += 1
  while words[at..] is ["left" | "right" | "?" | "bone" | "iii", ..] { at += 1 }
  words[at..].join(" ")
}
