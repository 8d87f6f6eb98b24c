// Reads what a field note says about a bone, its side and its portions.
import ./bones { Bone, hints, portion_count }
import ./fragment { Side, Span, untold_side }
import ./uncounted { first_bone_among }

// `all` is the clauses' words with a space on either side of each, so a search finds whole words.
pub type FieldNote { clauses: List<List<Text>>, all: Text }

// These may come before what's lost or after it, as in "missing the head" and "head missing".
const two_way_loss_words: List<Text> = ["missing", "lacking", "lost", "absent", "gone", "not"]
const loss_words: List<Text> = two_way_loss_words + ["lacks", "without", "no", "except"]
const doubt_words: List<Text> = ["?", "possibly", "probably", "perhaps", "maybe", "likely", "not"]

const more_doubts_of_side: List<Text> = [
  "possible", "poss", "probable", "prob", "presumably", "presumed", "apparently", "tentatively",
  "uncertain", "unsure", "unclear", "unknown", "doubtful", "think", "guess", "may", "might",
  "could",
]

const nearness_words: List<Text> = [
  "under", "underneath", "beneath", "below", "above", "over", "atop", "on", "near", "beside",
  "next", "by", "against", "behind", "among", "alongside", "across",
]

// Longer phrases come first, since each one that's found is taken out of the note.
const places: List<(Text, Int, Int)> = [
  ("proximal half", 0, 1), ("anterior half", 0, 1), ("distal half", 3, 4), ("posterior half", 3, 4),
  ("proximal shaft", 1, 1), ("distal shaft", 3, 3), ("proximal", 0, 0), ("anterior", 0, 0),
  ("distal", 4, 4), ("posterior", 4, 4), ("shaft", 2, 2), ("middle", 2, 2), ("complete", 0, 4),
  ("whole", 0, 4),
]

pub fn FieldNote.new(text: Str) -> FieldNote {
  clauses = own_clauses(text)
  FieldNote { clauses, all: " {clauses.map(words => words.join(" ")).join(" , ")} " }
}

// Each clause's words, less any that are about a neighbor, such as "under a left tibia".
fn own_clauses(text: Str) -> List<List<Text>> {
  with_commas = text.lower_ascii().replace(";", ",").replace(".", ",").replace("\n", ",")
  var clauses = List<List<Text>>(), is_bone_named = false
  for clause in with_commas.split(',') {
    var words = words_of(clause)

    // A neighbor comes after the note's own bone, so "marks on a femur" has none.
    earliest = if is_bone_named { some(0) } else { first_bone_among(words) }
    if earliest is some(start) {
      is_bone_named = true
      if neighbor_among(words[start..]) is some(at) { words.truncate(start + at) }
    }

    clauses.push(words)
  }

  clauses
}

// Where the words about a neighbor start, which in "right next to the skull" is at "right".
fn neighbor_among(words: [Text]) -> Int? {
  at = try words.find_where(word => nearness_words.has(word))
  if first_bone_among(words[at..]) is none { return none }
  if words[..at] is [.., "left" | "right"] { at - 1 } else { at }
}

fn words_of(clause: Str) -> List<Text> {
  var spaced = ""
  for c in clause.chars {
    spaced.add(if c is 'a'..='z' { "{c}" } else if c == '?' { " ? " } else { " " })
  }

  spaced.words().list().map(word => "{word}")
}

pub fn FieldNote.mentions(self, phrase: Str) -> Bool { @all.contains(" {phrase} ") }

// Whether the note has the word, and doesn't hedge it.
pub fn FieldNote.is_sure_of(self, word: Str) -> Bool {
  is_hedged = @mentions("{word} ?") or doubt_words.any(doubt => @mentions("{doubt} {word}"))
  @mentions(word) and not is_hedged
}

// The first counted bone that the note calls by its name, and is sure of.
pub fn FieldNote.named_bone(self) -> Bone? {
  Bone.all
    .filter(bone => @is_sure_of(bone.name))
    .min_by(bone => @all.cut_text(" {bone.name} ").0.size)
}

// A side is unknown unless it's plainly the bone's, and is neither doubted nor contradicted.
pub fn FieldNote.side_of(self, bone: Bone) -> Side {
  if not bone.is_paired or @mentions("left") == @mentions("right") { return untold_side(bone) }
  side = if @mentions("left") { Side.left } else { :right }
  is_the_bones = @leads_the_first_bone(side) or @clauses.any(words => goes_with(bone, side, words))
  is_doubted = not @is_sure_of(side.name) or @clauses.any(words => casts_doubt_on(side, words))
  if is_the_bones and not is_doubted { side } else { :unknown }
}

// As in "left theropod femur", but not "left end of a femur".
fn FieldNote.leads_the_first_bone(self, side: Side) -> Bool {
  for words in @clauses {
    end = first_bone_among(words) else continue
    at = words[..end].find(side.name) else return false
    return not words[at..end].any(word => word is "in" | "at" | "of" or nearness_words.has(word))
  }

  false
}

// As in "femur (left)" or "left distal end", but not "little left" or "left side of the quarry".
fn goes_with(bone: Bone, side: Side, words: [Text]) -> Bool {
  at = words.find(side.name) else return false
  follows_the_bone = words[..at].all(word => word == "side" or describes(bone, word))
  match words[at + 1..] {
    [] | ["side"] => follows_the_bone
    [next, ..] => next == bone.name or (follows_the_bone and describes(bone, next))
  }
}

fn describes(bone: Bone, word: Str) -> Bool {
  portions = phrases_for(bone).map(((phrase, _, _)) => phrase).join(" ")
  known = " {bone.label.lower_ascii()} {hints(bone)} {portions} bone end fragment piece partial "
  known.contains(" {word} ")
}

// A doubt that has something else to go with, as in "probably crushed", isn't about the side.
fn casts_doubt_on(side: Side, words: [Text]) -> Bool {
  if words.find(side.name) is some(at) {
    return words[..at].any(is_a_hedge) or is_a_hedge(words[words.size - 1])
  }

  if words.has("side") { return words.has("?") or words.any(is_a_hedge) }
  words.any(is_a_hedge) and words.all(word => word is "i" | "sure" or is_a_hedge(word))
}

fn is_a_hedge(word: Text) -> Bool {
  word != "?" and (doubt_words.has(word) or more_doubts_of_side.has(word))
}

// From the first portion that the note has to the last, less any that it says are lost. It's none
// if the note doesn't say, or isn't clear.
pub fn FieldNote.portions_of(self, bone: Bone) -> Span? {
  var present = List<Int>(), absent = List<Int>()
  for words in @clauses {
    (kept, lost) = try kept_and_lost(words, bone)
    present.append(kept)
    absent.append(lost)
  }

  if present.is_empty() and absent.is_empty() { return none }
  var first: Int = present.min() else 0, last: Int = present.max() else portion_count - 1
  while first <= last and absent.has(first) { first += 1 }
  while first <= last and absent.has(last) { last -= 1 }
  if first > last or absent.any(portion => first < portion < last) { return none }

  Span { first, last }
}

// A loss covers what follows it, as in "no head", or else its clause, as in "head lost". It's none
// if the loss might go with either, as in "head lost in the field" and "head missing a chip".
fn kept_and_lost(words: [Text], bone: Bone) -> (List<Int>, List<Int>)? {
  at = words.find_where(word => loss_words.has(word)) else return (portions_in(words, bone), [])
  (before, after) = (portions_in(words[..at], bone), portions_in(words[at..], bone))
  if words[at + 1..] is [] | ["?"] { return ([], before) }
  is_clear = before.is_empty() or after.any(portion => before.has(portion))
  if is_clear or not two_way_loss_words.has(words[at]) { (before, after) } else { none }
}

fn phrases_for(bone: Bone) -> List<(Text, Int, Int)> {
  List.filled_by(portion_count, it => ("{bone.portion_name(it)}", it, it)) + places
}

fn portions_in(words: [Text], bone: Bone) -> List<Int> {
  var rest = " {words.join(" ")} ", found = List<Int>()
  for (phrase, first, last) in phrases_for(bone) {
    if not rest.contains(" {phrase} ") { continue }
    rest = rest.replace(" {phrase} ", " , ")
    for portion in first..=last { found.push(portion) }
  }

  found
}
