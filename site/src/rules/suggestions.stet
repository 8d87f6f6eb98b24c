// Suggests what a catalog entry could be, from its note and its width.
import ./bones { Bone, hints, portion_count }
import ./catalog { Entry }
import ./field_note { FieldNote }
import ./fragment { Fragment, Span, any_length }
import ./note_doubts { first_sure_bone, is_sure_of }
import ./note_portions { portions_in }
import ./note_sides { side_in }
import ./sizing { adult_length, lengths_for }
import ./bone_names { uncounted_bone_in }

const max_suggestions = 3
const middle_portion = Span { first: 2, last: 2 }

// `clues` are the words of the note that point to this bone.
pub data Suggestion { fragment: Fragment, clues: List<Text>, are_portions_guessed: Bool }

pub fn Suggestion.told_portions(self) -> Span? {
  if @are_portions_guessed { none } else { @fragment.portions }
}

data Clue { words: Text, points: Int }

// The likeliest first. Where the note can't tell bones apart, that's the one nearest to adult size.
pub fn suggestions_for(entry: Entry) -> List<Suggestion> {
  // A tooth or a rib that's confirmed as a counted bone can prove an animal that never lived.
  claim if uncounted_bone_in(entry.note) returns some(_) { result.is_empty() }

  if uncounted_bone_in(entry.note) is not none { return [] }
  note = FieldNote(entry.note)
  var scored = List<(Int, Suggestion)>()
  for bone in Bone.all {
    clues = clues_to(bone, note)
    if clues.is_empty() { continue }
    suggestion = suggest(bone, entry, note, clues) else continue
    scored.push((clues.sum(clue => clue.points), suggestion))
  }

  best = scored.map(((points, _)) => points).max() else 0
  scored.retain(((points, _)) => 2 * points > best)
  named = first_sure_bone(note)
  scored.sort_by(((points, suggestion)) => {
    (suggestion.fragment.bone != named, -points, distance_from_adult(suggestion.fragment))
  })

  scored.truncate(max_suggestions)
  scored.map(((_, suggestion)) => suggestion)
}

fn clues_to(bone: Bone, note: FieldNote) -> List<Clue> {
  name_points = if is_sure_of(note, bone.name) { 12 } else { 2 }
  var clues: List<Clue> = [Clue { words: bone.name, points: name_points }]
  for portion in 0..portion_count {
    clues.push(Clue { words: bone.portion_name(portion), points: 3 })
  }

  for hint in hints(bone).words() { clues.push(Clue { words: hint, points: 2 }) }
  clues.filter(clue => note.mentions(clue.words))
}

// A width that's impossible for this bone rules it out, unless the note names the bone.
fn suggest(bone: Bone, entry: Entry, note: FieldNote, clues: [Clue]) -> Suggestion? {
  told = portions_in(note, bone)
  portions = told else middle_portion
  estimate = if entry.width is some(width) {
    lengths_for(bone, portions, width)
  } else {
    any_length
  }

  if estimate is none and not note.mentions(bone.name) { return none }

  // A size that rests on a guessed portion would be a guess too.
  lengths = if told is none { any_length } else { estimate else any_length }
  Suggestion {
    fragment: Fragment { bone, side: side_in(note, bone), portions, lengths },
    clues: clues.map(clue => clue.words),
    are_portions_guessed: told is none,
  }
}

fn distance_from_adult(fragment: Fragment) -> Int {
  (fragment.lengths.low + fragment.lengths.high - 2 * adult_length).abs()
}
