// A field note, as clauses of words that are about its own fragment. `note_doubts`, `note_sides`
// and `note_portions` read what they say.
import ./bone_names { first_bone_among }
import ./note_words { clauses_in, sign }

// Each note is searched for over a hundred phrases, and `words_used` rules most of them out at
// once.
pub type FieldNote { pub readonly clauses: List<Clause>, words_used: Set<Text> }

// `words` has a sign for each digit or symbol. A sign spoils a wording of portions, as in "60%
// complete", but sides, doubts and clues are read past it, as in "femur 2, left".
pub data Clause { words: List<Text>, had_a_neighbor: Bool }

pub const nearness_words: List<Text> = [
  "under", "underneath", "beneath", "below", "above", "over", "atop", "on", "near", "beside",
  "next", "by", "against", "behind", "among", "alongside", "across",
]

// It drops any words that are about a neighbor, such as "under a left tibia".
pub fn FieldNote.new(text: Str) -> FieldNote {
  var note = FieldNote { clauses: [], words_used: Set() }, is_bone_named = false
  for words in take clauses_in(text) {
    var clause = Clause { words, had_a_neighbor: false }

    // A neighbor comes after the note's own bone, so "marks on a femur" has none.
    earliest = if is_bone_named { some(0) } else { first_bone_among(clause.words) }
    if earliest is some(start) {
      is_bone_named = true
      clause.drop_neighbor(start)
    }

    for word in clause.words { note.words_used.add(word) }
    note.clauses.push(clause)
  }

  note
}

// In "right next to the skull", the words about the neighbor start at "right".
fn Clause.drop_neighbor(edit self, earliest: Int) {
  near = earliest + (@words[earliest..].find_where(word => nearness_words.has(word)) else return)
  if first_bone_among(@words[near..]) is none { return }
  @words.truncate(if @words[earliest..near] is [.., "left" | "right"] { near - 1 } else { near })
  @had_a_neighbor = true
}

pub fn Clause.without_signs(self) -> List<Text> { @words.filter(word => word != sign) }

// Whether one clause has these words in a row, apart from any signs between them.
pub fn FieldNote.mentions(self, phrase: Str) -> Bool {
  if not phrase.has(' ') { return @words_used.has(phrase) }
  for word in phrase.words() {
    if not @words_used.has(word) { return false }
  }

  @clauses.any(clause => has_phrase(clause.without_signs(), phrase))
}

pub fn has_phrase(words: [Text], phrase: Str) -> Bool { find_phrase(words, phrase) is not none }

// The position of the first of the words that spell the phrase, and the one after their last.
pub fn find_phrase(words: [Text], phrase: Str) -> (Int, Int)? {
  wanted = phrase.words().list()
  for end in wanted.size..=words.size {
    start = end - wanted.size
    if every i, word in wanted { words[start + i] == word } { return (start, end) }
  }

  none
}
