// The two ways to split a field note into lowercase words. They differ because a wording has to be
// matched exactly, while a bone's name has to be found however it's written.
//
//                        clauses_in                     name_words_in
//   : ( ) [ ] – — " - "  a space: "femur (head)"        ends a clause: "vertebra (caudal)"
//   a digit              a sign: "head 12" isn't plain  kept: "metatarsal2"
//   "?", left and right  words, for the side            dropped: "second right? metatarsal"
//   anything else        a sign: "60% complete"         a space: "metatarsal #5"

// Stands in for a character that's no part of a word, so that what's around it isn't a wording.
pub const sign = "#"

type Kind = letter | digit | question_mark | stop | aside | gap | other

table kind_of(c: Char) -> Kind {
  'a'..='z'                              => :letter
  '0'..='9'                              => :digit
  '?'                                    => :question_mark
  ',' or ';' or '.' or '\n'              => :stop
  ':' or '(' or ')' or '[' or ']' or '–' or '—' => :aside
  ' ' or '\t' or '\r' or '\u{a0}' or '-' => :gap
  else                                   => :other
}

// Each clause's words, for reading sides and portions.
pub fn clauses_in(note: Str) -> List<List<Text>> {
  var spaced = ""
  for c in without_false_stops(note.lower_ascii()).chars {
    match kind_of(c) {
      :letter => spaced.push_char(c)
      :question_mark => spaced.add(" ? ")
      :stop => spaced.add(",")
      :aside | :gap => spaced.add(" ")
      :digit | :other => spaced.add(" {sign} ")
    }
  }

  var clauses = List<List<Text>>()
  for clause in spaced.split(',') { clauses.push(clause.words().list().map(word => "{word}")) }
  clauses
}

// "Cf." doubts what follows it, as in "cf. Allosaurus". If its period ended the clause, it would be
// a doubt by itself, and such a doubt is taken to be of the side.
fn without_false_stops(note: Str) -> Text { note.replace("cf.", "cf ") }

// The whole note's words, with one "," after each clause, for telling which bone it's about.
pub fn name_words_in(note: Str) -> List<Text> {
  var spaced = "", previous: Char = ' '
  for c in "{note.lower_ascii().replace("(?)", " ").replace(" - ", ",")},".chars {
    if c.is_digit() and not previous.is_digit() { spaced.add(" ") }
    match kind_of(c) {
      :letter | :digit => spaced.push_char(c)
      :stop | :aside => spaced.add(" , ")
      :question_mark | :gap | :other => spaced.add(" ")
    }

    previous = c
  }

  var words = List<Text>()
  for word in spaced.words() {
    if word is "left" | "right" or (word == "," and words.last() == ",") { continue }
    words.push(word)
  }

  words
}

expect clauses_in("Left? femur (head), 60%; cf. Yi")
  == [["left", "?", "femur", "head"], [sign, sign, sign], ["cf", "yi"]]

expect name_words_in("Left(?) metatarsal2 (head), 60%")
  == ["metatarsal", "2", ",", "head", ",", "60", ","]
