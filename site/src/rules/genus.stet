// The name of a genus. Wherever one is optional, none means that it's undetermined.
import unicode

const fewest_letters = 2
const most_letters = 40

// Each genus has just one spelling, so two are the same genus only if they're equal.
pub type Genus = Text where is_a_name(it)

// `reason` is a sentence for the person who wrote the name.
pub data BadName { reason: Text }

fn is_a_name(text: Str) -> Bool {
  fewest_letters <= text.size <= most_letters
    and text[0] is 'A'..='Z'
    and text.bytes[1..].all(letter => letter is 'a'..='z')
    and not means_undetermined(text)
}

fn means_undetermined(text: Str) -> Bool {
  text is "" | "Unknown" | "Undetermined" | "Indet" | "Indet." | "Indeterminate" | "Unidentified"
    | "None" | "Na"
}

pub fn read_genus(written: Str) -> Genus? fails BadName {
  name = unicode.trim(written).lower_ascii()
  spelled: Text = name.first_bytes(1).upper_ascii() + name[name.first_bytes(1).size..]
  if means_undetermined(spelled) { return none }
  if Genus.of(spelled) is some(genus) { return genus }
  fail BadName {
    reason: "A genus is one word of {fewest_letters} to {most_letters} letters, from A to Z.",
  }
}

pub fn is_spelling_of(written: Str, genus: Genus?) -> Bool {
  meant = read_genus(written) catch _ { return false }
  meant == genus
}

// Some name that isn't one of these.
pub fn unused_genus(taken: [Genus]) -> Genus {
  var n = 0
  loop {
    name = "Nov{"{n}".bytes.map(digit => "{Char(digit - '0' + 'a')}").join("")}"
    if Genus.of(name) is some(genus) and not taken.has(genus) { return genus }
    n += 1
  }
}

pub fn genus_text(genus: Genus?) -> Text { genus else "Undetermined" }

// However a genus was come by, typed, imported or saved, it's never a word for not knowing one.
pub proof fn no_genus_says_it_is_unknown(genus: Genus) {
  claim every word in [
    "unknown", "undetermined", "indet", "indeterminate", "unidentified", "none", "na",
  ] {
    not genus.equals_no_case_ascii(word)
  }
}
