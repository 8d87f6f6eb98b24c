// Finds the names of bones in a field note, whether or not the page counts them. A note is about
// the first bone that it names.
import ./bones { Bone, hints }
import ./note_words { name_words_in }

const uncounted_words: List<Text> = [
  "tooth", "rib", "gastralium", "chevron", "premaxilla", "coracoid", "radius", "metacarpal",
  "fibula", "astragalus", "phalanx", "claw", "ungual",
]

// These include loose words, such as "jaw" and "limb".
const counted_words = Set.of(Bone.all.flat_map(bone => {
  ["{bone.name}"] + hints(bone).words().list().map(hint => "{hint}")
}))

table Metatarsal | numeral: Str | digit: Str | short: Str {
  first          | "i"          | "1"        | "1st"
  second         | "ii"         | "2"        | "2nd"
  fourth         | "iv"         | "4"        | "4th"
  fifth          | "v"          | "5"        | "5th"
}

// The name of the bone that the note is about, such as "rib" or "metatarsal II", if that's one that
// the page doesn't count.
pub fn uncounted_bone_in(note: Str) -> Text? {
  words = name_words_in(note).map(word => singular(word))
  at = try first_bone_in_singulars(words)
  uncounted_name_at(words[at..])
}

// Where the first name of a bone starts, counted or not. The words are lowercase.
pub fn first_bone_among(words: [Text]) -> Int? {
  first_bone_in_singulars(words.map(word => singular(word)))
}

fn first_bone_in_singulars(words: [Text]) -> Int? {
  for at in 0..words.size {
    if words[at..] is ["tooth", "row" | "mark", ..] { continue }
    if uncounted_name_at(words[at..]) is not none or starts_with_a_counted_bone(words[at..]) {
      return at
    }
  }

  none
}

// A word that's set off after a name, as in "vertebra, caudal", is part of it only if it stands
// alone. So "vertebra, dorsal side worn" and "metatarsal, 2 pieces" don't say which they are.
fn uncounted_name_at(words: [Text]) -> Text? {
  match words {
    [word, ..] if uncounted_words.has(word) => word
    ["pre", "maxilla", ..] => "premaxilla"
    [region, "vertebra", ..] | ["vertebra", ",", region, ",", ..] => vertebra_in(region)
    ["metatarsal", ",", word, ",", ..] => metatarsal_where(it => word == it.numeral)
    ["metatarsal", word, ..] => metatarsal_where(it => word == it.numeral or word == it.digit)
    [word, "metatarsal", ..] => metatarsal_where(it => word == it.name or word == it.short)
    else => none
  }
}

fn vertebra_in(region: Str) -> Text? {
  if region is "cervical" | "dorsal" | "caudal" { "{region} vertebra" } else { none }
}

fn metatarsal_where(is_meant: fn(Metatarsal) -> Bool) -> Text? {
  Metatarsal.all.first_where(is_meant).map(it => "metatarsal {it.numeral.upper_ascii()}")
}

// A shape hints at some bones, but names none, as "flat rib" and "blade-like tooth" show.
fn starts_with_a_counted_bone(words: [Text]) -> Bool {
  match words {
    ["flat" | "long", next, ..] => next == "bone"
    ["blade", "like" | "shaped" | "of", ..] => false
    [word, ..] => counted_words.has(word)
    [] => false
  }
}

// This has to be right only for the words that are looked for above.
fn singular(word: Str) -> Text {
  match word {
    "teeth" => "tooth"
    "gastralia" => "gastralium"
    "radii" | "radiuses" => "radius"
    "astragali" | "astragaluses" => "astragalus"
    "phalanges" | "phalanxes" => "phalanx"
    "dentaries" => "dentary"
    "humeri" => "humerus"
    "sacra" => "sacrum"
    "ilia" => "ilium"
    "pubes" => "pubis"
    "ischia" => "ischium"
    "femora" => "femur"
    _ if word.ends_with("ae") => word.trim_suffix("e")
    _ if word.ends_with("us") or word.ends_with("is") => word
    else => word.trim_suffix("s")
  }
}
