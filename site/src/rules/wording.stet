// How the page words sizes and fragments.
import ./bones { Bone }
import ./fragment { Fragment, Lengths, Side, Span, any_length, whole_bone }

pub fn meters(halves: Int) -> Text { "{halves / 2}{if halves % 2 == 1 { ".5" } else { "" }}" }

pub fn lengths_text(lengths: Lengths) -> Text {
  if lengths == any_length { return "any size" }
  if lengths.low == lengths.high { return "{meters(lengths.low)} m" }
  "{meters(lengths.low)}–{meters(lengths.high)} m"
}

pub fn bone_text(bone: Bone, side: Side) -> Text {
  match side {
    :left | :right => "{side.name} {bone.label}"
    :unknown => "{bone.label}, side unknown"
    :midline => bone.label
  }
}

pub fn portions_text(bone: Bone, portions: Span) -> Text {
  (first, last) = (bone.portion_name(portions.first), bone.portion_name(portions.last))
  if portions == whole_bone { return "complete" }
  if portions.first == portions.last { first } else { "{first} to {last}" }
}

pub fn fragment_title(fragment: Fragment) -> Text {
  capitalized(bone_text(fragment.bone, fragment.side))
}

// The text starts with an ASCII letter.
pub fn capitalized(text: Str) -> Text { text[..1].upper_ascii() + text[1..] }

pub fn animals_text(count: Int) -> Text { count.with_noun("animal", "animals") }

expect lengths_text(Lengths { low: 7, high: 18 }) == "3.5–9 m"
expect lengths_text(Lengths { low: 7, high: 7 }) == "3.5 m"
expect portions_text(:femur, Span { first: 0, last: 2 }) == "head to midshaft"
