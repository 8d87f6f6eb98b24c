// What a person can set on the bench's form, and which of its fields that sets.
import ./bones { Bone }
import ./catalog { Entry }
import ./fragment { Lengths, Side, Span }
import ./genus { Genus, is_spelling_of }
import ./suggestions { Suggestion }

pub type Choice =
  | bone(Bone)
  | side(Side)
  | portions(Span)
  | no_portions
  | size(Lengths)
  | size_from_width
  | genus(Text)
  | suggestion(Suggestion)

// The fields of a Draft that have been set. One that's none hasn't. Portions and size can be set to
// nothing, so what they're set to is itself an optional.
pub data Choices {
  bone: Bone? = none,
  side: Side? = none,
  portions: Span?? = none,
  judged_lengths: Lengths?? = none,
  genus: TypedGenus? = none,
} where side != :midline

// `own` is the genus that the entry had then.
pub data TypedGenus { text: Text, own: Genus? }

// Typing an entry's own genus doesn't stop that from being renamed.
pub fn TypedGenus.applies_to(self, entry: Entry) -> Bool {
  entry.genus == @own or not is_spelling_of(@text, @own)
}

pub fn Choices.of(choice: Choice, entry: Entry) -> Choices {
  match choice {
    :bone(bone) => Choices { bone }
    :side(side) => Choices { side }
    :portions(portions) => Choices { portions }
    :no_portions => Choices { portions: some(none) }
    :size(lengths) => Choices { judged_lengths: lengths }
    :size_from_width => Choices { judged_lengths: some(none) }
    :genus(text) => Choices { genus: TypedGenus { text, own: entry.genus } }
    :suggestion(suggestion) => Choices.suggested_by(suggestion)
  }
}

// A sacrum leaves the side alone, in case it was a slip. Portions that were only guessed are left
// for the person to mark, and the size follows the width.
pub fn Choices.suggested_by(suggestion: Suggestion) -> Choices {
  fragment = suggestion.fragment
  Choices {
    bone: fragment.bone,
    side: if fragment.side == :midline { none } else { fragment.side },
    portions: some(suggestion.told_portions()),
    judged_lengths: some(none),
  }
}

// These, and whichever of the earlier ones they leave alone.
pub fn Choices.over(self, earlier: Choices) -> Choices {
  Choices {
    bone: if @bone is none { earlier.bone } else { @bone },
    side: if @side is none { earlier.side } else { @side },
    portions: if @portions is none { earlier.portions } else { @portions },
    judged_lengths: if @judged_lengths is none { earlier.judged_lengths } else { @judged_lengths },
    genus: if @genus is none { earlier.genus } else { @genus },
  }
}
