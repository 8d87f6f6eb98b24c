// An identification that's being filled in, and hasn't been confirmed.
import ./bones { Bone, Portion }
import ./catalog { Entry, Width }
import ./choices { Choices, TypedGenus }
import ./fragment { Fragment, Lengths, Side, Span, any_length }
import ./genus { read_genus }
import ./sizing { lengths_for }
import ./suggestions { suggestions_for }
import ./bone_names { uncounted_bone_in }

// The size follows the entry's width until someone sets `judged_lengths`. `side` is kept while a
// midline bone is chosen, in case that was a slip. `genus` is as it was typed, so it may be
// refused.
pub data Draft {
  width: Width?,
  bone: Bone? = none,
  side: Side = :unknown,
  portions: Span? = none,
  judged_lengths: Lengths? = none,
  genus: Text = "",
} where side != :midline

// It starts from what's confirmed, or else from the first suggestion.
pub fn Draft.of(entry: Entry) -> Draft {
  // A note never overrules what's confirmed, and fills nothing in if its bone isn't counted.
  claim if entry.status is :confirmed(fragment) {
    result.fragment() == fragment
  } else if uncounted_bone_in(entry.note) returns some(_) {
    result == Draft { width: entry.width, genus: result.genus }
  }

  // The genus is the entry's own, whatever its note says.
  claim if entry.genus is some(genus) { result.genus == genus } else { result.genus.is_empty() }

  // The form calls a size "Set by hand" just when a correction would leave it alone.
  claim if entry.status is :confirmed(_) {
    (result.judged_lengths is none) == entry.is_sized_by_width()
  }

  var draft = Draft { width: entry.width, genus: entry.genus else "" }
  if entry.status is :confirmed(fragment) {
    (draft.bone, draft.portions) = (fragment.bone, fragment.portions)
    if fragment.side != :midline { draft.side = fragment.side }
    if draft.lengths() != fragment.lengths { draft.judged_lengths = fragment.lengths }
  } else if suggestions_for(entry).first() is some(first) {
    draft.fill_in(Choices.suggested_by(first), entry)
  }

  draft
}

// Why the genus that's typed is refused, if it is.
pub fn Draft.genus_problem(self) -> Text? {
  _ = read_genus(@genus) catch problem { return problem.reason }
  none
}

// The entry as it would be if this were confirmed, or none if it can't be yet.
pub fn Draft.confirming(self, entry: Entry) -> Entry? {
  genus = read_genus(@genus) catch _ { return none }
  Entry { ..entry, status: :confirmed(try @fragment()), genus }
}

pub fn Draft.fill_in(edit self, choices: Choices, entry: Entry) {
  if choices.bone is some(bone) { @bone = bone }
  if choices.side is some(side) { @side = side }
  if choices.portions is some(portions) { @portions = portions }
  if choices.judged_lengths is some(lengths) { @judged_lengths = lengths }
  if choices.genus is some(typed) and typed.applies_to(entry) { @genus = typed.text }
}

// Every field, as if it had been set on this entry's form.
pub fn Draft.as_choices(self, entry: Entry) -> Choices {
  Choices {
    bone: @bone,
    side: @side,
    portions: some(@portions),
    judged_lengths: some(@judged_lengths),
    genus: TypedGenus { text: @genus, own: entry.genus },
  }
}

// A portion beside the fragment is added, and one at its end is taken off. Any other starts afresh,
// since a fragment has no gaps.
pub fn Draft.toggle(edit self, portion: Portion) {
  alone = Span { first: portion, last: portion }
  Span { first, last } = @portions else {
    @portions = alone
    return
  }

  @portions = if @portions == alone {
    none
  } else if portion == first - 1 or portion == last + 1 {
    Span { first: min(first, portion), last: max(last, portion) }
  } else if portion == first {
    Span { first: first + 1, last }
  } else if portion == last {
    Span { first, last: last - 1 }
  } else {
    alone
  }
}

pub fn Draft.measured_lengths(self) -> Lengths? {
  lengths_for(try @bone, try @portions, try @width)
}

pub fn Draft.lengths(self) -> Lengths { @judged_lengths else (@measured_lengths() else any_length) }

pub fn Draft.fragment(self) -> Fragment? {
  // A side is only ever recorded if it was chosen.
  claim if result is some(fragment) { fragment.side == @side or not fragment.bone.is_paired }

  // A size that nobody measured or judged is left open, so it never tells two animals apart.
  claim if result is some(fragment) and @width is none and @judged_lengths is none {
    fragment.lengths == any_length
  }

  bone = try @bone
  side = if bone.is_paired { @side } else { :midline }
  Fragment { bone, side, portions: try @portions, lengths: @lengths() }
}
