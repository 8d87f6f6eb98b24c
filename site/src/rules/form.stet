// Keeps what's been set by hand for an entry apart from what its note suggests, so that each can
// change without the other.
import ./bones { Bone }
import ./catalog { Entry }
import ./draft { Draft }
import ./fragment { Lengths, Side, Span }
import ./genus { Genus, is_spelling_of }
import ./suggestions { Suggestion }

// Some of a Draft's fields. One that's none hasn't been set, and some(none) has been cleared.
pub data Choices {
  bone: Bone? = none,
  side: Side? = none,
  portions: Span?? = none,
  judged_lengths: Lengths?? = none,
  genus: TypedGenus? = none,
} where side != :midline

// `own` is the genus that the entry had then.
pub data TypedGenus { text: Text, own: Genus? }

// Typing an entry's own genus doesn't stop that from being renamed.
fn TypedGenus.applies_to(self, entry: Entry) -> Bool {
  entry.genus == @own or not is_spelling_of(@text, @own)
}

// A sacrum leaves the side alone, in case it was a slip.
pub fn Choices.picking(suggestion: Suggestion) -> Choices {
  fragment = suggestion.fragment
  Choices {
    bone: fragment.bone,
    side: if fragment.side == :midline { none } else { fragment.side },
    portions: some(suggestion.told_portions()),
    judged_lengths: some(none),
  }
}

// These, and whichever of the earlier ones they leave alone.
fn Choices.over(self, earlier: Choices) -> Choices {
  Choices {
    bone: if @bone is none { earlier.bone } else { @bone },
    side: if @side is none { earlier.side } else { @side },
    portions: if @portions is none { earlier.portions } else { @portions },
    judged_lengths: if @judged_lengths is none { earlier.judged_lengths } else { @judged_lengths },
    genus: if @genus is none { earlier.genus } else { @genus },
  }
}

fn Choices.fill_in(self, edit draft: Draft, entry: Entry) {
  if @bone is some(bone) { draft.bone = bone }
  if @side is some(side) { draft.side = side }
  if @portions is some(portions) { draft.portions = portions }
  if @judged_lengths is some(lengths) { draft.judged_lengths = lengths }
  if @genus is some(typed) and typed.applies_to(entry) { draft.genus = typed.text }
}

// `entry` is as it was last seen. `unsaved` is set while that's confirmed, and `by_hand` while it
// isn't.
pub type Form {
  pub readonly entry: Entry,
  once_confirmed: Choices = Choices {},
  by_hand: Choices = Choices {},
  unsaved: Choices = Choices {},
}
  claim @entry.status is :confirmed(_) or @unsaved == Choices {}

pub fn Form.new(entry: Entry) -> Form {
  claim result.draft() == Draft.of(entry)

  Form { entry }
}

fn Form.is_confirmed(self) -> Bool { @entry.status is :confirmed(_) }

// Whether the draft has each field that's been set, and has the rest as `otherwise` does.
spec fn is_filled(draft: Draft, set: Choices, otherwise: Draft, entry: Entry) -> Bool {
  draft.width == otherwise.width
    and draft.bone == (if set.bone is none { otherwise.bone } else { set.bone })
    and draft.side == (set.side else otherwise.side)
    and draft.portions == (set.portions else otherwise.portions)
    and draft.judged_lengths == (set.judged_lengths else otherwise.judged_lengths)
    and if set.genus is some(typed) {
      draft.genus == typed.text
        or (entry.genus != typed.own and is_spelling_of(typed.text, typed.own))
    } else {
      draft.genus == otherwise.genus
    }
}

pub fn Form.draft(self) -> Draft {
  // What isn't set comes from the entry as it is now, and so never from an earlier note.
  spec set = if @is_confirmed() { @unsaved } else { @by_hand.over(@once_confirmed) }
  claim is_filled(result, set, Draft.of(@entry), @entry)

  var draft = Draft.of(@entry)
  if @is_confirmed() {
    @unsaved.fill_in(edit draft, @entry)
  } else {
    @once_confirmed.fill_in(edit draft, @entry)
    @by_hand.fill_in(edit draft, @entry)
  }

  draft
}

pub fn Form.choose(edit self, choices: Choices) {
  claim is_filled(@draft(), choices, (old self).draft(), @entry) and @entry == old @entry

  if @is_confirmed() {
    @unsaved = choices.over(@unsaved)
  } else {
    @by_hand = choices.over(@by_hand)
  }
}

pub fn Form.close(edit self) {
  claim if @is_confirmed() { @draft() == Draft.of(@entry) } else { self == old self }

  @unsaved = Choices {}
}

// The entry has become `now`, whether by a correction, Undo or another tab.
pub fn Form.follow(edit self, now: Entry) {
  // Nothing that was set is lost, and nothing counts as set that wasn't, unless it was confirmed.
  claim @entry == now
  claim if (old self).is_confirmed() and not @is_confirmed() {
    @by_hand == (old @unsaved).over(old @by_hand)
      and is_filled(@draft(), @by_hand, Draft { ..Draft.of(old @entry), width: now.width }, now)
  } else {
    self == Form { ..old self, entry: now }
  }

  if @is_confirmed() and now.status is not :confirmed(_) {
    was = Draft.of(@entry)
    @once_confirmed = Choices {
      bone: was.bone,
      side: was.side,
      portions: some(was.portions),
      judged_lengths: some(was.judged_lengths),
      genus: TypedGenus { text: was.genus, own: now.genus },
    }

    @by_hand = @unsaved.over(@by_hand)
    @unsaved = Choices {}
  }

  @entry = now
}

// The entry has been confirmed, set aside or requeued from this form, which goes on as it was
// shown.
pub fn Form.decide(edit self, now: Entry) {
  claim @entry == now
  claim if @is_confirmed() {
    @draft() == Draft.of(now)
  } else if now == Entry { ..old @entry, status: now.status } {
    @draft() == (old self).draft()
  }

  is_saved = now.status is :confirmed(_)
  if @is_confirmed() {
    @by_hand = Choices {}
  } else if is_saved {
    // Undo gets the rest back from the entry, which can't say that its width's size was chosen.
    @by_hand = Choices { judged_lengths: @by_hand.judged_lengths }
  }

  if is_saved { @unsaved = Choices {} }
  @follow(now)
}
