// Keeps what's been set by hand for an entry apart from what its note suggests, so that each can
// change without the other.
import ./catalog { Entry }
import ./choices { Choice, Choices }
import ./draft { Draft }
import ./genus { is_spelling_of }

// `entry` is as it was last seen. The three sets of choices each last for a different time.
//
// While the entry is confirmed, the form shows that, with `unsaved` over it. Close drops those.
//
// While it isn't, the form shows its note's suggestion, with `once_confirmed` over that, and
// `by_hand` on top. `once_confirmed` is replaced each time that the entry stops being confirmed.
// `by_hand` isn't, so it outlasts another tab's confirming the entry and undoing that.
pub type Form {
  pub readonly entry: Entry,
  once_confirmed: Choices = Choices {},
  by_hand: Choices = Choices {},
  unsaved: Choices = Choices {},
}
  claim @entry.status is :confirmed(_) or @unsaved == Choices {}

pub fn Form.new(entry: Entry) -> Form {
  claim result.draft() == Draft.of(entry)

  Form { entry }
}

fn Form.is_confirmed(self) -> Bool { @entry.status is :confirmed(_) }

// Whether the draft has each field that's been set, and has the rest as `otherwise` does.
spec fn is_filled(draft: Draft, set: Choices, otherwise: Draft, entry: Entry) -> Bool {
  draft.width == otherwise.width
    and draft.bone == (if set.bone is none { otherwise.bone } else { set.bone })
    and draft.side == (set.side else otherwise.side)
    and draft.portions == (set.portions else otherwise.portions)
    and draft.judged_lengths == (set.judged_lengths else otherwise.judged_lengths)
    and if set.genus is some(typed) {
      draft.genus == typed.text
        or (entry.genus != typed.own and is_spelling_of(typed.text, typed.own))
    } else {
      draft.genus == otherwise.genus
    }
}

pub fn Form.draft(self) -> Draft {
  // What isn't set comes from the entry as it is now, and so never from an earlier note.
  spec set = if @is_confirmed() { @unsaved } else { @by_hand.over(@once_confirmed) }
  claim is_filled(result, set, Draft.of(@entry), @entry)

  var draft = Draft.of(@entry)
  if @is_confirmed() {
    draft.fill_in(@unsaved, @entry)
  } else {
    draft.fill_in(@once_confirmed, @entry)
    draft.fill_in(@by_hand, @entry)
  }

  draft
}

pub fn Form.choose(edit self, choice: Choice) {
  // A choice changes its own fields of the draft, and no others.
  spec before = (old self).draft()
  claim @entry == old @entry
    and @draft() == match choice {
      :bone(bone) => Draft { ..before, bone }
      :side(side) => Draft { ..before, side }
      :portions(portions) => Draft { ..before, portions }
      :no_portions => Draft { ..before, portions: none }
      :size(lengths) => Draft { ..before, judged_lengths: lengths }
      :size_from_width => Draft { ..before, judged_lengths: none }
      :genus(genus) => Draft { ..before, genus }
      :suggestion(it) => Draft {
        ..before,
        bone: it.fragment.bone,
        side: if it.fragment.bone.is_paired { it.fragment.side } else { before.side },
        portions: it.told_portions(),
        judged_lengths: none,
      }
    }

  @set(Choices.of(choice, @entry))
}

fn Form.set(edit self, choices: Choices) {
  claim is_filled(@draft(), choices, (old self).draft(), @entry) and @entry == old @entry

  if @is_confirmed() {
    @unsaved = choices.over(@unsaved)
  } else {
    @by_hand = choices.over(@by_hand)
  }
}

pub fn Form.close(edit self) {
  claim if @is_confirmed() { @draft() == Draft.of(@entry) } else { self == old self }

  @unsaved = Choices {}
}

// The entry has become `now`, whether by a correction, Undo or another tab.
pub fn Form.follow(edit self, now: Entry) {
  // Nothing that was set is lost, and nothing counts as set that wasn't, unless it was confirmed.
  claim @entry == now
  claim if (old self).is_confirmed() and not @is_confirmed() {
    @by_hand == (old @unsaved).over(old @by_hand)
      and is_filled(@draft(), @by_hand, Draft { ..Draft.of(old @entry), width: now.width }, now)
  } else {
    self == Form { ..old self, entry: now }
  }

  if @is_confirmed() and now.status is not :confirmed(_) {
    @once_confirmed = Draft.of(@entry).as_choices(now)
    @by_hand = @unsaved.over(@by_hand)
    @unsaved = Choices {}
  }

  @entry = now
}

// The entry has been confirmed, set aside or requeued from this form, which goes on as it was
// shown.
pub fn Form.decide(edit self, now: Entry) {
  claim @entry == now
  claim if @is_confirmed() {
    @draft() == Draft.of(now)
  } else if now == Entry { ..old @entry, status: now.status } {
    @draft() == (old self).draft()
  }

  match (@is_confirmed(), now.status is :confirmed(_)) {
    // Confirm moves what was set by hand into the entry, where Undo will find it. A size is kept
    // here too, since the entry can't say that it was chosen if its width gives the same one.
    (false, true) => @by_hand = Choices { judged_lengths: @by_hand.judged_lengths }

    // After "Save changes", the entry has all that was shown.
    (true, true) => (@by_hand, @unsaved) = (Choices {}, Choices {})

    // `follow` keeps what was confirmed and what was unsaved, and nothing older may hide those.
    (true, false) => @by_hand = Choices {}

    (false, false) => {}
  }

  @follow(now)
}
