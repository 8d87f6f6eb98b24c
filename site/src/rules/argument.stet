// An argument for a count. Where a tally isn't enough, it tries both answers to an open question
// about one fragment, and keeps the lower count. Counts add up if their specimens can't share an
// animal.
import ./apart_proof {
  a_herd_accounts_for_fewer, an_animal_has_two_sides, those_apart_need_other_animals,
}
import ./catalog { max_entries }
import ./find { Find }
import ./fragment { Fragment, Length, Lengths }
import ./genus { Genus }
import ./herd { Herd }
import ./pairs { are_apart, need_a_side_each }
import ./tally { Group, Tally }
import ./tally_proof { a_tally_counts_no_find_twice, tally_is_a_minimum }

pub type Question = is_left | is_at_most(Length) | is_of(Genus)

// An open question about the find that has this id.
pub data Doubt { id: Int, question: Question }

pub type Selection = of_genus(Genus) | with_ids(Set<Int>)

pub fn Selection.has(self, find: Find) -> Bool {
  match self {
    :of_genus(genus) => find.genus == genus
    :with_ids(ids) => ids.has(find.id)
  }
}

pub fn Selection.among(self, finds: [Find]) -> List<Find> { finds.filter(find => @has(find)) }

pub type Argument =
  | direct(Tally)
  | by_cases(doubt: Doubt, if_yes: Argument, if_no: Argument)
  | among(selection: Selection, inner: Argument)
  // It counts nothing if one of the first's specimens could share an animal with one of the
  // second's.
  | apart(first: Argument, second: Argument)
  // Half as many animals as finds. It counts nothing if two of them could share a side of one.
  | a_side_each

pub fn Argument.only_about(take self, finds: [Find]) -> Argument {
  :among(:with_ids(Set.of(finds.map(find => find.id))), self)
}

// Halving keeps it shallow, even if every find is of a different genus.
pub fn added_up(parts: [Argument]) -> Argument {
  if parts.is_empty() { return :direct(Tally { groups: [] }) }
  if parts.size == 1 { return parts[0] }
  :apart(added_up(parts[..parts.size / 2]), added_up(parts[parts.size / 2..]))
}

// A question that the fragment's record already answers changes nothing.
pub fn Question.suppose(self, answer: Bool, fragment: Fragment) -> Fragment {
  (low, high) = (fragment.lengths.low, fragment.lengths.high)
  match self {
    :is_left if fragment.side == :unknown => Fragment {
      ..fragment,
      side: if answer { :left } else { :right },
    }
    :is_at_most(limit) if low <= limit < high => {
      lengths = if answer { Lengths { low, high: limit } } else { Lengths { low: limit + 1, high } }
      Fragment { ..fragment, lengths }
    }
    else => fragment
  }
}

pub fn Doubt.suppose_of(self, answer: Bool, find: Find) -> Find {
  if find.id != @id { return find }
  if @question is :is_of(genus) and find.genus is none and find.allows(genus) {
    if answer { return Find { ..find, genus } }

    // No catalog has more genera than entries, so this is true whenever there's one to rule out.
    if find.ruled_out.size < max_entries {
      return Find { ..find, ruled_out: find.ruled_out + [genus] }
    }
  }

  Find { ..find, fragment: @question.suppose(answer, find.fragment) }
}

pub fn Doubt.suppose(self, answer: Bool, finds: [Find]) -> List<Find> {
  finds.map(find => @suppose_of(answer, find))
}

pub fn Argument.count(self, finds: [Find]) -> Int {
  claim 0 <= result <= finds.size

  // Any argument at all is sound, so the code that searches for a good one needs no proof.
  claim every herd: Herd {
    if herd.accounts_for(finds) { result <= herd.animals_holding(finds) <= herd.animals.size }
  }

  match self {
    :direct(tally) => {
      prove every herd: Herd {
        if herd.accounts_for(finds) { tally.count(finds) <= herd.animals_holding(finds) }
      } by {
        if herd.accounts_for(finds) { tally_is_a_minimum(tally, finds, herd) }
      }

      proof a_tally_counts_no_find_twice(tally.groups, finds, 100)
      tally.count(finds)
    }
    :by_cases(doubt, if_yes, if_no) => {
      (yes_finds, no_finds) = (doubt.suppose(true, finds), doubt.suppose(false, finds))
      prove every herd: Herd {
        if herd.accounts_for(finds) { herd.accounts_for(yes_finds) or herd.accounts_for(no_finds) }
      } by {
        if herd.accounts_for(finds) { one_answer_is_true(doubt, finds, herd) }
      }

      prove every herd: Herd {
        herd.animals_holding(yes_finds)
          == herd.animals_holding(finds)
          == herd.animals_holding(no_finds)
      }

      min(if_yes.count(yes_finds), if_no.count(no_finds))
    }
    :among(selection, inner) => {
      chosen = selection.among(finds)
      prove every herd: Herd {
        if herd.accounts_for(finds) {
          herd.accounts_for(chosen) and herd.animals_holding(chosen) <= herd.animals_holding(finds)
        }
      } by {
        if herd.accounts_for(finds) {
          a_herd_accounts_for_fewer(herd, finds, find => selection.has(find))
        }
      }

      inner.count(chosen)
    }
    :apart(first, second) => {
      (these, those) = (first.specimens(finds), second.specimens(finds))
      if not are_apart(these, those) { return 0 }
      prove every herd: Herd {
        if herd.accounts_for(finds) {
          herd.accounts_for(these)
            and herd.accounts_for(those)
            and herd.animals_holding(these) + herd.animals_holding(those)
              <= herd.animals_holding(finds)
        }
      } by {
        if herd.accounts_for(finds) {
          a_herd_accounts_for_fewer(herd, finds, find => first.cites(find))
          a_herd_accounts_for_fewer(herd, finds, find => second.cites(find))
          those_apart_need_other_animals(herd, finds, these, those)
        }
      }

      prove every find in finds { not (first.cites(find) and second.cites(find)) }
      prove these.size + those.size <= finds.size
      first.count(these) + second.count(those)
    }
    :a_side_each => {
      if not need_a_side_each(finds) { return 0 }
      prove every herd: Herd {
        if herd.accounts_for(finds) { finds.size <= 2 * herd.animals_holding(finds) }
      } by {
        if herd.accounts_for(finds) { an_animal_has_two_sides(herd, finds) }
      }

      (finds.size + 1) / 2
    }
  }
}

pub fn Argument.cites(self, find: Find) -> Bool {
  match self {
    :direct(tally) => tally.cites(find.fragment)
    :by_cases(doubt, if_yes, if_no) =>
      if_yes.cites(doubt.suppose_of(true, find)) or if_no.cites(doubt.suppose_of(false, find))
    :among(selection, inner) => selection.has(find) and inner.cites(find)
    :apart(first, second) => first.cites(find) or second.cites(find)
    :a_side_each => true
  }
}

pub fn Argument.specimens(self, finds: [Find]) -> List<Find> { finds.filter(find => @cites(find)) }

pub spec fn true_answer(doubt: Doubt, herd: Herd) -> Bool {
  seat = herd.seats.get(doubt.id) else return true
  match doubt.question {
    :is_left => seat.side == :left
    :is_at_most(limit) => (herd.animals.get(seat.animal)?.length else 0) <= limit
    :is_of(genus) => herd.animals.get(seat.animal)?.genus == genus
  }
}

pub proof fn one_answer_is_true(doubt: Doubt, finds: [Find], herd: Herd) {
  require herd.accounts_for(finds)
  claim herd.accounts_for(doubt.suppose(true_answer(doubt, herd), finds))
}

// An argument comes to the same count on any finds, so long as those that it cites are the same.
pub proof fn only_the_cited_count(argument: Argument, these: [Find], those: [Find]) {
  require these.filter(find => argument.cites(find)) == those.filter(find => argument.cites(find))
  claim argument.count(these) == argument.count(those)

  match argument {
    :direct(tally) => {
      prove every group in tally.groups { group.count(these) == group.count(those) } by {
        a_group_cites_no_others(tally, group, these)
        a_group_cites_no_others(tally, group, those)
      }
    }
    :by_cases(doubt, if_yes, if_no) => {
      a_case_cites_no_others(argument, doubt, true, if_yes, these)
      a_case_cites_no_others(argument, doubt, true, if_yes, those)
      only_the_cited_count(if_yes, doubt.suppose(true, these), doubt.suppose(true, those))
      a_case_cites_no_others(argument, doubt, false, if_no, these)
      a_case_cites_no_others(argument, doubt, false, if_no, those)
      only_the_cited_count(if_no, doubt.suppose(false, these), doubt.suppose(false, those))
    }
    :among(selection, inner) => {
      a_selection_cites_no_others(argument, selection, inner, these)
      a_selection_cites_no_others(argument, selection, inner, those)
      only_the_cited_count(inner, selection.among(these), selection.among(those))
    }
    :apart(first, second) => {
      a_part_cites_no_others(argument, first, these)
      a_part_cites_no_others(argument, first, those)
      a_part_cites_no_others(argument, second, these)
      a_part_cites_no_others(argument, second, those)
    }
    :a_side_each => {}
  }
}

proof fn a_selection_cites_no_others(
  whole: Argument,
  selection: Selection,
  inner: Argument,
  finds: [Find],
) {
  require every find in finds {
    whole.cites(find) == (selection.has(find) and inner.cites(find))
  }

  claim selection.among(finds).filter(find => inner.cites(find))
    == finds.filter(find => whole.cites(find))

  if finds.size > 0 {
    a_selection_cites_no_others(whole, selection, inner, finds[..finds.size - 1])
  }
}

proof fn a_part_cites_no_others(whole: Argument, part: Argument, finds: [Find]) {
  require every find in finds {
    if part.cites(find) { whole.cites(find) }
  }

  claim part.specimens(finds) == part.specimens(whole.specimens(finds))

  if finds.size > 0 { a_part_cites_no_others(whole, part, finds[..finds.size - 1]) }
}

proof fn a_group_cites_no_others(tally: Tally, group: Group, finds: [Find]) {
  require tally.groups.has(group)
  claim group.count(finds) == group.count(finds.filter(find => tally.cites(find.fragment)))
}

proof fn a_case_cites_no_others(
  whole: Argument,
  doubt: Doubt,
  answer: Bool,
  case: Argument,
  finds: [Find],
) {
  require every find in finds {
    if case.cites(doubt.suppose_of(answer, find)) { whole.cites(find) }
  }

  claim doubt.suppose(answer, finds).filter(find => case.cites(find))
    == doubt.suppose(answer, finds.filter(find => whole.cites(find)))
      .filter(find => case.cites(find))

  if finds.size > 0 {
    a_case_cites_no_others(whole, doubt, answer, case, finds[..finds.size - 1])
  }
}
