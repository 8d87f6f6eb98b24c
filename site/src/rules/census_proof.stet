// The proof that the genera's figures add up, and that no tally counts more than they do.
part of census

// Each figure is of a different genus, and counts the finds of that genus, of which there are some.
pub spec fn are_figures_of(figures: [Figure], finds: [Find]) -> Bool {
  are_own = every figure in figures {
    figure.census.finds == finds.filter(find => find.genus == figure.genus)
      and not figure.census.finds.is_empty()
  }

  are_own and every later in 0..figures.size {
    every earlier in 0..later { figures[earlier].genus != figures[later].genus }
  }
}

spec fn is_listed(find: Find, figures: [Figure]) -> Bool {
  any figure in figures { find.genus == figure.genus }
}

proof fn figures_add_up(figures: [Figure], finds: [Find]) {
  spec sum = added_up(figures.map(figure => figure.argument()))

  require are_figures_of(figures, finds)

  claim sum.count(finds) == figures.sum(figure => figure.census.count)
  claim every find: Find {
    if sum.cites(find) { is_listed(find, figures) }
  }

  if figures.size > 1 {
    (some_of, the_rest) = (figures[..figures.size / 2], figures[figures.size / 2..])
    figures_add_up(some_of, finds)
    figures_add_up(the_rest, finds)
    first = added_up(some_of.map(figure => figure.argument()))
    second = added_up(the_rest.map(figure => figure.argument()))
    prove sum == :apart(first, second)
    only_the_cited_count(first, finds, first.specimens(finds))
    only_the_cited_count(second, finds, second.specimens(finds))
    prove every a in first.specimens(finds) {
      every b in second.specimens(finds) { differ_in_genus(a, b) }
    }

    prove are_apart(first.specimens(finds), second.specimens(finds))
    prove sum.count(finds) == first.count(finds) + second.count(finds)
  }
}

proof fn figures_cover_a_tally(tally: Tally, figures: [Figure], finds: [Find]) {
  require are_figures_of(figures, finds)
  claim tally.count(finds.filter(find => is_listed(find, figures)))
    <= figures.sum(figure => figure.census.count)

  if figures.size > 0 {
    (others, last) = (figures[..figures.size - 1], figures[figures.size - 1])
    figures_cover_a_tally(tally, others, finds)
    groups_split(
      tally.groups,
      finds,
      find => is_listed(find, figures),
      find => is_listed(find, others),
      find => find.genus == last.genus,
    )
    prove tally.count(last.census.finds) <= last.census.count
  }
}

proof fn groups_split(
  groups: [Group],
  finds: [Find],
  whole: fn(Find) -> Bool,
  a: fn(Find) -> Bool,
  b: fn(Find) -> Bool,
) {
  require every find in finds {
    if whole(find) { a(find) or b(find) }
  }

  claim groups.sum(group => group.count(finds.filter(whole)))
    <= groups.sum(group => group.count(finds.filter(a)))
      + groups.sum(group => group.count(finds.filter(b)))

  if groups.size > 0 {
    last = groups[groups.size - 1]
    groups_split(groups[..groups.size - 1], finds, whole, a, b)
    a_group_splits(last, finds, whole, a, b)
  }
}

proof fn a_group_splits(
  group: Group,
  finds: [Find],
  whole: fn(Find) -> Bool,
  a: fn(Find) -> Bool,
  b: fn(Find) -> Bool,
) {
  require every find in finds {
    if whole(find) { a(find) or b(find) }
  }

  claim group.count(finds.filter(whole))
    <= group.count(finds.filter(a)) + group.count(finds.filter(b))
}
