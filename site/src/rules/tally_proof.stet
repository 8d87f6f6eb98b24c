// The proof that a tally never counts more animals than there were. It's the pigeonhole principle.
import ./find { Find }
import ./herd { Herd, Seat }
import ./tally { Group, Tally, are_in_separate_sizes }

pub proof fn tally_is_a_minimum(tally: Tally, finds: [Find], herd: Herd) {
  require herd.accounts_for(finds)
  claim tally.count(finds) <= herd.animals_holding(finds)

  groups_add_up(tally.groups, finds, herd, 100)
}

pub proof fn a_tally_counts_no_find_twice(groups: [Group], finds: [Find], limit: Int) {
  require are_in_separate_sizes(groups)
  require groups.is_empty() or groups[groups.size - 1].lengths.high < limit
  claim 0
    <= groups.sum(group => group.count(finds))
    <= finds.count(find => find.fragment.lengths.high < limit)

  if groups.size > 0 {
    a_tally_counts_no_find_twice(
      groups[..groups.size - 1],
      finds,
      groups[groups.size - 1].lengths.low,
    )
  }
}

// How many of the first `n` animals have one of the finds, and are from `low` to `high` in length.
spec fn holders(herd: Herd, finds: [Find], n: Int, low: Int, high: Int) -> Int {
  range_list(0, n).count(animal => {
    herd.holds_any(animal, finds) and low <= (herd.animals.get(animal)?.length else 0) <= high
  })
}

// Groups that end below `limit` count no more animals than the herd has below it.
proof fn groups_add_up(groups: [Group], finds: [Find], herd: Herd, limit: Int) {
  require herd.accounts_for(finds), are_in_separate_sizes(groups)
  require groups.is_empty() or groups[groups.size - 1].lengths.high < limit
  claim groups.sum(group => group.count(finds))
    <= holders(herd, finds, herd.animals.size, 0, limit - 1)

  if groups.size > 0 {
    last = groups[groups.size - 1]
    groups_add_up(groups[..groups.size - 1], finds, herd, last.lengths.low)
    group_is_a_minimum(last, finds, herd)
  }
}

proof fn group_is_a_minimum(group: Group, finds: [Find], herd: Herd) {
  require herd.accounts_for(finds)
  claim group.count(finds)
    <= holders(herd, finds, herd.animals.size, group.lengths.low, group.lengths.high)

  first_animals_hold_few(group, finds, herd, herd.animals.size)
}

spec fn animal_of(herd: Herd, find: Find) -> Int { herd.seats.get(find.id)?.animal else -1 }

proof fn first_animals_hold_few(group: Group, finds: [Find], herd: Herd, n: Int) {
  require herd.accounts_for(finds), 0 <= n <= herd.animals.size
  claim finds.count(find => group.cites(find.fragment) and animal_of(herd, find) < n)
    <= group.landmark.per_animal() * holders(herd, finds, n, group.lengths.low, group.lengths.high)

  if n > 0 {
    first_animals_hold_few(group, finds, herd, n - 1)
    one_animal_holds_few(group, finds, herd, n - 1)
    counts_cover(
      finds,
      find => group.cites(find.fragment) and animal_of(herd, find) < n,
      find => group.cites(find.fragment) and animal_of(herd, find) < n - 1,
      find => group.cites(find.fragment) and animal_of(herd, find) == n - 1,
    )
  }
}

// An animal holds one specimen of a group, or two of a pair, and none if it's the wrong size.
proof fn one_animal_holds_few(group: Group, finds: [Find], herd: Herd, animal: Int) {
  require herd.accounts_for(finds), 0 <= animal < herd.animals.size
  claim finds.count(find => group.cites(find.fragment) and animal_of(herd, find) == animal)
    <= if herd.holds_any(animal, finds) and group.lengths.has(herd.animals[animal].length) {
      group.landmark.per_animal()
    } else {
      0
    }

  match group.landmark {
    :single(side, portion) => counts_cover(
      finds,
      find => group.cites(find.fragment) and animal_of(herd, find) == animal,
      find => herd.puts(find, Seat { animal, side }, group.bone, portion),
      find => false,
    )
    :pair(left, right) => counts_cover(
      finds,
      find => group.cites(find.fragment) and animal_of(herd, find) == animal,
      find => herd.puts(find, Seat { animal, side: :left }, group.bone, left),
      find => herd.puts(find, Seat { animal, side: :right }, group.bone, right),
    )
  }
}

pub proof fn counts_cover<T: Exact>(
  xs: [T],
  whole: fn(T) -> Bool,
  a: fn(T) -> Bool,
  b: fn(T) -> Bool,
) {
  require every x in xs {
    if whole(x) { a(x) or b(x) }
  }

  claim xs.count(whole) <= xs.count(a) + xs.count(b)

  if xs.size > 0 { counts_cover(xs[..xs.size - 1], whole, a, b) }
}
