// The proof that no tally counts more animals than the one that `needs` finds.
part of needs

// How many of the fragments have the landmark, and a size from `low` to `high`.
spec fn marked(fragments: [Fragment], landmark: Landmark, low: Int, high: Int) -> Int {
  fragments.count(
    it => low <= it.lengths.low and it.lengths.high <= high and landmark.is_surely_on(it)
  )
}

spec fn animals_for(landmark: Landmark, times: Int) -> Int {
  if landmark is :single(_, _) { times } else { (times + 1) / 2 }
}

// Whether that many animals could have every landmark that's seen in this range of sizes.
spec fn are_enough(animals: Int, fragments: [Fragment], low: Int, high: Int) -> Bool {
  every landmark: Landmark {
    animals_for(landmark, marked(fragments, landmark, low, high)) <= animals
  }
}

// The table is filled in only for the ranges that start and end where some fragment's does.
spec fn Needs.covers(self, fragments: [Fragment]) -> Bool {
  every first in fragments { @covers_row(first.lengths.low, fragments) }
}

spec fn Needs.covers_row(self, low: Length, fragments: [Fragment]) -> Bool {
  every last in fragments {
    if low <= last.lengths.low {
      are_enough(@table.within(low, last.lengths.high), fragments, low, last.lengths.high)
    }
  }
}

// No count has fallen, or has risen higher than these fragments need.
spec fn Needs.grew_only_for(self, fragments: [Fragment], before: Needs) -> Bool {
  every low: Length {
    every high: Length {
      @table.within(low, high) == before.table.within(low, high)
        or (@table.within(low, high) > before.table.within(low, high)
          and not are_enough(@table.within(low, high) - 1, fragments, low, high))
    }
  }
}

// No count is higher than some bone's fragments need.
spec fn Needs.is_justified_by(self, finds: [Find]) -> Bool {
  every low: Length {
    every high: Length {
      @table.within(low, high) == 0 or any bone: Bone {
        not are_enough(@table.within(low, high) - 1, fragments_of(bone, finds), low, high)
      }
    }
  }
}

spec fn are_by_size(fragments: [Fragment]) -> Bool {
  every later in 0..fragments.size {
    every earlier in 0..later {
      fragments[earlier].lengths.high <= fragments[later].lengths.high
    }
  }
}

spec fn are_marks_of(fragment: Fragment, marks: [Int]) -> Bool {
  are_in_order = every later in 0..marks.size {
    every earlier in 0..later { marks[earlier] < marks[later] }
  }

  are_in_order and every mark: Int {
    marks.has(mark) == (0 <= mark < landmarks.size and landmarks[mark].is_surely_on(fragment))
  }
}

spec fn are_counts_of(seen: [Int], fragments: [Fragment], low: Int) -> Bool {
  seen.size == landmarks.size
    and every mark, times in seen { times == marked(fragments, landmarks[mark], low, longest) }
}

spec fn is_most_of(most: Int, seen: [Int]) -> Bool {
  most >= 0
    and (every mark, times in seen { animals_for(landmarks[mark], times) <= most })
    and (most == 0 or any mark, times in seen { animals_for(landmarks[mark], times) >= most })
}

spec fn is_strongest(best: Group, finds: [Find]) -> Bool {
  every bone: Bone {
    every landmark: Landmark {
      Group { bone, landmark, lengths: best.lengths }.count(finds) <= best.count(finds)
    }
  }
}

proof fn every_landmark_is_listed(landmark: Landmark) {
  claim landmarks.has(landmark) or landmark is :single(:unknown, _)
}

proof fn most_is_the_fewest(most: Int, seen: [Int], by_size: [Fragment], i: Int, low: Int) {
  require 0 <= i < by_size.size, are_by_size(by_size)
  require are_counts_of(seen, by_size[..i + 1], low), is_most_of(most, seen)
  claim are_enough(most, by_size[..i + 1], low, by_size[i].lengths.high)
  claim most == 0 or not are_enough(most - 1, by_size, low, by_size[i].lengths.high)

  high = by_size[i].lengths.high
  prove every landmark: Landmark {
    marked(by_size[..i + 1], landmark, low, longest)
      == marked(by_size[..i + 1], landmark, low, high)
      <= marked(by_size, landmark, low, high)
  }

  prove every landmark: Landmark {
    animals_for(landmark, marked(by_size[..i + 1], landmark, low, high)) <= most
  } by {
    every_landmark_is_listed(landmark)
  }
}

proof fn order_is_ignored(needs: Needs, before: Needs, a: [Fragment], b: [Fragment]) {
  require is_permutation(a, b), needs.covers(a), needs.grew_only_for(a, before)
  claim needs.covers(b) and needs.grew_only_for(b, before)

  prove every landmark: Landmark {
    every low: Length {
      every high: Length {
        marked(a, landmark, low, high) == marked(b, landmark, low, high)
      }
    }
  }
}

proof fn group_counts_its_marks(group: Group, finds: [Find]) {
  claim group.count(finds) == animals_for(
    group.landmark,
    marked(fragments_of(group.bone, finds), group.landmark, group.lengths.low, group.lengths.high),
  )
}

proof fn best_listed_is_strongest(best: Group, groups: [Group], finds: [Find]) {
  spec in_range = finds.filter(find => find.fragment.lengths.is_within(best.lengths))

  require every landmark in landmarks {
    every bone: Bone { groups.has(Group { bone, landmark, lengths: best.lengths }) }
  }

  require every group in groups { group.count(in_range) <= best.count(in_range) }

  claim is_strongest(best, finds)

  prove every group: Group {
    if group.lengths == best.lengths { group.count(in_range) == group.count(finds) }
  }

  prove every bone: Bone {
    every landmark: Landmark {
      Group { bone, landmark, lengths: best.lengths }.count(finds) <= best.count(finds)
    }
  } by {
    every_landmark_is_listed(landmark)
  }
}

proof fn strongest_meets_the_need(needs: Needs, best: Group, finds: [Find]) {
  require is_strongest(best, finds)
  claim if needs.describes(finds) {
    needs.table.within(best.lengths.low, best.lengths.high) <= best.count(finds)
  }

  prove every bone: Bone {
    every landmark: Landmark {
      animals_for(
        landmark,
        marked(fragments_of(bone, finds), landmark, best.lengths.low, best.lengths.high),
      ) <= best.count(finds)
    }
  } by {
    group_counts_its_marks(Group { bone, landmark, lengths: best.lengths }, finds)
  }
}

// A range that no fragment starts or ends at can be narrowed, until it's one that's in the table.
proof fn totals_bound_a_range(
  needs: Needs,
  totals: [Int],
  fragments: [Fragment],
  landmark: Landmark,
  low: Int,
  high: Int,
) {
  require needs.table.adds_up_to(totals, shortest, longest), needs.covers(fragments)
  require shortest <= low <= high + 1, high <= longest
  claim totals[low - 1] + animals_for(landmark, marked(fragments, landmark, low, high))
    <= totals[high]
  decreases high + 1 - low

  if low > high { return }
  if not fragments.any(it => it.lengths.low == low) {
    totals_bound_a_range(needs, totals, fragments, landmark, low + 1, high)
  } else if not fragments.any(it => low <= it.lengths.low and it.lengths.high == high) {
    totals_bound_a_range(needs, totals, fragments, landmark, low, high - 1)
  }
}

proof fn totals_bound_groups(
  needs: Needs,
  totals: [Int],
  groups: [Group],
  finds: [Find],
  top: Int,
) {
  require needs.table.adds_up_to(totals, shortest, longest), needs.describes(finds)
  require are_in_separate_sizes(groups), shortest - 1 <= top <= longest
  require groups.is_empty() or groups[groups.size - 1].lengths.high <= top
  claim groups.sum(group => group.count(finds)) <= totals[top]

  if groups.size > 0 {
    last = groups[groups.size - 1]
    totals_bound_groups(needs, totals, groups[..groups.size - 1], finds, last.lengths.low - 1)
    group_counts_its_marks(last, finds)
    totals_bound_a_range(
      needs,
      totals,
      fragments_of(last.bone, finds),
      last.landmark,
      last.lengths.low,
      top,
    )
  }
}
