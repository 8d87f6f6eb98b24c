// Finds the strongest tally. It first works out how many animals each range of lengths needs, and
// then picks the separate ranges that need the most between them.
import ./bones { Bone, Portion, portion_count }
import ./find { Find }
import ./fragment { Fragment, Length, Lengths, Side, longest, shortest }
import ./herd { Animal }
import ./range_table { RangeTable }
import ./tally { Group, Landmark, Tally, are_in_separate_sizes }

part needs_proof

const landmarks = list_landmarks()

// The simplest come first, so that they win a tie.
fn list_landmarks() -> List<Landmark> {
  var all = List<Landmark>()
  for side in [Side.left, :right, :midline] {
    for portion in 0..portion_count { all.push(:single(side, portion)) }
  }

  for portion in 0..portion_count { all.push(:pair(portion, portion)) }
  for left in 0..portion_count {
    for right in 0..portion_count {
      if right != left { all.push(:pair(left, right)) }
    }
  }

  all
}

// For each range of lengths, the count of the best group that's been found in it.
pub type Needs { pub readonly table: RangeTable }
  claim every low: Length {
    every high: Length { @table.within(low, high) >= 0 }
  }

// Whether the table has all that the finds' groups need, and no more.
pub spec fn Needs.describes(self, finds: [Find]) -> Bool {
  (every bone: Bone { @covers(fragments_of(bone, finds)) }) and @is_justified_by(finds)
}

pub fn Needs.of(finds: [Find]) -> Needs {
  claim result.describes(finds)

  var needs = Needs { table: RangeTable() }
  for at, bone in Bone.all {
    invariant every done in Bone.all[..at] { needs.covers(fragments_of(done, finds)) }
    invariant needs.is_justified_by(finds)

    needs.add_bone(fragments_of(bone, finds))
  }

  needs
}

pub fn fragments_of(bone: Bone, finds: [Find]) -> List<Fragment> {
  finds.filter(find => find.fragment.bone == bone).map(find => find.fragment)
}

// Takes in all the fragments of one bone.
fn Needs.add_bone(edit self, fragments: [Fragment]) {
  claim @covers(fragments) and @grew_only_for(fragments, old self)

  by_size = fragments.sorted_by(fragment => fragment.lengths.high)
  marks = by_size.map(landmarks_on)
  for low in Set.of(by_size.map(fragment => fragment.lengths.low)) { @add_row(low, by_size, marks) }

  proof order_is_ignored(self, old self, by_size, fragments)
}

// Takes in the ranges that start at `low`. `marks` has each fragment's landmarks.
fn Needs.add_row(edit self, low: Length, by_size: [Fragment], marks: [List<Int>]) {
  proved require are_by_size(by_size), marks.size == by_size.size
  proved require every i, fragment in by_size { are_marks_of(fragment, marks[i]) }
  claim @covers_row(low, by_size) and @grew_only_for(by_size, old self)

  var seen = List.filled(landmarks.size, 0), most = 0
  for i, fragment in by_size {
    invariant are_counts_of(seen, by_size[..i], low) and is_most_of(most, seen)
    invariant @covers_row(low, by_size[..i]) and @grew_only_for(by_size, old self)

    if fragment.lengths.low < low { continue }

    most = max(most, tick_off(edit seen, marks[i]))
    prove are_counts_of(seen, by_size[..i + 1], low) and is_most_of(most, seen)
    proof most_is_the_fewest(most, seen, by_size, i, low)
    high = fragment.lengths.high
    @table.set(low, high, max(@table.within(low, high), most))
  }
}

// Counts one more of each of these landmarks, and returns the most animals that one of them needs.
fn tick_off(edit seen: List<Int>, marks: [Int]) -> Int {
  proved require seen.size == landmarks.size, every count in seen { count >= 0 }
  proved require every mark in marks { 0 <= mark < landmarks.size }
  proved require every later in 0..marks.size {
    every earlier in 0..later { marks[earlier] < marks[later] }
  }

  claim seen.size == landmarks.size
  claim every mark in 0..seen.size { seen[mark] == (old seen)[mark] + Int(marks.has(mark)) }
  claim every mark in marks { animals_for(landmarks[mark], seen[mark]) <= result }
  claim result == 0 or any mark in marks { animals_for(landmarks[mark], seen[mark]) == result }

  var most = 0
  for mark in marks {
    seen[mark] += 1
    most = max(most, seen[mark].ceil_div(landmarks[mark].per_animal()))
  }

  most
}

// The positions in `landmarks` of those that the fragment has.
fn landmarks_on(fragment: Fragment) -> List<Int> {
  claim are_marks_of(fragment, result)

  var positions = List<Int>()
  for i, landmark in landmarks {
    invariant every it: Int {
      positions.has(it) == (0 <= it < i and landmarks[it].is_surely_on(fragment))
    }

    if landmark.is_surely_on(fragment) { positions.push(i) }
  }

  positions
}

pub fn Needs.count(self) -> Int { @table.total() }

// What the needs would be if one bone had these fragments, which must include those that it had
// before, or more exact versions of them.
pub fn Needs.with_bone(self, fragments: [Fragment]) -> Needs {
  var needs = copy self
  needs.add_bone(fragments)
  needs
}

// As few animals as will meet every need, each as large as it can be.
pub fn Needs.animals(self) -> List<Animal> {
  totals = @table.running_totals()
  var animals = List<Animal>()
  for length in shortest..=longest {
    animals.grow_by(totals[length] - totals[length - 1], Animal { length })
  }

  animals
}

// `finds` are those that the needs were made from.
pub fn Needs.tally(self, finds: [Find]) -> Tally {
  claim if @count() returns needed and @describes(finds) { needed <= result.count(finds) }
  claim every other: Tally {
    if @describes(finds) { other.count(finds) <= result.count(finds) }
  }

  totals = @table.running_totals()
  ranges = @table.ranges_behind(totals)
  var groups = List<Group>()
  for at, lengths in ranges {
    invariant if @describes(finds) {
      groups.sum(group => group.count(finds))
        >= ranges[..at].sum(range => @table.within(range.low, range.high))
    }

    group = strongest_group(finds, lengths)
    proof strongest_meets_the_need(self, group, finds)
    groups.push(group)
  }

  prove every other: Tally {
    if @describes(finds) { other.count(finds) <= totals[longest] }
  } by {
    if @describes(finds) {
      totals_bound_groups(self, totals, other.groups, finds, longest)
    }
  }

  Tally { groups: groups.reversed() }
}

fn strongest_group(finds: [Find], lengths: Lengths) -> Group {
  claim result.lengths == lengths and is_strongest(result, finds)

  in_range = finds.filter(find => find.fragment.lengths.is_within(lengths))
  groups = landmarks.flat_map(landmark => Bone.all.map(bone => Group { bone, landmark, lengths }))
  best = groups.min_by(group => -group.count(in_range)) else panic("there are landmarks and bones")
  prove every group in groups { group.lengths == lengths }
  prove every landmark in landmarks {
    every bone: Bone { groups.has(Group { bone, landmark, lengths }) }
  }

  proof best_listed_is_strongest(best, groups, finds)
  best
}
