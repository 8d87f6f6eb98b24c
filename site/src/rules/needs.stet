// Finds the strongest tally. It first works out how many animals each range of lengths needs, and
// then picks the separate ranges that need the most between them.
import ./bones { Bone, Portion, portion_count }
import ./fragment { Find, Fragment, Length, Lengths, Side, longest, shortest }
import ./tally { Group, Landmark, Tally }

const row_size = longest + 1
const landmarks = list_landmarks()

// The simplest come first, so that they win a tie.
fn list_landmarks() -> List<Landmark> {
  var all = List<Landmark>()
  for side in [Side.left, :right, :midline] {
    for portion in 0..portion_count { all.push(:single(side, portion)) }
  }

  for portion in 0..portion_count { all.push(:pair(portion, portion)) }
  for left in 0..portion_count {
    for right in 0..portion_count {
      if right != left { all.push(:pair(left, right)) }
    }
  }

  all
}

// For each range of lengths, the count of the best group that's been found in it.
pub type Needs { counts: List<Int> }

pub fn Needs.of(finds: [Find]) -> Needs {
  var needs = Needs { counts: List.filled(row_size * row_size, 0) }
  for bone in Bone.all { needs.add_bone(fragments_of(bone, finds)) }
  needs
}

pub fn fragments_of(bone: Bone, finds: [Find]) -> List<Fragment> {
  finds.filter(find => find.fragment.bone == bone).map(find => find.fragment)
}

// Takes in all the fragments of one bone.
fn Needs.add_bone(edit self, fragments: [Fragment]) {
  by_size = fragments.sorted_by(fragment => fragment.lengths.high)
  marks = by_size.map(landmarks_on)
  for low in Set.of(by_size.map(fragment => fragment.lengths.low)) {
    var seen = List.filled(landmarks.size, 0), most = 0
    for i, fragment in by_size {
      if fragment.lengths.low < low { continue }
      for mark in marks[i] {
        seen[mark] += 1
        most = max(most, seen[mark].ceil_div(landmarks[mark].per_animal()))
      }

      at = low * row_size + fragment.lengths.high
      @counts[at] = max(@counts[at], most)
    }
  }
}

// The positions in `landmarks` of those that the fragment has.
fn landmarks_on(fragment: Fragment) -> List<Int> {
  var positions = List<Int>()
  for i, landmark in landmarks {
    if landmark.is_surely_on(fragment) { positions.push(i) }
  }

  positions
}

fn Needs.within(self, low: Int, high: Int) -> Int { @counts[low * row_size + high] }

// For each length, how many animals there must be of that length or less.
fn Needs.running_totals(self) -> List<Int> {
  var totals = List.filled(row_size, 0)
  for high in shortest..=longest {
    var most = totals[high - 1]
    for low in shortest..=high { most = max(most, totals[low - 1] + @within(low, high)) }
    totals[high] = most
  }

  totals
}

pub fn Needs.count(self) -> Int { @running_totals()[longest] }

// What the count would be if one bone had these fragments, which must include those that it had
// before, or more exact versions of them.
pub fn Needs.count_with(self, fragments: [Fragment]) -> Int {
  var needs = copy self
  needs.add_bone(fragments)
  needs.count()
}

// As few animals as will meet every need, each as large as it can be.
pub fn Needs.animals(self) -> List<Length> {
  totals = @running_totals()
  var animals = List<Length>()
  for length in shortest..=longest { animals.grow_by(totals[length] - totals[length - 1], length) }
  animals
}

// `finds` are those that the needs were made from.
pub fn Needs.tally(self, finds: [Find]) -> Tally {
  totals = @running_totals()
  var groups = List<Group>(), high = longest
  while totals[high] > 0 {
    while totals[high - 1] == totals[high] { high -= 1 }

    // The widest range that will do keeps the groups few.
    var low = shortest
    while totals[low - 1] + @within(low, high) < totals[high] { low += 1 }
    groups.push(strongest_group(finds, Lengths { low, high }))
    high = low - 1
  }

  Tally { groups: groups.reversed() }
}

fn strongest_group(finds: [Find], lengths: Lengths) -> Group {
  in_range = finds.filter(find => find.fragment.lengths.is_within(lengths))
  groups = landmarks.flat_map(landmark => Bone.all.map(bone => Group { bone, landmark, lengths }))
  groups.min_by(group => -group.count(in_range)) else panic("there are landmarks and bones")
}
