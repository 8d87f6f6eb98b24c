// The table by bone, which has what was found of each, left and right.
import ./bones { Bone, Portion, portion_count }
import ./fragment { Find, could_be_one_bone, differ_in_genus }
import ./tally { Landmark }

// A bone on the midline is only in `all`.
pub data Counts { left: Int, right: Int, unknown: Int, all: Int }

pub fn Counts.of(finds: [Find]) -> Counts {
  Counts {
    left: finds.count(find => find.fragment.side == :left),
    right: finds.count(find => find.fragment.side == :right),
    unknown: finds.count(find => find.fragment.side == :unknown),
    all: finds.size,
  }
}

// The animals that these finds of one bone stand for, if each is from a bone of its own.
fn animals_for(bone: Bone, finds: [Find]) -> Int {
  counts = Counts.of(finds)
  if not bone.is_paired { return counts.all }
  max(max(counts.left, counts.right), (counts.all + 1) / 2)
}

// `counted` has the finds that stand for the row's animals.
pub data BoneRow { key bone: Bone, finds: List<Find>, counted: List<Find> }

pub fn BoneRow.counts(self) -> Counts { Counts.of(@finds) }

pub fn BoneRow.animals(self) -> Int { animals_for(@bone, @counted) }

// For a find that isn't counted, one that is, and that could be part of the same bone.
pub fn BoneRow.counted_for(self, find: Find) -> read Find? {
  @counted.first_where(other => could_join(find, other))
}

fn could_join(a: Find, b: Find) -> Bool {
  could_be_one_bone(a.fragment, b.fragment) and not differ_in_genus(a, b)
}

// Two finds that could be parts of one bone never count as two animals, so this leaves out one of
// any such two. It tries starting from each portion on the left with each on the right.
fn choose_counted(bone: Bone, finds: [Find]) -> List<Find> {
  by_size = finds.sorted_by(find => find.fragment.lengths.high)
  var best = List<Find>()
  for left in 0..portion_count {
    for right in 0..portion_count {
      chosen = separate_bones(by_size, left, right)
      if chosen.size == finds.size { return chosen }
      if animals_for(bone, chosen) > animals_for(bone, best) { best = chosen }
    }
  }

  best
}

// The finds that repeat these portions, and then each other one that couldn't join any so far.
fn separate_bones(finds: [Find], left: Portion, right: Portion) -> List<Find> {
  var chosen = finds.filter(find => repeats(find, left, right))
  for find in finds {
    if repeats(find, left, right) { continue }
    if not chosen.any(other => could_join(find, other)) { chosen.push(find) }
  }

  chosen
}

fn repeats(find: Find, left: Portion, right: Portion) -> Bool {
  Landmark.pair(left, right).is_surely_on(find.fragment)
    or Landmark.single(:midline, left).is_surely_on(find.fragment)
}

// A row for each bone that has a find, in the order of `Bone.all`.
pub fn rows_by_bone(finds: [Find]) -> List<BoneRow> {
  var rows = List<BoneRow>()
  for bone in Bone.all {
    own = finds.filter(find => find.fragment.bone == bone)
    if own.is_empty() { continue }
    rows.push(BoneRow { bone, finds: own, counted: choose_counted(bone, own) })
  }

  rows
}

pub fn total_of(rows: [BoneRow]) -> Counts {
  Counts {
    left: rows.sum(row => row.counts().left),
    right: rows.sum(row => row.counts().right),
    unknown: rows.sum(row => row.counts().unknown),
    all: rows.sum(row => row.counts().all),
  }
}
