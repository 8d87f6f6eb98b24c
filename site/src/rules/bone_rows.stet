// The table by bone, which has what was found of each, left and right.
import ./bones { Bone, Portion, portion_count }
import ./find { Find }
import ./pairs { could_be_one_bone, differ_in_genus }
import ./tally { Landmark }

part bone_rows_proof

// A bone on the midline is only in `all`.
pub data Counts { left: Int, right: Int, unknown: Int, all: Int }

pub fn Counts.of(finds: [Find]) -> Counts {
  Counts {
    left: finds.count(find => find.fragment.side == :left),
    right: finds.count(find => find.fragment.side == :right),
    unknown: finds.count(find => find.fragment.side == :unknown),
    all: finds.size,
  }
}

// The animals that these finds of one bone stand for, if each is from a bone of its own.
fn animals_for(bone: Bone, finds: [Find]) -> Int {
  counts = Counts.of(finds)
  if not bone.is_paired { return counts.all }
  max(max(counts.left, counts.right), (counts.all + 1) / 2)
}

// `counted` has the finds that stand for the row's animals.
pub type BoneRow { pub readonly bone: Bone, pub readonly finds: List<Find>, counted: List<Find> }
  claim not @finds.is_empty() and are_all_of(@bone, @finds)
  claim stand_for(@counted, @finds)

spec fn are_all_of(bone: Bone, finds: [Find]) -> Bool {
  every find in finds { find.fragment.bone == bone }
}

// Whether `counted` has just those of the finds that couldn't join one that it has. So no two in it
// could be parts of one bone, and nothing is left out for any other reason.
spec fn stand_for(counted: [Find], finds: [Find]) -> Bool {
  counted == finds.filter(find => not could_join_any(find, counted))
}

pub fn BoneRow.counts(self) -> Counts { Counts.of(@finds) }

pub fn BoneRow.animals(self) -> Int { animals_for(@bone, @counted) }

// For a find that isn't counted, one that is, and that could be part of the same bone.
pub fn BoneRow.counted_for(self, find: Find) -> read Find? {
  claim if @finds.has(find) { (result is none) == @counted.has(find) }

  @counted.first_where(other => could_join(find, other))
}

fn could_join(a: Find, b: Find) -> Bool {
  could_be_one_bone(a.fragment, b.fragment) and not differ_in_genus(a, b)
}

fn could_join_any(find: Find, others: [Find]) -> Bool {
  others.any(other => could_join(find, other))
}

// Two finds that could be parts of one bone never count as two animals, so this leaves out one of
// any such two. It tries starting from each portion on the left with each on the right.
fn choose_counted(bone: Bone, finds: [Find]) -> List<Find> {
  claim stand_for(result, finds)

  by_size = finds.sorted_by(find => find.fragment.lengths.high)
  var best = separate_bones(by_size, 0, 0)
  if best.size < finds.size {
    for left in 0..portion_count {
      for right in 0..portion_count {
        chosen = separate_bones(by_size, left, right)
        if animals_for(bone, chosen) > animals_for(bone, best) { best = chosen }
      }
    }
  }

  proof a_fair_choice_stands_for_all(best, finds)
  finds.filter(find => best.has(find))
}

// The finds that repeat these portions, and then each other one that couldn't join any so far.
fn separate_bones(finds: [Find], left: Portion, right: Portion) -> List<Find> {
  claim is_a_fair_choice(result, finds)

  var chosen = finds.filter(find => repeats(find, left, right))
  for at, find in finds {
    invariant every it in chosen { finds.has(it) and not could_join_any(it, chosen) }
    invariant every i, it in finds {
      if i < at or repeats(it, left, right) { chosen.has(it) or could_join_any(it, chosen) }
    }

    if repeats(find, left, right) { continue }
    if not could_join_any(find, chosen) { chosen.push(find) }
  }

  chosen
}

fn repeats(find: Find, left: Portion, right: Portion) -> Bool {
  Landmark.pair(left, right).is_surely_on(find.fragment)
    or Landmark.single(:midline, left).is_surely_on(find.fragment)
}

// A row for each bone that has a find, in the order of `Bone.all`.
pub fn rows_by_bone(finds: [Find]) -> List<BoneRow> {
  claim every row in result {
    row.finds == finds.filter(find => find.fragment.bone == row.bone)
  }

  claim every find in finds {
    any row in result { row.bone == find.fragment.bone }
  }

  claim every later in 0..result.size {
    every earlier in 0..later { Int(result[earlier].bone) < Int(result[later].bone) }
  }

  claim total_of(result) == Counts.of(finds)
  claim every id: Int {
    result.sum(row => row.finds.count(find => find.id == id)) == finds.count(find => find.id == id)
  }

  var rows = List<BoneRow>()
  for at, bone in Bone.all {
    invariant every row in rows { Int(row.bone) < at }
    invariant every find in finds {
      Int(find.fragment.bone) >= at or any row in rows { row.bone == find.fragment.bone }
    }

    invariant rows.sum(row => row.counts().left)
      == finds.count(find => Int(find.fragment.bone) < at and find.fragment.side == :left)
    invariant rows.sum(row => row.counts().right)
      == finds.count(find => Int(find.fragment.bone) < at and find.fragment.side == :right)
    invariant rows.sum(row => row.counts().unknown)
      == finds.count(find => Int(find.fragment.bone) < at and find.fragment.side == :unknown)
    invariant rows.sum(row => row.counts().all) == finds.count(find => Int(find.fragment.bone) < at)
    invariant every id: Int {
      rows.sum(row => row.finds.count(find => find.id == id))
        == finds.count(find => find.id == id and Int(find.fragment.bone) < at)
    }

    own = finds.filter(find => find.fragment.bone == bone)
    if own.is_empty() { continue }
    rows.push(BoneRow { bone, finds: own, counted: choose_counted(bone, own) })
  }

  rows
}

pub fn total_of(rows: [BoneRow]) -> Counts {
  Counts {
    left: rows.sum(row => row.counts().left),
    right: rows.sum(row => row.counts().right),
    unknown: rows.sum(row => row.counts().unknown),
    all: rows.sum(row => row.counts().all),
  }
}
