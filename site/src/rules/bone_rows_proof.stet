// What the table by bone promises, and the proof that it never shows too many animals.
part of bone_rows

import ./apart_proof {
  a_herd_accounts_for_fewer, an_animal_has_two_sides, sharing_a_seat_is_possible,
}
import ./catalog { Entry, finds_in }
import ./fragment { Side }
import ./herd { Herd, Seat }
import ./tally_proof { counts_cover }

pub proof fn each_confirmed_entry_is_there_once(entries: [Entry], id: Int) {
  require 0 <= id < entries.size
  claim if finds_in(entries) returns finds and rows_by_bone(finds) returns rows {
    rows.sum(row => row.finds.count(find => find.id == id))
      == Int(entries[id].status is :confirmed(_))
  }
}

// The larger of left and right, once each unknown side has been put with whichever has fewer.
spec fn larger_side(left: Int, right: Int, unknown: Int) -> Int {
  if unknown <= 0 { return max(left, right) }
  if left < right {
    larger_side(left + 1, right, unknown - 1)
  } else {
    larger_side(left, right + 1, unknown - 1)
  }
}

spec fn as_published(bone: Bone, finds: [Find]) -> Int {
  if bone == :sacrum { return finds.size }
  larger_side(
    finds.count(find => find.fragment.side == :left),
    finds.count(find => find.fragment.side == :right),
    finds.count(find => find.fragment.side == :unknown),
  )
}

pub proof fn animals_are_as_published(row: BoneRow) {
  claim row.animals() == as_published(row.bone, row.counted)
  claim 1 <= row.animals() <= as_published(row.bone, row.finds)
  claim if every a in row.finds {
    every b in row.finds { not could_join(a, b) }
  } {
    row.animals() == as_published(row.bone, row.finds)
  }

  the_sum_is_as_published(row.bone, row.counted)
  the_sum_is_as_published(row.bone, row.finds)
}

proof fn the_sum_is_as_published(bone: Bone, finds: [Find]) {
  require are_all_of(bone, finds)
  claim animals_for(bone, finds) == as_published(bone, finds)

  counts = Counts.of(finds)
  sides_even_out(counts.left, counts.right, counts.unknown)
}

proof fn sides_even_out(left: Int, right: Int, unknown: Int) {
  require left >= 0, right >= 0, unknown >= 0
  claim larger_side(left, right, unknown) == max(max(left, right), (left + right + unknown + 1) / 2)

  if unknown > 0 {
    sides_even_out(left + 1, right, unknown - 1)
    sides_even_out(left, right + 1, unknown - 1)
  }
}

// No story of the finds has fewer animals than a row shows. That covers each story in which two
// pieces are one bone, and each side that an unknown one could be.
pub proof fn animals_are_never_too_high(finds: [Find], row: BoneRow, herd: Herd) {
  require herd.accounts_for(finds)
  claim if rows_by_bone(finds) returns rows and rows.has(row) { row.animals() <= herd.animals.size }

  if row.finds == finds.filter(find => find.fragment.bone == row.bone) {
    a_herd_accounts_for_fewer(herd, row.finds, find => not could_join_any(find, row.counted))
    separate_bones_need_their_animals(herd, row.bone, row.counted)
  }
}

// The same as `stand_for`, in any order.
spec fn is_a_fair_choice(chosen: [Find], finds: [Find]) -> Bool {
  (every find in chosen { finds.has(find) })
    and every find in finds { chosen.has(find) != could_join_any(find, chosen) }
}

proof fn a_fair_choice_stands_for_all(chosen: [Find], finds: [Find]) {
  require is_a_fair_choice(chosen, finds)
  claim stand_for(finds.filter(find => chosen.has(find)), finds)

  counted = finds.filter(find => chosen.has(find))
  prove every find in finds {
    could_join_any(find, counted) == could_join_any(find, chosen)
  }
}

spec fn are_separate_bones(bone: Bone, finds: [Find]) -> Bool {
  are_all_of(bone, finds) and every a in finds {
    every b in finds { not could_join(a, b) }
  }
}

proof fn separate_bones_need_their_animals(herd: Herd, bone: Bone, finds: [Find]) {
  require herd.accounts_for(finds), are_separate_bones(bone, finds)
  claim animals_for(bone, finds) <= herd.animals.size

  n = herd.animals.size
  prove every find in finds { (herd.animal_of(find) else -1) < n }
  if bone.is_paired {
    a_side_has_few(herd, bone, finds, :left, n)
    a_side_has_few(herd, bone, finds, :right, n)
    an_animal_has_two_sides(herd, finds)
  } else {
    a_side_has_few(herd, bone, finds, :midline, n)
  }
}

// The first `n` animals have no more than one each on this side.
proof fn a_side_has_few(herd: Herd, bone: Bone, finds: [Find], side: Side, n: Int) {
  require herd.accounts_for(finds), are_separate_bones(bone, finds), side != :unknown
  require 0 <= n <= herd.animals.size
  claim finds.count(find => find.fragment.side == side and (herd.animal_of(find) else -1) < n) <= n

  if n > 0 {
    a_side_has_few(herd, bone, finds, side, n - 1)
    seat = Seat { animal: n - 1, side }
    a_seat_has_one_bone(herd, bone, finds, seat)
    counts_cover(
      finds,
      find => find.fragment.side == side and (herd.animal_of(find) else -1) < n,
      find => find.fragment.side == side and (herd.animal_of(find) else -1) < n - 1,
      find => herd.seats.get(find.id) == seat,
    )
  }
}

proof fn a_seat_has_one_bone(herd: Herd, bone: Bone, finds: [Find], seat: Seat) {
  require herd.accounts_for(finds), are_separate_bones(bone, finds)
  claim finds.count(find => herd.seats.get(find.id) == seat) <= 1

  prove every later in 0..finds.size {
    every earlier in 0..later {
      herd.seats.get(finds[earlier].id) != herd.seats.get(finds[later].id)
    }
  } by {
    sharing_a_seat_is_possible(herd, finds, earlier, later)
  }
}
