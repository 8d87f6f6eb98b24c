// The proof that counts add up when their specimens can't share an animal, or a side of one.
import ./find { Find }
import ./herd { Herd, Seat }
import ./pairs { are_apart, clash_between, could_share_a_side, need_a_side_each }
import ./tally_proof { counts_cover }

pub proof fn a_herd_accounts_for_fewer(herd: Herd, finds: [Find], is_kept: fn(Find) -> Bool) {
  require herd.accounts_for(finds)
  claim herd.accounts_for(finds.filter(is_kept))
  claim herd.animals_holding(finds.filter(is_kept)) <= herd.animals_holding(finds)
}

pub proof fn those_apart_need_other_animals(
  herd: Herd,
  finds: [Find],
  these: [Find],
  those: [Find],
) {
  require herd.accounts_for(finds), are_apart(these, those)
  require every find in these { finds.has(find) }
  require every find in those { finds.has(find) }
  claim herd.animals_holding(these) + herd.animals_holding(those) <= herd.animals_holding(finds)

  prove every a in these {
    every b in those { herd.animal_of(a) != herd.animal_of(b) }
  } by {
    a_clash_means_two_animals(herd, finds, a, b)
  }
}

proof fn a_clash_means_two_animals(herd: Herd, finds: [Find], a: Find, b: Find) {
  require herd.accounts_for(finds), finds.has(a), finds.has(b), clash_between(a, b) is not none
  claim herd.animal_of(a) != herd.animal_of(b)

  if finds.find(a) is some(i) and finds.find(b) is some(j) {
    sharing_a_seat_is_possible(herd, finds, i, j)
  }
}

pub proof fn sharing_a_seat_is_possible(herd: Herd, finds: [Find], i: Int, j: Int) {
  require herd.accounts_for(finds), 0 <= i < finds.size, 0 <= j < finds.size, i != j
  claim if herd.seats.get(finds[i].id) == herd.seats.get(finds[j].id) {
    could_share_a_side(finds[i], finds[j])
  }

  (a, b) = (finds[i], finds[j])
  portion = max(a.fragment.portions.first, b.fragment.portions.first)
  if herd.seats.get(a.id) is some(seat) {
    prove finds.count(find => herd.puts(find, seat, a.fragment.bone, portion)) <= 1
  }
}

pub proof fn an_animal_has_two_sides(herd: Herd, finds: [Find]) {
  require herd.accounts_for(finds), need_a_side_each(finds)
  claim finds.size <= 2 * herd.animals_holding(finds)

  first_animals_have_two_sides(herd, finds, herd.animals.size)
}

proof fn first_animals_have_two_sides(herd: Herd, finds: [Find], n: Int) {
  require herd.accounts_for(finds), need_a_side_each(finds), 0 <= n <= herd.animals.size
  claim finds.count(find => (herd.animal_of(find) else -1) < n)
    <= 2 * range_list(0, n).count(animal => herd.holds_any(animal, finds))

  if n > 0 {
    (left, right) = (Seat { animal: n - 1, side: :left }, Seat { animal: n - 1, side: :right })
    first_animals_have_two_sides(herd, finds, n - 1)
    a_seat_has_one(herd, finds, left)
    a_seat_has_one(herd, finds, right)
    counts_cover(
      finds,
      find => herd.animal_of(find) == n - 1,
      find => herd.seats.get(find.id) == left,
      find => herd.seats.get(find.id) == right,
    )
    counts_cover(
      finds,
      find => (herd.animal_of(find) else -1) < n,
      find => (herd.animal_of(find) else -1) < n - 1,
      find => herd.animal_of(find) == n - 1,
    )
  }
}

proof fn a_seat_has_one(herd: Herd, finds: [Find], seat: Seat) {
  require herd.accounts_for(finds), need_a_side_each(finds)
  claim finds.count(find => herd.seats.get(find.id) == seat) <= 1

  prove every later in 0..finds.size {
    every earlier in 0..later {
      herd.seats.get(finds[earlier].id) != herd.seats.get(finds[later].id)
    }
  } by {
    sharing_a_seat_is_possible(herd, finds, earlier, later)
  }
}
