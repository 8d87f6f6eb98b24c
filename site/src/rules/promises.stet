// The first two rules of SPEC.md, in their own words. The third is the claim on `Census`.
import ./argument { Doubt }
import ./census { Census }
import ./fragment { Find, Length, could_be_one_bone }
import ./herd { Herd, Seat }

pub proof fn parts_of_one_bone_are_one_animal(a: Find, b: Find) {
  require a.id != b.id, could_be_one_bone(a.fragment, b.fragment)
  claim if Census.of([a, b]) returns census { census.count <= 1 }

  told = if a.fragment.side == :unknown { b.fragment.side } else { a.fragment.side }
  seat = Seat { animal: 0, side: if told == :unknown { :left } else { told } }
  length = max(a.fragment.lengths.low, b.fragment.lengths.low)
  if one_animal(length, seat, a.id, b.id) returns herd { prove herd.accounts_for([a, b]) }
}

fn one_animal(length: Length, seat: Seat, first_id: Int, second_id: Int) -> Herd {
  var herd = Herd { animals: [length], seats: Map() }
  herd.seats[first_id] = seat
  herd.seats[second_id] = seat
  herd
}

// Whichever side a fragment turns out to be from, any herd that then accounts for the finds is at
// least as large as the count that was made while the side was unknown.
pub proof fn no_side_is_assumed(finds: [Find], id: Int, is_left: Bool, herd: Herd) {
  spec told = Doubt { id, question: :is_left }.suppose(is_left, finds)

  require herd.accounts_for(told)

  claim if Census.of(finds) returns census { census.count <= herd.animals.size }

  prove every i, find in finds { herd.seats_fairly(told[i]) and herd.seats_fairly(find) }
  prove herd.accounts_for(finds)
}
