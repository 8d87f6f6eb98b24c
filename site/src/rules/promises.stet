// The rules of SPEC.md, in their own words. They rest on the claims of `Census`, one of which is
// that every count comes with its specimens.
import ./argument { Doubt, one_answer_is_true }
import ./bones { Bone, Portion }
import ./census { Census }
import ./find { Find, have_different_ids }
import ./fragment { Fragment, Side, any_length }
import ./genus { Genus }
import ./herd { Animal, Herd, Seat }
import ./pairs { could_be_one_bone, differ_in_genus }
import ./second_look { second_looks }
import ./skeletons { skeletons_of }
import ./tally { Group, Landmark, Tally }

pub proof fn overlapping_portions_are_separate_animals(
  census: Census,
  bone: Bone,
  side: Side,
  portion: Portion,
) {
  require side != :unknown
  claim census.count >= census.finds.count(find => {
    find.fragment.bone == bone
      and find.fragment.side == side
      and find.fragment.portions.has(portion)
  })

  group = Group { bone, landmark: :single(side, portion), lengths: any_length }
  prove Tally { groups: [group] }.count(census.finds) <= census.count
}

pub proof fn mismatched_sizes_are_separate_animals(census: Census, small: Find, large: Find) {
  require census.finds.has(small), census.finds.has(large)
  require small.fragment.lengths.high < large.fragment.lengths.low
  claim census.count >= 2

  groups = [group_around(small.fragment), group_around(large.fragment)]
  prove groups[0].count(census.finds) >= 1 and groups[1].count(census.finds) >= 1
  prove Tally { groups }.count(census.finds) <= census.count
}

pub proof fn any_find_is_an_animal(census: Census) {
  claim (census.count == 0) == census.finds.is_empty()

  if census.finds.first() is some(find) {
    group = group_around(find.fragment)
    prove group.count(census.finds) >= 1
    prove Tally { groups: [group] }.count(census.finds) <= census.count
  } else {
    prove Tally { groups: [] }.count(census.finds) <= census.count
  }
}

fn group_around(fragment: Fragment) -> Group {
  claim result.cites(fragment) and result.lengths == fragment.lengths

  (side, portion) = (fragment.side, fragment.portions.first)
  landmark: Landmark = if side == :unknown {
    :pair(portion, portion)
  } else {
    :single(side, portion)
  }

  Group { bone: fragment.bone, landmark, lengths: fragment.lengths }
}

pub proof fn parts_of_one_bone_are_one_animal(a: Find, b: Find) {
  require a.id != b.id, could_be_one_bone(a.fragment, b.fragment), not differ_in_genus(a, b)
  claim if Census.of([a, b]) returns census { census.count <= 1 }

  told = if a.fragment.side == :unknown { b.fragment.side } else { a.fragment.side }
  seat = Seat { animal: 0, side: if told == :unknown { :left } else { told } }
  length = max(a.fragment.lengths.low, b.fragment.lengths.low)
  genus = if a.genus is none { b.genus } else { a.genus }
  if one_animal(Animal { length, genus }, seat, a.id, b.id) returns herd {
    prove herd.accounts_for([a, b])
  }
}

fn one_animal(animal: Animal, seat: Seat, first_id: Int, second_id: Int) -> Herd {
  var herd = Herd { animals: [animal], seats: Map() }
  herd.seats[first_id] = seat
  herd.seats[second_id] = seat
  herd
}

// The two rules below say "told" by supposing an answer, so this pins down what that does.
pub proof fn telling_sets_only_the_side(finds: [Find], id: Int, is_left: Bool) {
  spec told = Doubt { id, question: :is_left }.suppose(is_left, finds)

  claim told.size == finds.size
  claim every i, find in finds {
    if find.id == id and find.fragment.side == :unknown {
      told[i] == Find {
        ..find,
        fragment: Fragment { ..find.fragment, side: if is_left { :left } else { :right } },
      }
    } else {
      told[i] == find
    }
  }
}

// Whichever side a fragment turns out to be from, any herd that then accounts for the finds is at
// least as large as the count that was made while the side was unknown.
pub proof fn no_side_is_assumed(finds: [Find], id: Int, is_left: Bool, herd: Herd) {
  spec told = Doubt { id, question: :is_left }.suppose(is_left, finds)

  require herd.accounts_for(told)

  claim if Census.of(finds) returns census { census.count <= herd.animals.size }

  prove every i, find in finds { herd.seats_fairly(told[i]) and herd.seats_fairly(find) }
  prove herd.accounts_for(finds)
}

// Whatever genus an undetermined fragment turns out to be, any herd that then accounts for the
// finds is at least as large as the count that was made before.
pub proof fn no_genus_is_assumed(finds: [Find], id: Int, genus: Genus, herd: Herd) {
  spec told = finds.map(
    find => if find.id == id and find.genus is none and find.ruled_out.is_empty() {
      Find { ..find, genus }
    } else {
      find
    }
  )

  require herd.accounts_for(told)

  claim if Census.of(finds) returns census { census.count <= herd.animals.size }

  prove every i, find in finds { herd.seats_fairly(told[i]) and herd.seats_fairly(find) }
  prove herd.accounts_for(finds)
}

pub proof fn no_skeleton_has_two_genera(census: Census) {
  claim if skeletons_of(census) returns skeletons {
    every skeleton in skeletons {
      every a in skeleton.parts {
        every b in skeleton.parts {
          a.find.genus is none or b.find.genus is none or a.find.genus == b.find.genus
        }
      }
    }
  }
}

// If the count is exact, telling the side of a fragment that isn't worth a second look can't raise
// it.
pub proof fn no_second_look_is_missed(census: Census, find: Find, is_left: Bool) {
  spec told = Doubt { id: find.id, question: :is_left }.suppose(is_left, census.finds)

  require have_different_ids(census.finds), census.is_exact()
  require census.finds.has(find), find.fragment.side == :unknown

  claim if second_looks(census) returns listed and Census.of(told) returns after {
    listed.has(find) or after.count <= census.count
  }

  prove every herd: Herd {
    if herd.accounts_for(census.finds)
        and herd.side_of(find) == if is_left { Side.left } else { :right } {
      herd.accounts_for(told)
    }
  } by {
    one_answer_is_true(Doubt { id: find.id, question: :is_left }, census.finds, herd)
  }
}
