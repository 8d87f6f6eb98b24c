// Compares finds two at a time: whether they could share a bone, a side or an animal.
import ./find { Find }
import ./fragment { Fragment }

pub fn could_be_one_bone(a: Fragment, b: Fragment) -> Bool {
  could_share_side = a.side == b.side or a.side == :unknown or b.side == :unknown
  could_share_size = a.lengths.overlaps(b.lengths)
  a.bone == b.bone and could_share_side and could_share_size and not a.portions.overlaps(b.portions)
}

pub fn differ_in_genus(a: Find, b: Find) -> Bool {
  if a.genus is not none {
    not b.allows(a.genus)
  } else {
    b.genus is not none and not a.allows(b.genus)
  }
}

// Why two finds can't be from one animal.
pub type Clash = genus | size | portion

pub fn clash_between(a: Find, b: Find) -> Clash? {
  (one, other) = (a.fragment, b.fragment)
  if differ_in_genus(a, b) { return :genus }
  if a.id == b.id { return none }
  if not one.lengths.overlaps(other.lengths) { return :size }
  is_one_bone = one.bone == other.bone and one.side == other.side and one.side != :unknown
  if is_one_bone and one.portions.overlaps(other.portions) { :portion } else { none }
}

// Whether no animal could have one of these and one of those.
pub fn are_apart(these: [Find], those: [Find]) -> Bool {
  these.all(a => those.all(b => clash_between(a, b) is not none))
}

// Whether two pieces of paired bones could both be from the left of one animal, or both the right.
pub fn could_share_a_side(a: Find, b: Find) -> Bool {
  (one, other) = (a.fragment, b.fragment)
  (one.side == other.side or one.side == :unknown or other.side == :unknown)
    and not differ_in_genus(a, b)
    and one.lengths.overlaps(other.lengths)
    and not (one.bone == other.bone and one.portions.overlaps(other.portions))
}

// Whether each needs a left or a right side to itself, so that an animal has at most two of them.
pub fn need_a_side_each(finds: [Find]) -> Bool {
  every later in 0..finds.size {
    finds[later].fragment.side != :midline
      and every earlier in 0..later { not could_share_a_side(finds[earlier], finds[later]) }
  }
}
