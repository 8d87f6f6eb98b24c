// What's known about one identified fragment, and what's still open.
import json { Json }
import ./bones { Bone, Portion }
import ./genus { Genus }

// A bone that isn't one of a pair is on the midline.
pub type Side = left | right | unknown | midline

// A run of neighboring portions, since a fragment is one piece. It holds a portion only if it has
// more than half of it, so two pieces of one bone never hold the same portion.
pub data Span { first: Portion, last: Portion } where first <= last

// An animal's length from snout to tail, in half meters.
pub const shortest = 2
pub const longest = 24
pub type Length = Int where shortest <= it <= longest

// The lengths that an animal could have had, including both ends.
pub data Lengths { low: Length, high: Length } where low <= high

pub data Fragment { bone: Bone, side: Side, portions: Span, lengths: Lengths }
  where (side == :midline) == not bone.is_paired

pub Side is Json
pub Span is Json
pub Lengths is Json
pub Fragment is Json

// An identified fragment, with its entry's genus and position in the catalog. Only an argument's
// cases rule a genus out, for a find that's undetermined.
pub data Find { key id: Int, fragment: Fragment, genus: Genus? = none, ruled_out: List<Genus> = [] }

pub spec fn have_different_ids(finds: [Find]) -> Bool {
  every later in 0..finds.size {
    every earlier in 0..later { finds[earlier].id != finds[later].id }
  }
}

pub const whole_bone = Span { first: 0, last: 4 }
pub const any_length = Lengths { low: shortest, high: longest }

// Whether a fragment that's recorded on this side could really be on `actual`.
pub fn Side.allows(self, actual: Side) -> Bool {
  if self == :unknown { actual is :left | :right } else { actual == self }
}

// The side of a bone whose side nobody has told.
pub fn untold_side(bone: Bone) -> Side {
  if bone.is_paired { :unknown } else { :midline }
}

pub fn Span.has(self, portion: Int) -> Bool { @first <= portion <= @last }

pub fn Span.overlaps(self, other: Span) -> Bool {
  claim result == any portion: Portion { @has(portion) and other.has(portion) }

  @first <= other.last and other.first <= @last
}

pub fn Lengths.has(self, length: Int) -> Bool { @low <= length <= @high }

pub fn Lengths.overlaps(self, other: Lengths) -> Bool {
  claim result == any length: Length { @has(length) and other.has(length) }

  @low <= other.high and other.low <= @high
}

pub fn Lengths.is_within(self, other: Lengths) -> Bool { other.low <= @low and @high <= other.high }

pub fn could_be_one_bone(a: Fragment, b: Fragment) -> Bool {
  could_share_side = a.side == b.side or a.side == :unknown or b.side == :unknown
  could_share_size = a.lengths.overlaps(b.lengths)
  a.bone == b.bone and could_share_side and could_share_size and not a.portions.overlaps(b.portions)
}

// Whether it could be from an animal of this genus, where none is one that nobody has named.
pub fn Find.allows(self, actual: Genus?) -> Bool {
  if @genus is not none { return @genus == actual }
  not (actual is some(genus) and @ruled_out.has(genus))
}

pub fn differ_in_genus(a: Find, b: Find) -> Bool {
  if a.genus is not none {
    not b.allows(a.genus)
  } else {
    b.genus is not none and not a.allows(b.genus)
  }
}

// Why two finds can't be from one animal.
pub type Clash = genus | size | portion

pub fn clash_between(a: Find, b: Find) -> Clash? {
  (one, other) = (a.fragment, b.fragment)
  if differ_in_genus(a, b) { return :genus }
  if a.id == b.id { return none }
  if not one.lengths.overlaps(other.lengths) { return :size }
  is_one_bone = one.bone == other.bone and one.side == other.side and one.side != :unknown
  if is_one_bone and one.portions.overlaps(other.portions) { :portion } else { none }
}

// Whether no animal could have one of these and one of those.
pub fn are_apart(these: [Find], those: [Find]) -> Bool {
  these.all(a => those.all(b => clash_between(a, b) is not none))
}

// Whether two pieces of paired bones could both be from the left of one animal, or both the right.
pub fn could_share_a_side(a: Find, b: Find) -> Bool {
  (one, other) = (a.fragment, b.fragment)
  (one.side == other.side or one.side == :unknown or other.side == :unknown)
    and not differ_in_genus(a, b)
    and one.lengths.overlaps(other.lengths)
    and not (one.bone == other.bone and one.portions.overlaps(other.portions))
}

// Whether each needs a left or a right side to itself, so that an animal has at most two of them.
pub fn need_a_side_each(finds: [Find]) -> Bool {
  every later in 0..finds.size {
    finds[later].fragment.side != :midline
      and every earlier in 0..later { not could_share_a_side(finds[earlier], finds[later]) }
  }
}

// In the order that they first appear, so that what a genus is called can't steer a search.
pub fn genera_of(finds: [Find]) -> List<Genus> {
  claim every find in finds {
    find.genus is none or any genus in result { find.genus == genus }
  }

  claim every genus in result {
    any find in finds { find.genus == genus }
  }

  claim every later in 0..result.size {
    every earlier in 0..later { result[earlier] != result[later] }
  }

  var genera = Set<Genus>()
  for find in finds {
    if find.genus is some(genus) { genera.add(genus) }
  }

  genera.keys()
}

// The finds of each genus, in that order too.
pub fn split_by_genus(finds: [Find]) -> Map<Genus, List<Find>> {
  var members = Map<Genus, List<Find>>()
  for find in finds {
    if find.genus is some(genus) { members.get_or_insert(genus, []).push(find) }
  }

  members
}
