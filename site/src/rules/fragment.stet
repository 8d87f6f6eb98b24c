// What's known about one identified fragment, and what's still open.
import json { Json }
import ./bones { Bone, Portion }

// A bone that isn't one of a pair is on the midline.
pub type Side = left | right | unknown | midline

// A run of neighboring portions, since a fragment is one piece. It holds a portion only if it has
// more than half of it, so two pieces of one bone never hold the same portion.
pub data Span { first: Portion, last: Portion } where first <= last

// An animal's length from snout to tail, in half meters.
pub const shortest = 2
pub const longest = 24
pub type Length = Int where shortest <= it <= longest

// The lengths that an animal could have had, including both ends.
pub data Lengths { low: Length, high: Length } where low <= high

pub data Fragment { bone: Bone, side: Side, portions: Span, lengths: Lengths }
  where (side == :midline) == not bone.is_paired

pub Side is Json
pub Span is Json
pub Lengths is Json
pub Fragment is Json

pub const whole_bone = Span { first: 0, last: 4 }
pub const any_length = Lengths { low: shortest, high: longest }

// Whether a fragment that's recorded on this side could really be on `actual`.
pub fn Side.allows(self, actual: Side) -> Bool {
  if self == :unknown { actual is :left | :right } else { actual == self }
}

// The side of a bone whose side nobody has told.
pub fn untold_side(bone: Bone) -> Side {
  if bone.is_paired { :unknown } else { :midline }
}

pub fn Span.has(self, portion: Int) -> Bool { @first <= portion <= @last }

pub fn Span.overlaps(self, other: Span) -> Bool {
  claim result == any portion: Portion { @has(portion) and other.has(portion) }

  @first <= other.last and other.first <= @last
}

pub fn Lengths.has(self, length: Int) -> Bool { @low <= length <= @high }

pub fn Lengths.overlaps(self, other: Lengths) -> Bool {
  claim result == any length: Length { @has(length) and other.has(length) }

  @low <= other.high and other.low <= @high
}

pub fn Lengths.is_within(self, other: Lengths) -> Bool { other.low <= @low and @high <= other.high }
