// Short ways for tests to write fragments.
import ./bones { Bone, Portion }
import ./fragment { Find, Fragment, Length, Lengths, Side, Span }

pub fn piece(
  bone: Bone,
  side: Side,
  first: Portion,
  last: Portion,
  low: Length = 14,
  high: Length = 18,
) -> Fragment {
  Fragment { bone, side, portions: Span { first, last }, lengths: Lengths { low, high } }
}

pub fn numbered(fragments: [Fragment]) -> List<Find> {
  List.filled_by(fragments.size, id => Find { id, fragment: fragments[id] })
}

// A fragment to generate. It has few bones and sizes, so that fragments often get in each other's
// way.
pub type Step = Int where 0 <= it <= 3
pub data Sketch { is_tibia: Bool, side: Side, ends: (Portion, Portion), sizes: (Step, Step) }

pub fn Sketch.fragment(self) -> Fragment {
  bone = if @side == :midline { Bone.sacrum } else if @is_tibia { :tibia } else { :femur }
  ((a, b), (c, d)) = (@ends, @sizes)
  piece(bone, @side, min(a, b), max(a, b), low: 10 + min(c, d), high: 10 + max(c, d))
}

pub fn drawn(sketches: [Sketch]) -> List<Find> { numbered(sketches.map(it => it.fragment())) }
