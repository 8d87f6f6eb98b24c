// Short ways for tests to write fragments.
import ./bones { Bone, Portion }
import ./fragment { Find, Fragment, Length, Lengths, Side, Span }

pub fn piece(
  bone: Bone,
  side: Side,
  first: Portion,
  last: Portion,
  low: Length = 14,
  high: Length = 18,
) -> Fragment {
  Fragment { bone, side, portions: Span { first, last }, lengths: Lengths { low, high } }
}

pub fn numbered(fragments: [Fragment]) -> List<Find> {
  List.filled_by(fragments.size, id => Find { id, fragment: fragments[id] })
}
