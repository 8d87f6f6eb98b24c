// The direct way to prove a count: find a part that's repeated, in each of several sizes.
import ./bones { Bone, Portion }
import ./find { Find }
import ./fragment { Fragment, Lengths, Side }

// A portion that each skeleton has once, or a portion on the left together with one on the right.
pub type Landmark = single(side: Side, portion: Portion) | pair(left: Portion, right: Portion)

pub fn Landmark.per_animal(self) -> Int {
  if self is :single(_, _) { 1 } else { 2 }
}

// A fragment of unknown side has a landmark only if it would have it on either side.
pub fn Landmark.is_surely_on(self, fragment: Fragment) -> Bool {
  portions = fragment.portions
  match self {
    :single(side, portion) => side != :unknown and fragment.side == side and portions.has(portion)
    :pair(left, right) => match fragment.side {
      :left => portions.has(left)
      :right => portions.has(right)
      :unknown => portions.has(left) and portions.has(right)
      :midline => false
    }
  }
}

// The fragments that have one landmark of one bone, and whose animals were all within `lengths`.
pub data Group { bone: Bone, landmark: Landmark, lengths: Lengths }

pub fn Group.cites(self, fragment: Fragment) -> Bool {
  fragment.bone == @bone
    and fragment.lengths.is_within(@lengths)
    and @landmark.is_surely_on(fragment)
}

pub fn Group.specimens(self, finds: [Find]) -> List<Find> {
  finds.filter(find => @cites(find.fragment))
}

pub fn Group.count(self, finds: [Find]) -> Int {
  cited = finds.count(find => @cites(find.fragment))
  if @landmark is :single(_, _) { cited } else { (cited + 1) / 2 }
}

// Groups from the smallest animals to the largest. No animal can be in two, so their counts add up.
pub data Tally { groups: List<Group> } where are_in_separate_sizes(groups)

pub fn are_in_separate_sizes(groups: [Group]) -> Bool {
  every i in 1..groups.size { groups[i - 1].lengths.high < groups[i].lengths.low }
}

pub fn Tally.count(self, finds: [Find]) -> Int { @groups.sum(group => group.count(finds)) }

pub fn Tally.cites(self, fragment: Fragment) -> Bool { @groups.any(group => group.cites(fragment)) }
