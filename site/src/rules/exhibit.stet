// An argument with its specimens laid out, just as "Why no fewer" draws it.
import ./argument { Argument, Doubt }
import ./find { Find }
import ./pairs { are_apart, need_a_side_each }
import ./tally { Group, Tally, are_in_separate_sizes }

// One group's specimens. Within a case, a specimen has the side or size that's being supposed.
pub type Card {
  pub readonly group: Group,
  pub readonly members: List<Find>,
  pub readonly count: Int,
}
  // Each member has the group's landmark and size, and it takes this many animals to hold them.
  claim every member in @members { @group.cites(member.fragment) }
  claim @count == @members.size.ceil_div(@group.landmark.per_animal())

// The cards go from the smallest animals to the largest.
pub type Layout =
  | cards(List<Card>)
  | cases(doubt: Doubt, if_yes: Exhibit, if_no: Exhibit)
  | apart(first: Section, second: Section)
  | a_side_each(members: List<Find>)

// One of the counts that are added up, and the specimens that it's made from.
pub data Section { specimens: List<Find>, exhibit: Exhibit }

pub type Exhibit { pub readonly count: Int, pub readonly layout: Layout }
  // The figures that are drawn lead to the count.
  claim @count == match @layout {
    :cards(cards) => cards.sum(card => card.count)
    :cases(_, if_yes, if_no) => min(if_yes.count, if_no.count)
    :apart(first, second) => first.exhibit.count + second.exhibit.count
    :a_side_each(members) => members.size.ceil_div(2)
  }
  claim if @layout is :a_side_each(members) { need_a_side_each(members) }
  // No animal could have specimens from two sections.
  claim if @layout is :apart(first, second) { are_apart(first.specimens, second.specimens) }
  // No animal is the right size for two cards.
  claim if @layout is :cards(cards) { are_in_separate_sizes(cards.map(card => card.group)) }

// Whether the find that has this id is on any of the cards.
pub spec fn Exhibit.shows(self, id: Int) -> Bool {
  match @layout {
    :cards(cards) => any card in cards {
      any member in card.members { member.id == id }
    }
    :cases(_, if_yes, if_no) => if_yes.shows(id) or if_no.shows(id)
    :apart(first, second) => first.exhibit.shows(id) or second.exhibit.shows(id)
    :a_side_each(members) => any member in members { member.id == id }
  }
}

pub fn Exhibit.has_cases(self) -> Bool {
  match @layout {
    :cards(_) | :a_side_each(_) => false
    :cases(_, _, _) => true
    :apart(first, second) => first.exhibit.has_cases() or second.exhibit.has_cases()
  }
}

// The section itself, or else all those that it's the sum of.
pub fn Section.parts(self) -> List<Section> {
  if @exhibit.layout is :apart(first, second) { first.parts() + second.parts() } else { [self] }
}

// Whether the argument cites a find that has this id.
pub spec fn is_cited(id: Int, argument: Argument, finds: [Find]) -> Bool {
  any find in finds { find.id == id and argument.cites(find) }
}

pub fn Exhibit.of(argument: Argument, finds: [Find]) -> Exhibit {
  claim result.count == argument.count(finds)
  claim every id: Int { result.shows(id) == is_cited(id, argument, finds) }

  match argument {
    :direct(tally) => exhibit_of_tally(tally, finds)
    :by_cases(doubt, if_yes, if_no) => {
      yes = Exhibit.of(if_yes, doubt.suppose(true, finds))
      no = Exhibit.of(if_no, doubt.suppose(false, finds))
      Exhibit { count: min(yes.count, no.count), layout: :cases(doubt, yes, no) }
    }
    :among(selection, inner) => Exhibit.of(inner, selection.among(finds))
    :apart(first, second) => {
      (these, those) = (first.specimens(finds), second.specimens(finds))
      if not are_apart(these, those) { panic("two sections could share an animal") }
      one = Section { specimens: these, exhibit: Exhibit.of(first, these) }
      other = Section { specimens: those, exhibit: Exhibit.of(second, those) }
      Exhibit { count: one.exhibit.count + other.exhibit.count, layout: :apart(one, other) }
    }
    :a_side_each => {
      if not need_a_side_each(finds) { panic("two specimens could share a side") }
      Exhibit { count: finds.size.ceil_div(2), layout: :a_side_each(finds) }
    }
  }
}

fn exhibit_of_tally(tally: Tally, finds: [Find]) -> Exhibit {
  claim result.count == tally.count(finds)
  claim every id: Int {
    result.shows(id) == any find in finds { find.id == id and tally.cites(find.fragment) }
  }

  cards = tally.groups.map(group => Card.of(group, finds))
  Exhibit { count: tally.count(finds), layout: :cards(cards) }
}

fn Card.of(group: Group, finds: [Find]) -> Card {
  claim result.group == group and result.count == group.count(finds)
  claim every find: Find {
    result.members.has(find) == (finds.has(find) and group.cites(find.fragment))
  }

  Card { group, members: group.specimens(finds), count: group.count(finds) }
}
