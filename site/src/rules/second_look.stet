// Finds the fragments of unknown side that could raise the count, if their side were told. Each is
// listed unless a herd is found that has it on the left, and another that has it on the right.
import ./argument { Doubt }
import ./census { Census, usual_budget }
import ./fragment { Find, Side }
import ./herd { Herd, Seat }
import ./needs { Needs }
import ./packing { repack }
import ./search { answers_within, judge }

// A search afresh seldom finds a fit that moving the others didn't, and is slow on many finds.
const most_finds_to_search = 50

// It doesn't say which side would raise the count, so that nobody is nudged toward it.
pub fn second_looks(census: Census) -> List<Find> {
  finds = census.finds
  needs = Needs.of(finds)
  var herd = copy census.herd, budget = usual_budget, listed = List<Find>()
  for find in finds {
    if find.fragment.side != :unknown { continue }

    // If the search gave up, there are skeletons to spare, so a find can fit and still raise the
    // count.
    raises_the_tally =
      not census.is_exact() and answers_within(census.count, find, :is_left, finds, needs) < 2
    if raises_the_tally or not cross_over(edit herd, find, finds, edit budget) { listed.push(find) }
  }

  listed
}

// Moves the find to its other side, with no more animals. Returns false if no way was found.
fn cross_over(edit herd: Herd, find: Find, finds: [Find], edit budget: Int) -> Bool {
  side = if herd.side_of(find) == :left { Side.right } else { :left }
  if free_seat(herd, find, side, finds) is some(seat) {
    herd.seats[find.id] = seat
    return true
  }

  told = Doubt { id: find.id, question: :is_left }.suppose(side == :left, finds)
  other =
    repack(herd, told) else (search_afresh(told, herd.animals.size, edit budget) else return false)
  if not other.is_checked_against(finds) { panic("the skeletons don't hold the finds") }
  herd = other
  true
}

// A seat on this side that the find can take without turning out any other.
fn free_seat(herd: Herd, find: Find, side: Side, finds: [Find]) -> Seat? {
  fragment = find.fragment
  taken = finds
    .filter(
      other => other.fragment.bone == fragment.bone
        and other.fragment.portions.overlaps(fragment.portions)
    )
    .map(other => herd.seats.get(other.id))
  for animal, length in herd.animals {
    seat = Seat { animal, side }
    if fragment.lengths.has(length) and not taken.has(seat) { return seat }
  }

  none
}

fn search_afresh(finds: [Find], limit: Int, edit budget: Int) -> Herd? {
  if finds.size > most_finds_to_search { return none }
  if judge(finds, limit, edit budget) is :enough(herd) { herd } else { none }
}
