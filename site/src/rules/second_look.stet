// Finds the fragments of unknown side that could raise the count, if their side were told. Each is
// listed unless a herd is found that has it on the left, and another that has it on the right.
import ./argument { Doubt }
import ./bones { Bone, Portion }
import ./census { Census, usual_budget }
import ./find { Find, have_different_ids }
import ./fragment { Side }
import ./herd { Herd, Seat }
import ./mixed_needs { MixedNeeds }
import ./packing { repack }
import ./search { judge }

// A search afresh seldom finds a fit that moving the others didn't, and is slow on many finds.
const most_finds_to_search = 50

// Whether the find can be a left, and can be a right, with no more animals than the census has
// drawn.
pub spec fn fits_either_way(find: Find, census: Census) -> Bool {
  fits_on(:left, find, census) and fits_on(:right, find, census)
}

pub spec fn fits_on(side: Side, find: Find, census: Census) -> Bool {
  any herd: Herd {
    herd.accounts_for(census.finds)
      and herd.side_of(find) == side
      and herd.animals.size <= census.herd.animals.size
  }
}

// It doesn't say which side would raise the count, so that nobody is nudged toward it.
pub fn second_looks(census: Census) -> List<Find> {
  claim every find in result { census.finds.has(find) and find.fragment.side == :unknown }
  claim every find in census.finds {
    if have_different_ids(census.finds) and find.fragment.side == :unknown {
      result.has(find) or fits_either_way(find, census)
    }
  }

  finds = census.finds
  needs = MixedNeeds.of(finds)
  var herd = copy census.herd, budget = usual_budget, listed = List<Find>()
  for at, find in finds {
    invariant herd.animals.size <= census.herd.animals.size
    invariant if have_different_ids(finds) { herd.accounts_for(finds) }
    invariant every done in finds[..at] {
      if have_different_ids(finds) and done.fragment.side == :unknown {
        listed.has(done) or fits_either_way(done, census)
      }
    }

    if find.fragment.side != :unknown { continue }

    // If the search gave up, there are skeletons to spare, so a find can fit and still raise the
    // count.
    raises_the_tally = not census.is_exact() and [true, false].any(is_left => {
      census.is_raised_by(
        Doubt { id: find.id, question: :is_left }.suppose_of(is_left, find),
        needs,
      )
    })

    if raises_the_tally or not cross_over(edit herd, find, finds, edit budget) { listed.push(find) }
  }

  listed
}

// Moves the find to its other side, with no more animals. Returns false if no way was found.
fn cross_over(edit herd: Herd, find: Find, finds: [Find], edit budget: Int) -> Bool {
  proved require finds.has(find), find.fragment.side == :unknown
  claim herd.animals.size <= old herd.animals.size
  claim if have_different_ids(finds) and (old herd).accounts_for(finds) { herd.accounts_for(finds) }
  claim if result { herd.side_of(find) != (old herd).side_of(find) }

  side = if herd.side_of(find) == :left { Side.right } else { :left }
  if free_seat(herd, find, side, finds) is some(seat) {
    spec before = herd
    herd.seats[find.id] = seat
    proof a_free_seat_can_be_taken(before, herd, find, seat, finds)
    return true
  }

  told = Doubt { id: find.id, question: :is_left }.suppose(side == :left, finds)
  other =
    repack(herd, told) else (search_afresh(told, herd.animals.size, edit budget) else return false)
  is_across = other.side_of(find) == side and other.animals.size <= herd.animals.size
  if not (is_across and other.is_checked_against(finds)) { return false }
  herd = other
  true
}

// A seat on this side that the find can take without turning out any other.
fn free_seat(herd: Herd, find: Find, side: Side, finds: [Find]) -> Seat? {
  claim if result is some(seat) { seat.side == side and is_free(herd, seat, find, finds) }

  fragment = find.fragment
  taken = finds
    .filter(
      other => other.fragment.bone == fragment.bone
        and other.fragment.portions.overlaps(fragment.portions)
    )
    .map(other => herd.seats.get(other.id))
  for animal, it in herd.animals {
    seat = Seat { animal, side }
    if it.suits(find) and not taken.has(seat) { return seat }
  }

  none
}

fn search_afresh(finds: [Find], limit: Int, edit budget: Int) -> Herd? {
  if finds.size > most_finds_to_search { return none }
  if judge(finds, limit, edit budget) is :enough(herd) { herd } else { none }
}

spec fn is_free(herd: Herd, seat: Seat, find: Find, finds: [Find]) -> Bool {
  0 <= seat.animal < herd.animals.size
    and herd.animals[seat.animal].suits(find)
    and every other in finds {
      every portion: Portion {
        not (find.fragment.portions.has(portion)
          and herd.puts(other, seat, find.fragment.bone, portion))
      }
    }
}

proof fn a_free_seat_can_be_taken(
  before: Herd,
  after: Herd,
  find: Find,
  taken: Seat,
  finds: [Find],
) {
  require finds.has(find)
  require is_free(before, taken, find, finds), find.fragment.side.allows(taken.side)
  require after.animals == before.animals, after.seats.get(find.id) == taken
  require every id: Int { id == find.id or after.seats.get(id) == before.seats.get(id) }
  claim if have_different_ids(finds) and before.accounts_for(finds) { after.accounts_for(finds) }

  if have_different_ids(finds) and before.accounts_for(finds) and finds.find(find) is some(at) {
    prove every seat: Seat {
      every bone: Bone {
        every portion: Portion { finds.count(it => after.puts(it, seat, bone, portion)) <= 1 }
      }
    } by {
      count_differs_at(
        finds,
        at,
        it => after.puts(it, seat, bone, portion),
        it => before.puts(it, seat, bone, portion),
      )
    }
  }
}
