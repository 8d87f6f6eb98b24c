// Fits the finds into skeletons, like musical chairs. A find with no free seat takes the one that
// turns out the fewest others, and is then a little harder to turn out itself. That's quick, but
// can miss a fit that exists.
import ./fragment { Find, Fragment, Length, Side, differ_in_genus, longest }
import ./herd { Animal, Herd, Seat }

const max_fights = 300
const eviction_cost = 2 * longest
const genus_cost = longest - 1

// When it's stuck, it gives all the finds, the most troublesome first.
pub type Packing = packed(Herd) | stuck(List<Find>)

data Guest { find: Find, side: Side, weight: Int }

// `likely` only steers finds toward a skeleton. It's the guests that decide its length and genus.
data Skeleton { likely: Animal, guests: List<Guest> = [] }

// It starts with these animals, and adds others as it needs them, up to `limit`. A find that has
// one of the `seats` starts there.
pub fn pack(
  finds: [Find],
  animals: [Animal],
  limit: Int,
  seats: Map<Int, Seat> = Map(),
) -> Packing {
  var skeletons = animals.map(likely => Skeleton { likely })
  var waiting = List<Guest>()
  for find in finds {
    if seats.get(find.id) is some(seat) {
      skeletons[seat.animal].guests.push(Guest { find, side: seat.side, weight: 1 })
    } else {
      waiting.push(Guest { find, side: find.fragment.side, weight: 1 })
    }
  }

  // The last in the list sits first, so known genera, known sides and small animals get the first
  // choice.
  waiting.sort_by(
    guest => (
      guest.find.genus is not none,
      guest.side != :unknown,
      -guest.find.fragment.lengths.high,
    )
  )
  while not seat_everyone(edit skeletons, edit waiting) {
    if skeletons.size >= limit { return :stuck(troublemakers(skeletons, waiting)) }
    next = waiting[waiting.size - 1].find
    skeletons.push(Skeleton {
      likely: Animal { length: next.fragment.lengths.high, genus: next.genus },
    })
  }

  :packed(herd_of(skeletons))
}

// Fits the finds into as many animals as the herd has, starting from its seats. That's much quicker
// than packing afresh, when only a find or two has been told a side that it wasn't on.
pub fn repack(herd: Herd, finds: [Find]) -> Herd? {
  var skeletons = herd.animals.map(likely => Skeleton { likely })
  var waiting = List<Guest>()
  for find in finds {
    seat = herd.seats.get(find.id) else panic("every find has a seat")
    guest = Guest { find, side: seat.side, weight: 1 }
    if find.fragment.side.allows(seat.side) {
      skeletons[seat.animal].guests.push(guest)
    } else {
      waiting.push(guest)
    }
  }

  if seat_everyone(edit skeletons, edit waiting) { herd_of(skeletons) } else { none }
}

// Gives up after a fair number of fights, and leaves those that have no seat in `waiting`.
fn seat_everyone(edit skeletons: List<Skeleton>, edit waiting: List<Guest>) -> Bool {
  var fights = 0
  while fights < max_fights and not waiting.is_empty() {
    seat = cheapest_seat(skeletons, waiting[waiting.size - 1].find) else return false
    var guest = waiting.remove(waiting.size - 1)
    edit guests = skeletons[seat.animal].guests
    rivals = guests.filter(other => other.blocks(guest.find, seat.side))
    if not rivals.is_empty() {
      guests.retain(other => not other.blocks(guest.find, seat.side))
      waiting.append(rivals)
      guest.weight += 1
      fights += 1
    }

    guests.push(Guest { ..guest, side: seat.side })
  }

  waiting.is_empty()
}

fn Guest.blocks(self, find: Find, side: Side) -> Bool {
  (own, fragment) = (@find.fragment, find.fragment)
  not own.lengths.overlaps(fragment.lengths)
    or (own.bone == fragment.bone and @side == side and own.portions.overlaps(fragment.portions))
    or differ_in_genus(@find, find)
}

fn cheapest_seat(skeletons: [Skeleton], find: Find) -> Seat? {
  var best: Seat? = none, lowest = Int.max_value()
  for animal, skeleton in skeletons {
    for side in [Side.left, :right, :midline] {
      if not find.fragment.side.allows(side) { continue }
      var cost = size_cost(find.fragment, skeleton.likely.length)
      if find.genus is not none and find.genus != skeleton.likely.genus { cost += genus_cost }
      for guest in skeleton.guests {
        if cost >= lowest { break }
        if guest.blocks(find, side) { cost += eviction_cost * guest.weight }
      }

      if cost < lowest { (best, lowest) = (Seat { animal, side }, cost) }
    }
  }

  best
}

// A likely length is the top of some fragment's range, so the nearest top is the best match.
fn size_cost(fragment: Fragment, likely_length: Length) -> Int {
  if fragment.lengths.has(likely_length) { fragment.lengths.high - likely_length } else { longest }
}

fn troublemakers(skeletons: [Skeleton], waiting: [Guest]) -> List<Find> {
  guests = skeletons.flat_map(skeleton => skeleton.guests) + waiting
  guests.sorted_by(guest => -guest.weight).map(guest => guest.find)
}

fn herd_of(skeletons: [Skeleton]) -> Herd {
  var herd = Herd { animals: [], seats: Map() }
  for animal, skeleton in skeletons {
    length = skeleton.guests.map(guest => guest.find.fragment.lengths.high).min()
    genus = skeleton.guests.first_where(guest => guest.find.genus is not none)?.find.genus
    herd.animals.push(Animal { length: length else skeleton.likely.length, genus })
    for guest in skeleton.guests {
      herd.seats[guest.find.id] = Seat { animal, side: guest.side }
    }
  }

  herd
}
