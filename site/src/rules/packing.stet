// Fits the finds into skeletons, like musical chairs. A find with no free seat takes the one that
// turns out the fewest others, and is then a little harder to turn out itself. That's quick, but
// can miss a fit that exists.
import ./find { Find }
import ./fragment { Fragment, Length, Side, longest }
import ./herd { Animal, Herd, Seat }
import ./pairs { differ_in_genus }

const max_fights = 300
const eviction_cost = 2 * longest
const genus_cost = longest - 1

// When it's stuck, it gives all the finds, the most troublesome first.
pub type Packing = packed(Herd) | stuck(List<Find>)

// `at` is its position in the finds. It has a copy of just what a fight needs, which keeps it
// quick.
data Guest { at: Int, fragment: Fragment, minds_genus: Bool, side: Side, weight: Int = 1 }

fn Guest.of(at: Int, find: Find, side: Side) -> Guest {
  minds_genus = find.genus is not none or not find.ruled_out.is_empty()
  Guest { at, fragment: find.fragment, minds_genus, side }
}

// An animal that's being filled. `likely` only steers finds toward it, and it's the guests that
// decide its length and genus.
data Host { likely: Animal, guests: List<Guest> = [] }

// The animals with the finds that can start in their seats, and then the finds that have to wait.
fn take_seats(
  finds: [Find],
  animals: [Animal],
  seats: Map<Int, Seat>,
) -> (List<Host>, List<Guest>) {
  var hosts = animals.map(likely => Host { likely })
  var waiting = List<Guest>()
  for at, find in finds {
    if seats.get(find.id) is some(seat) and find.fragment.side.allows(seat.side) {
      hosts[seat.animal].guests.push(Guest.of(at, find, seat.side))
    } else {
      waiting.push(Guest.of(at, find, find.fragment.side))
    }
  }

  (hosts, waiting)
}

// It starts with these animals, and adds others as it needs them, up to `limit`. A find that has
// one of the `seats`, on a side that it allows, starts there.
pub fn pack(
  finds: [Find],
  animals: [Animal],
  limit: Int,
  seats: Map<Int, Seat> = Map(),
) -> Packing {
  var (hosts, waiting) = take_seats(finds, animals, seats)

  // The last in the list sits first, so known genera, known sides and small animals get the first
  // choice.
  waiting.sort_by(
    guest => (
      finds[guest.at].genus is not none,
      guest.side != :unknown,
      -guest.fragment.lengths.high,
    )
  )
  while not seat_everyone(edit hosts, edit waiting, finds) {
    if hosts.size >= limit { return :stuck(troublemakers(hosts, waiting, finds)) }
    next = finds[waiting[waiting.size - 1].at]
    hosts.push(Host { likely: Animal { length: next.fragment.lengths.high, genus: next.genus } })
  }

  :packed(herd_of(hosts, finds))
}

// Fits the finds into as many animals as the herd has, starting from its seats. That's much quicker
// than packing afresh, when only a find or two has been told a side that it wasn't on.
pub fn repack(herd: Herd, finds: [Find]) -> Herd? {
  var (hosts, waiting) = take_seats(finds, herd.animals, herd.seats)
  if seat_everyone(edit hosts, edit waiting, finds) { herd_of(hosts, finds) } else { none }
}

// Gives up after a fair number of fights, and leaves those that have no seat in `waiting`.
fn seat_everyone(edit hosts: List<Host>, edit waiting: List<Guest>, finds: [Find]) -> Bool {
  var fights = 0
  while fights < max_fights and not waiting.is_empty() {
    seat = cheapest_seat(hosts, waiting[waiting.size - 1], finds) else return false
    var guest = waiting.remove(waiting.size - 1)
    edit guests = hosts[seat.animal].guests
    rivals = guests.filter(other => other.blocks(guest, seat.side, finds))
    if not rivals.is_empty() {
      guests.retain(other => not other.blocks(guest, seat.side, finds))
      waiting.append(rivals)
      guest.weight += 1
      fights += 1
    }

    guests.push(Guest { ..guest, side: seat.side })
  }

  waiting.is_empty()
}

fn Guest.blocks(self, other: Guest, side: Side, finds: [Find]) -> Bool {
  (own, fragment) = (@fragment, other.fragment)
  not own.lengths.overlaps(fragment.lengths)
    or (own.bone == fragment.bone and @side == side and own.portions.overlaps(fragment.portions))
    or (other.minds_genus and @minds_genus and differ_in_genus(finds[@at], finds[other.at]))
}

fn cheapest_seat(hosts: [Host], new: Guest, finds: [Find]) -> Seat? {
  genus = finds[new.at].genus
  var best: Seat? = none, lowest = Int.max_value()
  for animal, host in hosts {
    for side in [Side.left, :right, :midline] {
      if not new.fragment.side.allows(side) { continue }
      var cost = size_cost(new.fragment, host.likely.length)
      if genus is not none and genus != host.likely.genus { cost += genus_cost }
      for guest in host.guests {
        if cost >= lowest { break }
        if guest.blocks(new, side, finds) { cost += eviction_cost * guest.weight }
      }

      if cost == 0 { return Seat { animal, side } }
      if cost < lowest { (best, lowest) = (Seat { animal, side }, cost) }
    }
  }

  best
}

// A likely length is the top of some fragment's range, so the nearest top is the best match.
fn size_cost(fragment: Fragment, likely_length: Length) -> Int {
  if fragment.lengths.has(likely_length) { fragment.lengths.high - likely_length } else { longest }
}

fn troublemakers(hosts: [Host], waiting: [Guest], finds: [Find]) -> List<Find> {
  guests = hosts.flat_map(host => host.guests) + waiting
  guests.sorted_by(guest => -guest.weight).map(guest => finds[guest.at])
}

fn herd_of(hosts: [Host], finds: [Find]) -> Herd {
  var herd = Herd { animals: [], seats: Map() }
  for animal, host in hosts {
    length = host.guests.map(guest => guest.fragment.lengths.high).min()
    genus = host.guests.filter_map(guest => finds[guest.at].genus).first()
    herd.animals.push(Animal { length: length else host.likely.length, genus })
    for guest in host.guests {
      herd.seats[finds[guest.at].id] = Seat { animal, side: guest.side }
    }
  }

  herd
}
