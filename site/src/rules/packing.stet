// Fits the finds into skeletons. It's quick, but can miss a fit that exists.
import ./bones { Bone }
import ./fragment { Find, Fragment, Length, Side, Span }
import ./herd { Herd, Seat }

const tries_per_bone = 12

// When it's stuck, it gives the finds of the bone that wouldn't fit, the most troublesome first.
pub type Packing = packed(Herd) | stuck(List<Find>)

// It starts with these animals, and adds others as it needs them until there are `limit`.
pub fn pack(finds: [Find], take animals: List<Length>, limit: Int) -> Packing {
  var herd = Herd { animals, seats: Map() }
  for bone in Bone.all {
    var order = finds.filter(find => find.fragment.bone == bone)
    order.sort_by(find => urgency(find.fragment))
    while not seat_all(edit herd, edit order) {
      if herd.animals.size >= limit { return :stuck(order) }
      herd.animals.push(order[0].fragment.lengths.high)
    }
  }

  :packed(herd)
}

// Once every side and size is known, seating in this order never misses a fit.
fn urgency(fragment: Fragment) -> (Bool, Int, Int) {
  (fragment.side == :unknown, fragment.lengths.high, fragment.portions.first)
}

// Seats the finds of one bone. Whichever is left without a seat goes first in the next try.
fn seat_all(edit herd: Herd, edit order: List<Find>) -> Bool {
  for _ in 0..tries_per_bone {
    seats = seat_in_order(herd.animals, order)
    if seats.size == order.size {
      for i, find in order { herd.seats[find.id] = seats[i] }
      return true
    }

    misfit = order.remove(seats.size)
    order.insert(0, misfit)
  }

  false
}

// Stops at the first find that has no seat.
fn seat_in_order(animals: [Length], order: [Find]) -> List<Seat> {
  var rack = Rack(animals), seats = List<Seat>()
  for find in order {
    seat = rack.seat_for(find.fragment) else break
    rack.fill(seat, find.fragment.portions)
    seats.push(seat)
  }

  seats
}

// One bone in every animal. Each animal has two entries in `filled`, with a bit for each portion.
pub type Rack { animals: List<Length>, filled: List<u8> }

pub fn Rack.new(animals: [Length]) -> Rack {
  Rack { animals, filled: List.filled(2 * animals.size, u8(0)) }
}

fn slot(seat: Seat) -> Int {
  2 * seat.animal + if seat.side == :right { 1 } else { 0 }
}

fn bits(portions: Span) -> u8 { u8((2 << portions.last) - (1 << portions.first)) }

pub fn Rack.fill(edit self, seat: Seat, portions: Span) { @filled[slot(seat)] |= bits(portions) }

// The free seat in the smallest animal that suits, which leaves the larger ones for larger finds.
pub fn Rack.seat_for(self, fragment: Fragment) -> Seat? {
  wanted = bits(fragment.portions)
  var best: Seat? = none, best_length = fragment.lengths.high + 1
  for animal, length in @animals {
    if length < fragment.lengths.low or length >= best_length { continue }
    for side in [Side.right, :left, :midline] {
      seat = Seat { animal, side }
      if fragment.side.allows(side) and (@filled[slot(seat)] & wanted) == 0 {
        (best, best_length) = (seat, length)
      }
    }
  }

  best
}
