// What it means for some animals to account for the finds. The claims about the count all rest on
// `Herd.accounts_for`.
import ./bones { Bone, Portion }
import ./fragment { Find, Length, Side }

// Which animal a fragment came from, and which side of it.
pub data Seat { animal: Int, side: Side }

// One story of what died here: each animal's length, and each find's seat, by the find's id.
pub data Herd { animals: List<Length>, seats: Map<Int, Seat> }

// Whether the find came from one of the animals, on a side and at a size that its record allows.
pub spec fn Herd.seats_fairly(self, find: Find) -> Bool {
  seat = @seats.get(find.id) else return false
  0 <= seat.animal < @animals.size
    and find.fragment.side.allows(seat.side)
    and find.fragment.lengths.has(@animals[seat.animal])
}

// Whether the find is this portion of this animal's bone.
pub spec fn Herd.puts(self, find: Find, seat: Seat, bone: Bone, portion: Portion) -> Bool {
  @seats.get(find.id) == seat and find.fragment.bone == bone and find.fragment.portions.has(portion)
}

// Every find has a seat, and no animal has the same portion of a bone twice.
pub spec fn Herd.accounts_for(self, finds: [Find]) -> Bool {
  are_seated = every find in finds { @seats_fairly(find) }
  are_apart = every seat: Seat {
    every bone: Bone {
      every portion: Portion { finds.count(find => @puts(find, seat, bone, portion)) <= 1 }
    }
  }

  are_seated and are_apart
}
