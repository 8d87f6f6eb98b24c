// What it means for some animals to account for the finds. The claims about the count all rest on
// `Herd.accounts_for`.
import ./bones { Bone, Portion }
import ./find { Find }
import ./fragment { Length, Side, Span }
import ./genus { Genus }

// Which animal a fragment came from, and which side of it.
pub data Seat { animal: Int, side: Side }

// An animal has one genus, and none is one that nobody has named.
pub data Animal { length: Length, genus: Genus? = none }

pub fn Animal.suits(self, find: Find) -> Bool {
  find.fragment.lengths.has(@length) and find.allows(@genus)
}

// One story of what died here: the animals, and each find's seat, by the find's id.
pub data Herd { animals: List<Animal>, seats: Map<Int, Seat> }

pub fn Herd.animal_of(self, find: Find) -> Int? { @seats.get(find.id)?.animal }

pub fn Herd.side_of(self, find: Find) -> Side? { @seats.get(find.id)?.side }

// Whether the find came from one of the animals, on a side, at a size and of a genus that its
// record allows.
pub spec fn Herd.seats_fairly(self, find: Find) -> Bool {
  seat = @seats.get(find.id) else return false
  0 <= seat.animal < @animals.size
    and find.fragment.side.allows(seat.side)
    and @animals[seat.animal].suits(find)
}

// Whether the find is this portion of this animal's bone.
pub spec fn Herd.puts(self, find: Find, seat: Seat, bone: Bone, portion: Portion) -> Bool {
  @seats.get(find.id) == seat and find.fragment.bone == bone and find.fragment.portions.has(portion)
}

// Every find has a seat, and no animal has the same portion of a bone twice.
pub spec fn Herd.accounts_for(self, finds: [Find]) -> Bool {
  are_seated = every find in finds { @seats_fairly(find) }
  are_apart = every seat: Seat {
    every bone: Bone {
      every portion: Portion { finds.count(find => @puts(find, seat, bone, portion)) <= 1 }
    }
  }

  are_seated and are_apart
}

pub spec fn Herd.holds_any(self, animal: Int, finds: [Find]) -> Bool {
  any find in finds { @animal_of(find) == animal }
}

// How many of the animals have one of these finds.
pub spec fn Herd.animals_holding(self, finds: [Find]) -> Int {
  claim 0 <= result <= @animals.size

  range_list(0, @animals.size).count(animal => @holds_any(animal, finds))
}

// Whether each of the animals was given one of the finds.
pub spec fn Herd.has_no_empty_animal(self, finds: [Find]) -> Bool {
  every animal in 0..@animals.size {
    any find in finds { @animal_of(find) == animal }
  }
}

pub fn Herd.drop_empty_animals(edit self, finds: [Find]) {
  claim @has_no_empty_animal(finds)

  while @first_empty_animal(finds) is some(empty) {
    _ = @animals.remove(empty)
    for _, edit seat in @seats {
      if seat.animal > empty { seat.animal -= 1 }
    }
  }
}

// Takes in another herd, whose finds have other ids.
pub fn Herd.take_in(edit self, other: Herd) {
  for id, seat in other.seats {
    @seats[id] = Seat { ..seat, animal: @animals.size + seat.animal }
  }

  @animals.extend(other.animals)
}

fn Herd.first_empty_animal(self, finds: [Find]) -> Int? {
  claim if result is none { @has_no_empty_animal(finds) }

  occupied = Set.of(finds.map(find => @animal_of(find)))
  for animal in 0..@animals.size {
    if not occupied.has(animal) { return animal }
  }

  none
}

// The same test as `accounts_for`, in a form that can run.
pub fn Herd.is_checked_against(self, finds: [Find]) -> Bool {
  claim if result { @accounts_for(finds) }

  var filled = Set<(Seat, Bone, Portion)>()
  for at, find in finds {
    invariant every done in finds[..at] { @seats_fairly(done) }
    invariant every seat: Seat {
      every bone: Bone {
        every portion: Portion {
          finds[..at].count(done => @puts(done, seat, bone, portion))
            <= Int(filled.has((seat, bone, portion)))
        }
      }
    }

    fragment = find.fragment
    seat = @seats.get(find.id) else return false
    animal = @animals.get(seat.animal) else return false
    if not (fragment.side.allows(seat.side) and animal.suits(find)) { return false }
    if not fill(edit filled, seat, fragment.bone, fragment.portions) { return false }
  }

  true
}

// Returns false if one of the portions was filled already.
fn fill(edit filled: Set<(Seat, Bone, Portion)>, seat: Seat, bone: Bone, portions: Span) -> Bool {
  claim every place in old filled { filled.has(place) }
  claim every portion: Portion {
    if result and portions.has(portion) {
      filled.has((seat, bone, portion)) and not (old filled).has((seat, bone, portion))
    }
  }

  for portion in portions.first..=portions.last {
    if not filled.add((seat, bone, portion)) { return false }
  }

  true
}
