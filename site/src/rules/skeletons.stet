// A herd, seen one animal at a time.
import ./bones { Bone, Portion }
import ./census { Census }
import ./find { Find }
import ./fragment { Fragment, Lengths, Side, any_length }
import ./genus { Genus }
import ./herd { Herd, Seat }

// `side` is where the find was put, which for a find of unknown side is only where it fits.
pub data Part { find: Find, side: Side }

// `lengths` are those that all of its parts allow. `genus` is none if no part has one.
pub data Skeleton { lengths: Lengths = any_length, genus: Genus? = none, parts: List<Part> = [] }

// Each part is on a side and at a size that its record allows, and no portion is there twice.
pub spec fn Skeleton.is_one_animal(self) -> Bool {
  are_allowed = every part in @parts {
    part.find.fragment.side.allows(part.side) and @lengths.is_within(part.find.fragment.lengths)
  }

  are_apart = every side: Side {
    every bone: Bone {
      every portion: Portion { @parts.count(part => part.is_at(side, bone, portion)) <= 1 }
    }
  }

  are_allowed and are_apart
}

spec fn Part.is_at(self, side: Side, bone: Bone, portion: Portion) -> Bool {
  @side == side and @find.fragment.bone == bone and @find.fragment.portions.has(portion)
}

// No part is of another genus, and it has a genus only if one of its parts does.
pub spec fn Skeleton.is_of_one_genus(self) -> Bool {
  (every part in @parts { part.find.genus is none or part.find.genus == @genus })
    and (@genus is none or any part in @parts { part.find.genus == @genus })
}

// The largest first.
pub fn skeletons_of(census: Census) -> List<Skeleton> {
  claim result.size == census.herd.animals.size and census.count <= result.size
  claim every skeleton in result { not skeleton.parts.is_empty() and skeleton.is_one_animal() }
  claim every skeleton in result { skeleton.is_of_one_genus() }

  // Every find is drawn, and nothing else is, and none is drawn twice.
  claim every find in census.finds {
    any skeleton in result {
      any part in skeleton.parts { part.find == find }
    }
  }

  claim every skeleton in result {
    every part in skeleton.parts { census.finds.has(part.find) }
  }

  claim result.sum(skeleton => skeleton.parts.size) == census.finds.size

  (herd, finds) = (census.herd, census.finds)
  var skeletons = List.filled(herd.animals.size, Skeleton {})
  for at, find in finds {
    invariant skeletons.size == herd.animals.size
    invariant skeletons.sum(skeleton => skeleton.parts.size) == at
    invariant every animal, skeleton in skeletons { skeleton.draws(animal, herd, finds[..at]) }
    invariant every animal, skeleton in skeletons {
      skeleton.is_of_one_genus()
        and (skeleton.genus is none or skeleton.genus == herd.animals[animal].genus)
    }

    seat = herd.seats.get(find.id) else panic("every find has a seat")
    edit skeleton = skeletons[seat.animal]
    skeleton.parts.push(Part { find, side: seat.side })
    if find.genus is not none { skeleton.genus = find.genus }
    skeleton.lengths = Lengths {
      low: max(skeleton.lengths.low, find.fragment.lengths.low),
      high: min(skeleton.lengths.high, find.fragment.lengths.high),
    }
  }

  prove every animal, skeleton in skeletons { skeleton.is_one_animal() } by {
    drawn_from_a_herd(skeleton, animal, herd, finds)
  }

  skeletons.sorted_by(skeleton => -(skeleton.lengths.low + skeleton.lengths.high))
}

// Whether the parts are just those of the finds that the herd gives to this animal.
spec fn Skeleton.draws(self, animal: Int, herd: Herd, finds: [Find]) -> Bool {
  are_its_own = every part in @parts {
    finds.has(part.find)
      and herd.seats.get(part.find.id) == Seat { animal, side: part.side }
      and @lengths.is_within(part.find.fragment.lengths)
  }

  has_them_all = every find in finds {
    if herd.animal_of(find) == animal {
      any part in @parts { part.find == find }
    }
  }

  has_each_once = every side: Side {
    every bone: Bone {
      every portion: Portion {
        @parts.count(part => part.is_at(side, bone, portion))
          == finds.count(find => herd.puts(find, Seat { animal, side }, bone, portion))
      }
    }
  }

  are_its_own and has_them_all and has_each_once
}

proof fn drawn_from_a_herd(skeleton: Skeleton, animal: Int, herd: Herd, finds: [Find]) {
  require herd.accounts_for(finds), skeleton.draws(animal, herd, finds)
  claim skeleton.is_one_animal()

  prove every side: Side {
    every bone: Bone {
      every portion: Portion {
        skeleton.parts.count(part => part.is_at(side, bone, portion)) <= 1
      }
    }
  } by {
    prove finds.count(find => herd.puts(find, Seat { animal, side }, bone, portion)) <= 1
  }
}

// Whether the find could be added without moving anything.
pub fn Skeleton.has_room_for(self, find: Find) -> Bool {
  if @genus is not none and not find.allows(@genus) { return false }
  fragment = find.fragment
  @lengths.overlaps(fragment.lengths) and Side.all.any(side => {
    fragment.side.allows(side) and not @parts.any(part => part.is_in_the_way(fragment, side))
  })
}

fn Part.is_in_the_way(self, fragment: Fragment, side: Side) -> Bool {
  own = @find.fragment
  own.bone == fragment.bone and @side == side and own.portions.overlaps(fragment.portions)
}
