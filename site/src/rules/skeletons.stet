// A herd, seen one animal at a time.
import ./fragment { Find, Fragment, Lengths, Side, any_length }
import ./herd { Herd }

// `side` is where the find was put, which for a find of unknown side is only where it fits.
pub data Part { find: Find, side: Side }

// `lengths` are those that all of its parts allow.
pub data Skeleton { lengths: Lengths = any_length, parts: List<Part> = [] }

// The largest first. The herd must account for the finds.
pub fn skeletons_of(herd: Herd, finds: [Find]) -> List<Skeleton> {
  var skeletons = List.filled(herd.animals.size, Skeleton {})
  for find in finds {
    seat = herd.seats.get(find.id) else panic("every find has a seat")
    edit skeleton = skeletons[seat.animal]
    skeleton.parts.push(Part { find, side: seat.side })
    skeleton.lengths = Lengths {
      low: max(skeleton.lengths.low, find.fragment.lengths.low),
      high: min(skeleton.lengths.high, find.fragment.lengths.high),
    }
  }

  skeletons.sorted_by(skeleton => -(skeleton.lengths.low + skeleton.lengths.high))
}

// Whether the fragment could be added without moving anything.
pub fn Skeleton.has_room_for(self, fragment: Fragment) -> Bool {
  @lengths.overlaps(fragment.lengths) and Side.all.any(side => {
    fragment.side.allows(side) and not @parts.any(part => part.is_in_the_way(fragment, side))
  })
}

fn Part.is_in_the_way(self, fragment: Fragment, side: Side) -> Bool {
  own = @find.fragment
  own.bone == fragment.bone and @side == side and own.portions.overlaps(fragment.portions)
}
