// A slow, plain model of the count, which uses none of the page's rules.
import ./find { Find }
import ./fragment { Side }

type Animal = List<(Find, Side)>

fn can_join(animal: Animal, find: Find, side: Side) -> Bool {
  animal.all(((old_find, old_side)) => {
    if old_find.genus is some(a) and find.genus is some(b) and a != b { return false }
    (old_one, new) = (old_find.fragment, find.fragment)
    sizes_meet = old_one.lengths.low <= new.lengths.high and new.lengths.low <= old_one.lengths.high
    are_apart =
      old_one.portions.last < new.portions.first or new.portions.last < old_one.portions.first
    sizes_meet and (old_one.bone != new.bone or old_side != side or are_apart)
  })
}

fn can_share_out(fragments: [Find], edit animals: List<Animal>) -> Bool {
  next = fragments.first() else return true
  sides: List<Side> = if next.fragment.side == :unknown {
    [:left, :right]
  } else {
    [next.fragment.side]
  }

  for i in 0..animals.size {
    for side in sides {
      if not can_join(animals[i], next, side) { continue }
      animals[i].push((next, side))
      if can_share_out(fragments[1..], edit animals) { return true }
      _ = animals[i].pop()
    }

    if animals[i].is_empty() { break }
  }

  false
}

// It tries every way to share out the fragments. Taking the smallest first only saves time.
pub fn fewest_by_trying_everything(finds: [Find]) -> Int {
  fragments = finds.sorted_by(find => {
    it = find.fragment
    (it.lengths.high, it.portions.first - it.portions.last)
  })

  var count = 0
  loop {
    var animals = List.filled(count, Animal())
    if can_share_out(fragments, edit animals) { return count }
    count += 1
  }
}
