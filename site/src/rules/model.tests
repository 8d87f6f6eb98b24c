// A slow, plain model of the count, which uses none of the page's rules.
import ./fragment { Find, Fragment, Side }

type Animal = List<(Fragment, Side)>

fn can_join(animal: Animal, new: Fragment, side: Side) -> Bool {
  animal.all(((old_one, old_side)) => {
    sizes_meet = old_one.lengths.low <= new.lengths.high and new.lengths.low <= old_one.lengths.high
    are_apart =
      old_one.portions.last < new.portions.first or new.portions.last < old_one.portions.first
    sizes_meet and (old_one.bone != new.bone or old_side != side or are_apart)
  })
}

fn can_share_out(fragments: [Fragment], edit animals: List<Animal>) -> Bool {
  next = fragments.first() else return true
  sides: List<Side> = if next.side == :unknown { [:left, :right] } else { [next.side] }
  for i in 0..animals.size {
    for side in sides {
      if not can_join(animals[i], next, side) { continue }
      animals[i].push((next, side))
      if can_share_out(fragments[1..], edit animals) { return true }
      _ = animals[i].pop()
    }

    if animals[i].is_empty() { break }
  }

  false
}

// It tries every way to share out the fragments. Taking the smallest first only saves time.
pub fn fewest_by_trying_everything(finds: [Find]) -> Int {
  fragments = finds
    .map(find => find.fragment)
    .sorted_by(it => (it.lengths.high, it.portions.first - it.portions.last))
  var count = 0
  loop {
    var animals = List.filled(count, Animal())
    if can_share_out(fragments, edit animals) { return count }
    count += 1
  }
}
