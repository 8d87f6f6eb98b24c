// Looks for specimens of which no two could share an animal. A tally misses those that clash in
// different ways, as when an undetermined fragment repeats one genus's portion and is too large for
// another.
import ./argument { Argument, added_up }
import ./find { Find, split_by_genus }
import ./fragment { any_length }
import ./pairs { clash_between, could_share_a_side }
import ./tally { Group, Tally }

// Only this many finds are looked at. A set of them is a bit for each position.
const most_finds = 48

// An argument that the finds need more than `limit` animals, if the first few have a lineup that
// shows it. Where sides are unknown, it may take one that's twice as long, in which no two could
// share a side.
pub fn line_up(finds: [Find], limit: Int) -> Argument? {
  if lineup_of(limit + 1, finds, (a, b) => clash_between(a, b) is not none) is some(lineup) {
    return argument_from(lineup)
  }

  paired = finds.filter(find => find.fragment.side != :midline)
  lineup = try lineup_of(2 * limit + 1, paired, (a, b) => not could_share_a_side(a, b))
  Argument.a_side_each.only_about(lineup)
}

fn lineup_of(size: Int, finds: [Find], clash: fn(Find, Find) -> Bool) -> List<Find>? {
  count = min(finds.size, most_finds)
  if count < size { return none }
  var clashes = List.filled(count, u64(0))
  for a in 0..count {
    for b in 0..a {
      if not clash(finds[a], finds[b]) { continue }
      clashes[a] |= bit(b)
      clashes[b] |= bit(a)
    }
  }

  chosen = try choose(size, bit(count) - 1, clashes)
  var lineup = List<Find>()
  for at in 0..count {
    if chosen & bit(at) != 0 { lineup.push(finds[at]) }
  }

  lineup.sorted_by(find => find.id)
}

fn bit(at: Int) -> u64 { u64(1) << at }

fn choose(size: Int, candidates: u64, clashes: [u64]) -> u64? {
  if size <= 0 { return 0 }
  var left = candidates
  for at in unavoidable(size, candidates, clashes) {
    left &= ~bit(at)
    if choose(size - 1, left & clashes[at], clashes) is some(others) { return others | bit(at) }
  }

  none
}

// A lineup has at most one of any finds that don't clash. So after `size - 1` such sets have been
// taken away, it has one of those that are left.
fn unavoidable(size: Int, candidates: u64, clashes: [u64]) -> List<Int> {
  var left = candidates
  for _ in 1..size {
    var free = left
    while free != 0 {
      at = free.trailing_zeros()
      left &= ~bit(at)
      free &= ~(bit(at) | clashes[at])
    }
  }

  var positions = List<Int>()
  while left != 0 {
    positions.push(left.trailing_zeros())
    left &= left - 1
  }

  positions
}

// Those of one genus go together, and share a card if they repeat a portion.
fn argument_from(lineup: [Find]) -> Argument {
  var parts = List<Argument>()
  for _, members in split_by_genus(lineup) { parts.append(cards_of(members)) }
  parts.append(cards_of(lineup.filter(find => find.genus is none)))
  added_up(parts)
}

fn cards_of(lineup: [Find]) -> List<Argument> {
  var left = lineup.sorted_by(find => find.fragment.portions.last), cards = List<Argument>()
  while not left.is_empty() {
    (first, it) = (left[0].id, copy left[0].fragment)
    is_sideless = it.side == :unknown
    group = Group {
      bone: it.bone,
      landmark: if is_sideless {
        :pair(it.portions.last, it.portions.last)
      } else {
        :single(it.side, it.portions.last)
      },
      lengths: any_length,
    }

    members =
      left.filter(find => if is_sideless { find.id == first } else { group.cites(find.fragment) })
    left.retain(find => not members.has(find))
    cards.push(Argument.direct(Tally { groups: [group] }).only_about(members))
  }

  cards
}
