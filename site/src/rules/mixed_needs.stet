// What tallies prove when there are genera. Each range of lengths needs as many animals as its
// finds do when they're pooled, or as its genera do between them, whichever is more. With no genus,
// that's just the strongest tally.
import ./argument { Argument, added_up }
import ./fragment { Find, Fragment, Lengths, longest, shortest, split_by_genus }
import ./genus { Genus }
import ./herd { Animal }
import ./needs { Needs }

const row_size = longest + 1

// For each range of lengths, `summed` adds up the strongest tally of each genus within it.
pub type MixedNeeds { pooled: Needs, own: Map<Genus, Needs>, summed: List<Int> }

pub fn MixedNeeds.of(finds: [Find]) -> MixedNeeds {
  var own = Map<Genus, Needs>(), summed = List.filled(row_size * row_size, 0)
  for genus, members in split_by_genus(finds) {
    needs = Needs.of(members)
    add_tallies(edit summed, needs, 1)
    own[genus] = needs
  }

  MixedNeeds { pooled: Needs.of(finds), own, summed }
}

fn add_tallies(edit summed: List<Int>, needs: Needs, times: Int) {
  var totals = List.filled(row_size, 0)
  for from in shortest..=longest {
    totals[from - 1] = 0
    for high in from..=longest {
      var most = totals[high - 1]
      for low in from..=high { most = max(most, totals[low - 1] + needs.within(low, high)) }
      totals[high] = most
      summed[from * row_size + high] += times * most
    }
  }
}

// For each length, how many animals there must be of that length or less.
fn running_totals(pooled: Needs, summed: [Int]) -> List<Int> {
  var totals = List.filled(row_size, 0)
  for high in shortest..=longest {
    totals[high] = totals[high - 1]
    for low in shortest..=high {
      needed = max(pooled.within(low, high), summed[low * row_size + high])
      totals[high] = max(totals[high], totals[low - 1] + needed)
    }
  }

  totals
}

// One genus alone tells no animals apart.
pub fn MixedNeeds.is_mixed(self) -> Bool { @own.size > 1 }

pub fn MixedNeeds.count(self) -> Int { running_totals(@pooled, @summed)[longest] }

// What the count would be with `find`, which is new, or a more exact version of one of the finds.
pub fn MixedNeeds.count_with(self, find: Find, finds: [Find]) -> Int {
  pooled = @pooled.with_bone(bone_with(find, finds, _ => true))
  genus = find.genus else return running_totals(pooled, @summed)[longest]
  var summed = copy @summed
  if @own.get(genus) is some(before) { add_tallies(edit summed, before, -1) }
  add_tallies(edit summed, @own_with(find, genus, finds), 1)
  running_totals(pooled, summed)[longest]
}

// The same for the needs of just the find's genus.
pub fn MixedNeeds.own_with(self, find: Find, genus: Genus, finds: [Find]) -> Needs {
  (@own.get(genus) else Needs.of([])).with_bone(bone_with(find, finds, it => it.genus == genus))
}

fn bone_with(find: Find, finds: [Find], is_wanted: fn(Find) -> Bool) -> List<Fragment> {
  var fragments: List<Fragment> = [find.fragment]
  for other in finds {
    if other.fragment.bone == find.fragment.bone and other.id != find.id and is_wanted(other) {
      fragments.push(other.fragment)
    }
  }

  fragments
}

// `finds` are those that the needs were made from.
pub fn MixedNeeds.argument(self, finds: [Find]) -> Argument {
  totals = running_totals(@pooled, @summed)
  if totals[longest] == @pooled.count() { return :direct(@pooled.tally(finds)) }
  var by_genus = List<Find>(), together = List<Find>(), high = longest
  while totals[high] > 0 {
    while totals[high - 1] == totals[high] { high -= 1 }

    var low = shortest
    while totals[low - 1] + max(@pooled.within(low, high), @summed[low * row_size + high])
        < totals[high] {
      low += 1
    }

    in_range = finds.filter(find => find.fragment.lengths.is_within(Lengths { low, high }))
    is_pooled = @pooled.within(low, high) > @summed[low * row_size + high]
    if is_pooled { together.append(in_range) } else { by_genus.append(in_range) }
    high = low - 1
  }

  var parts = split_by_genus(by_genus).map((_, members) => tally_among(members))
  if not together.is_empty() { parts.push(tally_among(together)) }
  added_up(parts)
}

fn tally_among(finds: [Find]) -> Argument {
  Argument.direct(Needs.of(finds).tally(finds)).only_about(finds)
}

// The animals that a packing should start with, which are no more than the count.
pub fn MixedNeeds.animals(self) -> List<Animal> {
  var named = List<Animal>()
  for genus, needs in @own {
    named.append(needs.animals().map(it => Animal { ..it, genus }))
  }

  named + @animals_beyond(named)
}

// The animals that the pooled finds need, less the nearest in length to each of these.
pub fn MixedNeeds.animals_beyond(self, known: [Animal]) -> List<Animal> {
  var spare = @pooled.animals()
  for animal in known {
    nearest = spare.min_by(it => (it.length - animal.length).abs()) else break
    _ = spare.remove(spare.find(nearest) else panic("it was just seen"))
  }

  spare
}
