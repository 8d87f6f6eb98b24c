// What tallies prove when there are genera. Each range of lengths needs as many animals as its
// finds do when they're pooled, or as its genera do between them, whichever is more. With no genus,
// that's just the strongest tally.
import ./argument { Argument, added_up }
import ./find { Find, split_by_genus }
import ./fragment { Fragment, longest, shortest }
import ./genus { Genus }
import ./herd { Animal }
import ./needs { Needs }
import ./range_table { RangeTable }

// For each range of lengths, `summed` adds up the strongest tally of each genus within it.
pub type MixedNeeds { pooled: Needs, own: Map<Genus, Needs>, summed: RangeTable }

pub fn MixedNeeds.of(finds: [Find]) -> MixedNeeds {
  var own = Map<Genus, Needs>(), summed = RangeTable()
  for genus, members in split_by_genus(finds) {
    needs = Needs.of(members)
    change_sum(edit summed, :put_in, needs)
    own[genus] = needs
  }

  MixedNeeds { pooled: Needs.of(finds), own, summed }
}

// A genus that gains a find is taken out of the sum and put back in, which is much quicker than
// adding up every genus again.
table Change | sign: Int {
  put_in     | 1
  take_out   | -1
}

fn change_sum(edit summed: RangeTable, change: Change, genus: Needs) {
  var tallies = List.filled(longest + 1, 0)
  for low in reverse shortest..=longest {
    // Reaching down to a length adds nothing unless some need starts there, and few do.
    if genus.table.has_any_from(low) { tallies = genus.table.running_totals(from: low) }
    for high in low..=longest { summed.add(low, high, change.sign * tallies[high]) }
  }
}

// One genus alone tells no animals apart, so then the pooled needs give the count.
pub fn MixedNeeds.is_mixed(self) -> Bool { @own.size > 1 }

pub fn MixedNeeds.count(self) -> Int {
  if @is_mixed() { @summed.raised_to(@pooled.table).total() } else { @pooled.count() }
}

// What the count would be with `find`, which is new, or a more exact version of one of the finds.
pub fn MixedNeeds.count_with(self, find: Find, finds: [Find]) -> Int {
  pooled = @pooled.with_bone(bone_with(find, finds, _ => true))
  if find.genus is none and not @is_mixed() { return pooled.count() }
  var summed = copy @summed
  if find.genus is some(genus) {
    if @own.get(genus) is some(before) { change_sum(edit summed, :take_out, before) }
    change_sum(edit summed, :put_in, @own_with(find, genus, finds))
  }

  summed.raised_to(pooled.table).total()
}

// The same for the needs of just the find's genus.
pub fn MixedNeeds.own_with(self, find: Find, genus: Genus, finds: [Find]) -> Needs {
  (@own.get(genus) else Needs.of([])).with_bone(bone_with(find, finds, it => it.genus == genus))
}

fn bone_with(find: Find, finds: [Find], is_wanted: fn(Find) -> Bool) -> List<Fragment> {
  var fragments: List<Fragment> = [find.fragment]
  for other in finds {
    if other.fragment.bone == find.fragment.bone and other.id != find.id and is_wanted(other) {
      fragments.push(other.fragment)
    }
  }

  fragments
}

// `finds` are those that the needs were made from.
pub fn MixedNeeds.argument(self, finds: [Find]) -> Argument {
  table = @summed.raised_to(@pooled.table)
  totals = table.running_totals()
  if totals[longest] == @pooled.count() { return :direct(@pooled.tally(finds)) }
  var by_genus = List<Find>(), together = List<Find>()
  for range in table.ranges_behind(totals) {
    in_range = finds.filter(find => find.fragment.lengths.is_within(range))
    is_pooled = @pooled.table.within(range.low, range.high) > @summed.within(range.low, range.high)
    if is_pooled { together.append(in_range) } else { by_genus.append(in_range) }
  }

  var parts = split_by_genus(by_genus).map((_, members) => tally_among(members))
  if not together.is_empty() { parts.push(tally_among(together)) }
  added_up(parts)
}

fn tally_among(finds: [Find]) -> Argument {
  Argument.direct(Needs.of(finds).tally(finds)).only_about(finds)
}

// The animals that a packing should start with, which are no more than the count.
pub fn MixedNeeds.animals(self) -> List<Animal> {
  var named = List<Animal>()
  for genus, needs in @own {
    named.append(needs.animals().map(it => Animal { ..it, genus }))
  }

  named + @animals_beyond(named)
}

// The animals that the pooled finds need, less the nearest in length to each of these.
pub fn MixedNeeds.animals_beyond(self, known: [Animal]) -> List<Animal> {
  var spare = @pooled.animals()
  for animal in known {
    nearest = spare.min_by(it => (it.length - animal.length).abs()) else break
    _ = spare.remove(spare.find(nearest) else panic("it was just seen"))
  }

  spare
}
