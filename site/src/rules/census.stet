// The count, with the specimens that prove that there were no fewer animals, and the skeletons that
// show that no more are needed.
import ./argument { Argument, added_up, only_the_cited_count }
import ./exhibit { Exhibit }
import ./find { Find, genera_of }
import ./genus { Genus }
import ./herd { Animal, Herd, Seat }
import ./mixed_needs { MixedNeeds }
import ./needs { Needs }
import ./packing { pack }
import ./pairs { are_apart, differ_in_genus }
import ./search { judge }
import ./tally { Group, Tally }

part census_proof

pub const usual_budget = 40

// A question is cheap in a small quarry, so it can be asked more of them.
fn budget_for(finds: [Find]) -> Int {
  if finds.size <= 16 { 5 * usual_budget } else { usual_budget }
}

// The census of one genus's own finds.
pub data Figure { key genus: Genus, census: Census }

// `figures` has the most numerous genus first. A figure's own census has none.
pub type Census {
  pub readonly finds: List<Find>,
  pub readonly count: Int,
  pub readonly specimens: List<Find>,
  pub readonly argument: Argument,
  pub readonly exhibit: Exhibit,
  pub readonly herd: Herd,
  pub readonly figures: List<Figure>,
}
  claim @count == @argument.count(@finds)
  // No fewer animals account for the finds.
  claim every herd: Herd {
    if herd.accounts_for(@finds) { @count <= herd.animals.size }
  }
  // The count misses nothing that a repeated part, in each of several sizes, would prove.
  claim every tally: Tally { tally.count(@finds) <= @count }
  // The specimens are among the finds, and justify the count by themselves.
  claim every specimen in @specimens { @finds.has(specimen) }
  claim every herd: Herd {
    if herd.accounts_for(@specimens) { @count <= herd.animals.size }
  }
  // The exhibit shows just those specimens, and comes to the same count.
  claim every id: Int {
    @exhibit.shows(id) == any specimen in @specimens { specimen.id == id }
  }
  claim @exhibit.count == @count
  // No more animals are needed than the herd has, and each of them has something to show.
  claim @herd.accounts_for(@finds) and @herd.has_no_empty_animal(@finds)

// The finds must have different ids.
pub fn Census.of(finds: [Find], budget: Int? = none) -> Census {
  claim result.finds == finds

  // Each genus that has a find is listed once, and its figure is the census of just its own finds.
  claim are_figures_of(result.figures, finds)
  claim every find in finds {
    find.genus is none or any figure in result.figures { find.genus == figure.genus }
  }

  claim every i in 1..result.figures.size {
    (above, below) = (result.figures[i - 1], result.figures[i])
    above.census.count > below.census.count
      or (above.census.count == below.census.count and above.genus < below.genus)
  }

  // The count has all the figures in it, and no more unless a find is undetermined.
  claim result.count >= result.figures.sum(figure => figure.census.count)
  claim if every find in finds { find.genus is not none } {
    result.count == result.figures.sum(figure => figure.census.count)
  }

  var figures = genera_of(finds).map(genus => Figure.of(genus, finds, budget))
  var joined = no_herd()
  for figure in figures { joined.take_in(figure.census.herd) }
  figures.sort_by(figure => (-figure.census.count, figure.genus[..]))
  sum = added_up(figures.map(figure => figure.argument()))
  proof figures_add_up(figures, finds)
  (argument, herd) = if finds.all(find => find.genus is not none) {
    prove every tally: Tally { tally.count(finds) <= sum.count(finds) } by {
      figures_cover_a_tally(tally, figures, finds)
      prove finds.filter(find => is_listed(find, figures)) == finds
    }

    (sum, joined)
  } else {
    search(finds, budget, sum, joined)
  }

  checked(finds, argument, herd, figures)
}

fn Figure.of(genus: Genus, finds: [Find], budget: Int?) -> Figure {
  claim result.genus == genus and result.census.finds == finds.filter(find => find.genus == genus)

  own = finds.filter(find => find.genus == genus)
  (argument, herd) = search(own, budget, added_up([]), no_herd())
  Figure { genus, census: checked(own, argument, herd, []) }
}

fn Figure.argument(self) -> Argument { :among(:of_genus(@genus), @census.argument) }

fn checked(
  finds: [Find],
  take argument: Argument,
  take herd: Herd,
  take figures: List<Figure>,
) -> Census {
  proved require every tally: Tally { tally.count(finds) <= argument.count(finds) }
  claim result.finds == finds
    and result.figures == figures
    and result.count == argument.count(finds)

  herd.drop_empty_animals(finds)
  if not herd.is_checked_against(finds) { panic("the skeletons don't hold the finds") }
  specimens = argument.specimens(finds)

  proof only_the_cited_count(argument, finds, specimens)
  exhibit = Exhibit.of(argument, specimens)
  Census { finds, count: argument.count(specimens), specimens, argument, exhibit, herd, figures }
}

// How many animals the count has beyond the genera's own figures.
pub fn Census.rest(self) -> Int { @count - @figures.sum(figure => figure.census.count) }

// Whether a tally shows that the count would rise with `find`, which is new, or a more exact
// version of one of the finds. `needs` are those of the finds.
pub fn Census.is_raised_by(self, find: Find, needs: MixedNeeds) -> Bool {
  // The other genera keep their figures, which may be higher than any tally.
  if find.genus is some(genus) {
    figure = @figures.first_where(it => it.genus == genus)?.census.count else 0
    if needs.own_with(find, genus, @finds).count() > figure + @rest() { return true }
  }

  needs.count_with(find, @finds) > @count
}

// False only if the search ran out of budget. The fewest animals is then somewhere from the count
// to the size of the herd.
pub fn Census.is_exact(self) -> Bool {
  // Then the count is the fewest, since it's never more than that.
  claim if result {
    any herd: Herd { herd.accounts_for(@finds) and herd.animals.size == @count }
  }

  // The page says that the fewest may be higher only if it has more skeletons to show.
  claim result or @count < @herd.animals.size

  @herd.animals.size == @count
}

fn no_herd() -> Herd { Herd { animals: [], seats: Map() } }

// `known` and `named` are what the genera gave by themselves. Each is kept unless it's bettered.
fn search(finds: [Find], budget: Int?, known: Argument, named: Herd) -> (Argument, Herd) {
  claim every tally: Tally { tally.count(finds) <= result.0.count(finds) }
  claim known.count(finds) <= result.0.count(finds)

  needs = Needs.of(finds)
  var best = Argument.direct(needs.tally(finds)), remaining = budget else budget_for(finds)
  if known.count(finds) >= best.count(finds) { best = known }
  mixed = MixedNeeds.of(finds)
  grown = if named.animals.is_empty() {
    none
  } else {
    some(packed(finds, named.animals + mixed.animals_beyond(named.animals), named.seats))
  }

  loop {
    // The first argument is as high as the strongest tally, and only a higher count replaces it.
    invariant every tally: Tally { tally.count(finds) <= best.count(finds) }
    invariant known.count(finds) <= best.count(finds)

    count = best.count(finds)
    if grown is some(herd) and herd.animals.size <= count { return (best, herd) }
    match judge(finds, count, edit remaining) {
      :enough(herd) => return (best, herd)
      :too_few(argument) => best = argument
      :undecided => break
    }
  }

  fresh = packed(finds, mixed.animals(), Map())
  (best, if grown is some(herd) and herd.animals.size <= fresh.animals.size { herd } else { fresh })
}

fn packed(finds: [Find], animals: [Animal], seats: Map<Int, Seat>) -> Herd {
  :packed(herd) = pack(finds, animals, Int.max_value(), seats: seats) else panic("there's no limit")
  herd
}
