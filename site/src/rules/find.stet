// A find is a confirmed fragment as the count sees it. This also groups finds by genus.
import ./fragment { Fragment }
import ./genus { Genus }

// An identified fragment, with its entry's genus and position in the catalog. Only an argument's
// cases rule a genus out, for a find that's undetermined.
pub data Find { key id: Int, fragment: Fragment, genus: Genus? = none, ruled_out: List<Genus> = [] }

// Whether it could be from an animal of this genus, where none is one that nobody has named.
pub fn Find.allows(self, actual: Genus?) -> Bool {
  if @genus is not none { return @genus == actual }
  not (actual is some(genus) and @ruled_out.has(genus))
}

pub spec fn have_different_ids(finds: [Find]) -> Bool {
  every later in 0..finds.size {
    every earlier in 0..later { finds[earlier].id != finds[later].id }
  }
}

// In the order that they first appear, so that what a genus is called can't steer a search.
pub fn genera_of(finds: [Find]) -> List<Genus> {
  claim every find in finds {
    find.genus is none or any genus in result { find.genus == genus }
  }

  claim every genus in result {
    any find in finds { find.genus == genus }
  }

  claim every later in 0..result.size {
    every earlier in 0..later { result[earlier] != result[later] }
  }

  var genera = Set<Genus>()
  for find in finds {
    if find.genus is some(genus) { genera.add(genus) }
  }

  genera.keys()
}

// The finds of each genus, in that order too.
pub fn split_by_genus(finds: [Find]) -> Map<Genus, List<Find>> {
  var members = Map<Genus, List<Find>>()
  for find in finds {
    if find.genus is some(genus) { members.get_or_insert(genus, []).push(find) }
  }

  members
}
