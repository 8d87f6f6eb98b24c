// Decides which entries to ask about first. It only orders the questions, and counts nothing.
import ./argument { Argument }
import ./bone_names { uncounted_bone_in }
import ./catalog { Entry }
import ./census { Census }
import ./find { Find }
import ./fragment { Fragment, Side, any_length }
import ./mixed_needs { MixedNeeds }
import ./skeletons { Skeleton, skeletons_of }
import ./suggestions { Suggestion, suggestions_for }

// What confirming an entry might do to the count, in the order that they're asked about.
pub type Prospect = would_raise | could_raise | with_others | unclear | fits

// `id` is the entry's position in the catalog.
pub data Waiting { key id: Int, suggestions: List<Suggestion>, prospect: Prospect }

// `hoped_for` is the tally that the first suggestions would give, if it's higher than the count.
data Outlook {
  census: read Census,
  needs: MixedNeeds,
  skeletons: List<Skeleton>,
  hoped_for: Argument?,
}

// `census` is that of these entries.
pub fn queue_for(entries: [Entry], census: Census) -> List<Waiting> {
  // Each entry that's waiting is asked about once, and those that could raise the count come first.
  claim every waiting in result { entries.get(waiting.id)?.status == :waiting }
  claim every id, entry in entries {
    if entry.status == :waiting {
      any waiting in result { waiting.id == id }
    }
  }

  claim result.size == entries.count(entry => entry.status == :waiting)
  claim every i in 1..result.size { Int(result[i - 1].prospect) <= Int(result[i].prospect) }

  // Nothing is forecast for an entry whose note is about a bone that isn't counted.
  claim every waiting in result {
    if uncounted_bone_in(entries[waiting.id].note) returns some(_) { waiting.prospect == :unclear }
  }

  var queue = List<Waiting>()
  for id, entry in entries {
    invariant every it in queue {
      0 <= it.id < entries.size
        and entries[it.id].status == :waiting
        and it.prospect == :unclear
        and if uncounted_bone_in(entries[it.id].note) returns some(_) { it.suggestions.is_empty() }
    }

    invariant every done in 0..id {
      if entries[done].status == :waiting {
        any it in queue { it.id == done }
      }
    }

    if entry.status != :waiting { continue }
    queue.push(Waiting { id, suggestions: suggestions_for(entry), prospect: :unclear })
  }

  outlook = Outlook {
    census,
    needs: MixedNeeds.of(census.finds),
    skeletons: skeletons_of(census),
    hoped_for: hoped_for_tally(queue, entries, census),
  }

  for edit waiting in queue { waiting.prospect = outlook.prospect_of(waiting, entries) }
  queue.sorted_by(waiting => Int(waiting.prospect))
}

// The suggested fragment, with its entry's genus.
fn Waiting.reading(self, suggestion: Suggestion, entries: [Entry]) -> Find {
  Find { id: @id, fragment: suggestion.fragment, genus: entries[@id].genus }
}

fn hoped_for_tally(queue: [Waiting], entries: [Entry], census: Census) -> Argument? {
  all = census.finds + queue.filter_map(it => it.reading(try it.suggestions.first(), entries))
  needs = MixedNeeds.of(all)
  if needs.count() > census.count { needs.argument(all) } else { none }
}

fn Outlook.prospect_of(self, waiting: Waiting, entries: [Entry]) -> Prospect {
  best = waiting.suggestions.first() else return :unclear
  first = waiting.reading(best, entries)
  is_firm = not best.are_portions_guessed
  if is_firm and not @has_room_for(first) and @census.is_raised_by(first, @needs) {
    return :would_raise
  }

  if waiting.suggestions.any(it => not @has_room_on_any_side(waiting.reading(it, entries))) {
    return :could_raise
  }

  if @hoped_for is some(tally) and tally.cites(first) { return :with_others }
  if first.fragment.lengths == any_length { :unclear } else { :fits }
}

// If the search gave up, there are skeletons to spare, so a fragment can fit one and still raise
// the count.
fn Outlook.has_room_for(self, find: Find) -> Bool {
  @skeletons.any(skeleton => skeleton.has_room_for(find))
    and (@census.is_exact() or not @census.is_raised_by(find, @needs))
}

// A paleontologist may be able to tell a side that the field crew couldn't.
fn Outlook.has_room_on_any_side(self, find: Find) -> Bool {
  Side.all.all(side => {
    not find.fragment.side.allows(side)
      or @has_room_for(Find { ..copy find, fragment: Fragment { ..find.fragment, side } })
  })
}
