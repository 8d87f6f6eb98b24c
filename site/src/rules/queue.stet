// Decides which entries to ask about first. It only orders the questions, and counts nothing.
import ./catalog { Entry }
import ./census { Census }
import ./fragment { Find, Fragment, Side, any_length }
import ./needs { Needs, fragments_of }
import ./skeletons { Skeleton, skeletons_of }
import ./suggestions { Suggestion, suggestions_for }
import ./tally { Tally }
import ./uncounted { uncounted_bone_in }

// What confirming an entry might do to the count, in the order that they're asked about.
pub type Prospect = would_raise | could_raise | with_others | unclear | fits

// `id` is the entry's position in the catalog.
pub data Waiting { key id: Int, suggestions: List<Suggestion>, prospect: Prospect }

// `hoped_for` is the tally that the first suggestions would give, if it's higher than the count.
data Outlook {
  finds: [Find],
  count: Int,
  is_exact: Bool,
  needs: Needs,
  skeletons: List<Skeleton>,
  hoped_for: Tally?,
}

// `census` is that of these entries.
pub fn queue_for(entries: [Entry], census: Census) -> List<Waiting> {
  // Each entry that's waiting is asked about once, and those that could raise the count come first.
  claim every waiting in result { entries.get(waiting.id)?.status == :waiting }
  claim every id, entry in entries {
    if entry.status == :waiting {
      any waiting in result { waiting.id == id }
    }
  }

  claim result.size == entries.count(entry => entry.status == :waiting)
  claim every i in 1..result.size { Int(result[i - 1].prospect) <= Int(result[i].prospect) }

  // Nothing is forecast for an entry whose note is about a bone that isn't counted.
  claim every waiting in result {
    if uncounted_bone_in(entries[waiting.id].note) returns some(_) { waiting.prospect == :unclear }
  }

  var queue = List<Waiting>()
  for id, entry in entries {
    invariant every it in queue {
      0 <= it.id < entries.size
        and entries[it.id].status == :waiting
        and it.prospect == :unclear
        and if uncounted_bone_in(entries[it.id].note) returns some(_) { it.suggestions.is_empty() }
    }

    invariant every done in 0..id {
      if entries[done].status == :waiting {
        any it in queue { it.id == done }
      }
    }

    if entry.status != :waiting { continue }
    queue.push(Waiting { id, suggestions: suggestions_for(entry), prospect: :unclear })
  }

  finds = census.finds
  outlook = Outlook {
    finds,
    count: census.count,
    is_exact: census.is_exact(),
    needs: Needs.of(finds),
    skeletons: skeletons_of(census),
    hoped_for: hoped_for_tally(queue, finds, census.count),
  }

  for edit waiting in queue { waiting.prospect = outlook.prospect_of(waiting.suggestions) }
  queue.sorted_by(waiting => Int(waiting.prospect))
}

fn hoped_for_tally(queue: [Waiting], finds: [Find], count: Int) -> Tally? {
  all = finds + queue.filter_map(waiting => {
    Find { id: waiting.id, fragment: (try waiting.suggestions.first()).fragment }
  })

  needs = Needs.of(all)
  if needs.count() > count { needs.tally(all) } else { none }
}

fn Outlook.prospect_of(self, suggestions: [Suggestion]) -> Prospect {
  best = suggestions.first() else return :unclear
  first = best.fragment
  is_firm = not best.are_portions_guessed
  if is_firm and not @has_room_for(first) and @tally_with(first) > @count { return :would_raise }
  if suggestions.any(it => not @has_room_on_any_side(it.fragment)) { return :could_raise }
  if @hoped_for is some(tally) and tally.cites(first) { return :with_others }
  if first.lengths == any_length { :unclear } else { :fits }
}

fn Outlook.tally_with(self, fragment: Fragment) -> Int {
  @needs.with_bone(fragments_of(fragment.bone, @finds) + [fragment]).count()
}

// If the search gave up, there are skeletons to spare, so a fragment can fit one and still raise
// the count.
fn Outlook.has_room_for(self, fragment: Fragment) -> Bool {
  @skeletons.any(skeleton => skeleton.has_room_for(fragment))
    and (@is_exact or @tally_with(fragment) <= @count)
}

// A paleontologist may be able to tell a side that the field crew couldn't.
fn Outlook.has_room_on_any_side(self, fragment: Fragment) -> Bool {
  Side.all.all(
    side => not fragment.side.allows(side) or @has_room_for(Fragment { ..fragment, side })
  )
}
