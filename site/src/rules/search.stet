// Decides whether some number of animals is enough, by supposing answers to open questions until
// the finds either fit or plainly can't. That's as hard as coloring a graph, so it has a budget.
import ./argument { Argument, Doubt, Question }
import ./find { Find, genera_of }
import ./fragment { Fragment, Length, longest, shortest }
import ./genus { Genus }
import ./herd { Herd }
import ./lineup { line_up }
import ./mixed_needs { MixedNeeds }
import ./packing { pack }

const finds_to_question = 6
const genera_to_ask_about = 6

pub type Verdict = enough(Herd) | too_few(Argument) | undecided

// Each question that's asked takes one from `budget`.
pub fn judge(finds: [Find], limit: Int, edit budget: Int) -> Verdict {
  claim if result is :too_few(argument) { argument.count(finds) > limit }

  needs = MixedNeeds.of(finds)
  if needs.count() > limit {
    tallied = needs.argument(finds)
    if tallied.count(finds) > limit { return :too_few(tallied) }
  }

  crowded = match pack(finds, needs.animals(), limit) {
    :packed(herd) => return :enough(herd)
    :stuck(order) => order
  }

  if needs.is_mixed() and line_up(crowded, limit) is some(lineup) and lineup.count(finds) > limit {
    return :too_few(lineup)
  }

  if budget <= 0 { return :undecided }
  budget -= 1
  doubt = best_doubt(crowded, needs, limit) else return :undecided
  var arguments = List<Argument>()
  for at, answer in [true, false] {
    invariant arguments.size == at
    invariant every i, it in arguments { it.count(doubt.suppose(i == 0, finds)) > limit }

    verdict = judge(doubt.suppose(answer, finds), limit, edit budget)
    :too_few(argument) = verdict else return verdict

    // The question may turn out not to have mattered.
    if argument.count(finds) > limit { return :too_few(argument) }
    arguments.push(argument)
  }

  :too_few(:by_cases(doubt, arguments[0], arguments[1]))
}

// The question that has the most answers which are ruled out at once, which keeps arguments short.
fn best_doubt(crowded: [Find], needs: MixedNeeds, limit: Int) -> Doubt? {
  lengths = lengths_worth_trying(crowded)
  genera: List<Genus> = if needs.is_mixed() { genera_of(crowded) } else { [] }
  doubtful = crowded.filter(find => not questions_about(find, lengths, genera).is_empty())
  var best: Doubt? = none, fewest_left = 3
  for find in doubtful[..min(doubtful.size, finds_to_question)] {
    for question in questions_about(find, lengths, genera) {
      answers_left = answers_within(limit, find, question, crowded, needs)
      if answers_left == 0 { return Doubt { id: find.id, question } }
      if answers_left < fewest_left {
        (best, fewest_left) = (Doubt { id: find.id, question }, answers_left)
      }
    }
  }

  best
}

// How many of the question's two answers would keep the tallies and lineups within `limit`.
fn answers_within(
  limit: Int,
  find: Find,
  question: Question,
  finds: [Find],
  needs: MixedNeeds,
) -> Int {
  doubt = Doubt { id: find.id, question }
  [true, false].count(answer => {
    needs.count_with(doubt.suppose_of(answer, find), finds) <= limit
      and not (needs.is_mixed() and line_up(doubt.suppose(answer, finds), limit) is not none)
  })
}

// An animal of any other length could hold no more than one of these does. Each is where a range
// ends, if another has begun since the last.
fn lengths_worth_trying(finds: [Find]) -> List<Length> {
  var lengths = List<Length>(), has_begun = false
  for length in shortest..=longest {
    if finds.any(find => find.fragment.lengths.low == length) { has_begun = true }
    if has_begun and finds.any(find => find.fragment.lengths.high == length) {
      lengths.push(length)
      has_begun = false
    }
  }

  lengths
}

// The side comes first, and then the sizes from the middle of those that it could have outward,
// and then the genera.
fn questions_about(find: Find, lengths: [Length], genera: [Genus]) -> List<Question> {
  fragment = find.fragment
  var questions = List<Question>()
  if fragment.side == :unknown { questions.push(:is_left) }
  possible = lengths.filter(length => fragment.lengths.has(length))
  cuts = List.filled_by(possible.size - 1, i => i).sorted_by(i => (2 * i + 2 - possible.size).abs())
  for cut in cuts { questions.push(:is_at_most(possible[cut])) }
  if find.genus is none {
    open = genera.filter(genus => find.allows(genus))
    for genus in open[..min(open.size, genera_to_ask_about)] { questions.push(:is_of(genus)) }
  }

  questions
}
