// Decides whether some number of animals is enough, by supposing answers to open questions until
// the finds either fit or plainly can't. That's as hard as coloring a graph, so it has a budget.
import ./argument { Argument, Doubt, Question }
import ./fragment { Find, Fragment }
import ./herd { Herd }
import ./needs { Needs, fragments_of }
import ./packing { pack }

const finds_to_question = 6

pub type Verdict = enough(Herd) | too_few(Argument) | undecided

// Each question that's asked takes one from `budget`.
pub fn judge(finds: [Find], limit: Int, edit budget: Int) -> Verdict {
  needs = Needs.of(finds)
  if needs.count() > limit { return :too_few(:direct(needs.tally(finds))) }
  crowded = match pack(finds, needs.animals(), limit) {
    :packed(herd) => return :enough(herd)
    :stuck(order) => order
  }

  if budget <= 0 { return :undecided }
  budget -= 1
  doubt = best_doubt(crowded, needs, limit) else return :undecided
  var arguments = List<Argument>()
  for answer in [true, false] {
    verdict = judge(doubt.suppose(answer, finds), limit, edit budget)
    :too_few(argument) = verdict else return verdict

    // The question may turn out not to have mattered.
    if argument.count(finds) > limit { return :too_few(argument) }
    arguments.push(argument)
  }

  :too_few(:by_cases(doubt, arguments[0], arguments[1]))
}

// The question that has the most answers which are ruled out at once, which keeps arguments short.
fn best_doubt(crowded: [Find], needs: Needs, limit: Int) -> Doubt? {
  doubtful = crowded.filter(find => not questions_about(find.fragment).is_empty())
  var best: Doubt? = none, fewest_left = 3
  for find in doubtful[..min(doubtful.size, finds_to_question)] {
    for question in questions_about(find.fragment) {
      answers_left = answers_within(limit, find, question, crowded, needs)
      if answers_left < fewest_left {
        (best, fewest_left) = (Doubt { id: find.id, question }, answers_left)
      }
    }
  }

  best
}

// How many of the question's two answers would keep the best tally within `limit`.
pub fn answers_within(
  limit: Int,
  find: Find,
  question: Question,
  finds: [Find],
  needs: Needs,
) -> Int {
  others = fragments_of(find.fragment.bone, finds.filter(other => other.id != find.id))
  [true, false].count(answer => {
    needs.count_with(copy others + [question.suppose(answer, find.fragment)]) <= limit
  })
}

// The side comes first, and then the sizes from the middle of the range outward.
fn questions_about(fragment: Fragment) -> List<Question> {
  (low, high) = (fragment.lengths.low, fragment.lengths.high)
  var questions = List<Question>()
  if fragment.side == :unknown { questions.push(:is_left) }
  limits =
    List.filled_by(high - low, i => low + i).sorted_by(limit => (2 * limit + 1 - low - high).abs())
  for limit in limits { questions.push(:is_at_most(limit)) }
  questions
}
