import ./suggestions { Suggestion, suggestions_for }

// A line for each entry. Portions are numbered from 1, and sizes are in half meters.
const known_suggestions: Str = embed "sample_suggestions.txt"

fn summary(suggestion: Suggestion) -> Text {
  it = suggestion.fragment
  portions = suggestion.told_portions().map(span => "{span.first + 1}-{span.last + 1}") else "none"
  "{it.side.name} {it.bone.name} {portions} at {it.lengths.low}-{it.lengths.high}"
}

fn suggestion_lines() -> List<Text> {
  sample_catalog().entries().map(entry => {
    "{entry.number}:{suggestions_for(entry).map(it => " {summary(it)};").join("")}"
  })
}

test "the sample's notes keep their suggestions" {
  lines = suggestion_lines()
  expect lines.size == 200
  for i, known in known_suggestions.lines() { expect lines[i] == known }
}
