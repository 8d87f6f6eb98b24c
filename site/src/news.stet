// The line beside Undo, which says what was done last, or at first what to do.
import ./quarry
import ./rules/wording { animals_text }

pub var line = if quarry.queue.is_empty() {
  ""
} else {
  "Check each suggestion against the bone, then confirm it."
}

pub fn say(sentence: Str) { @line = sentence }

// Makes the change, and then says so, with any rise or fall in the count.
pub fn report<E>(sentence: Str, make_change: fn() fails E) fails E {
  before = quarry.census.count
  make_change()
  @line = "{sentence}{count_news(before, quarry.census.count)}"
}

fn count_news(before: Int, after: Int) -> Text {
  if after == before { return "" }
  " The count {if after > before { "rose" } else { "fell" }} to {animals_text(after)}."
}
