// The entry that's being examined, what confirming it would do, and the decisions about it.
import ./forms
import ./news
import ./quarry
import ./rules/bones { Portion }
import ./rules/catalog { Entry, finds_in }
import ./rules/census { Census }
import ./rules/choices { Choice }
import ./rules/draft { Draft }
import ./rules/genus { unused_genus }
import ./screens

// The number of an entry that's held on the bench, in place of the queue's next.
var held: Text? = none
var skipped: List<Text> = []

live held_entry = quarry.entries.first_where(entry => entry.number == @held)

// Skipped entries come round again after all the others, in the order they were skipped.
live next_entry = quarry.queue
  .min_by(waiting => @skipped.find(quarry.number_of(waiting.id)).map(at => at + 1) else 0)
  .map(waiting => quarry.entries[waiting.id])

pub live entry: Entry? = if @held_entry is none { @next_entry } else { @held_entry }
pub live draft: Draft? = @entry.map(it => forms.draft_for(it))

// What the entry would be if the draft were confirmed.
live proposed: Entry? = if @entry is some(entry) and @draft is some(draft) {
  draft.confirming(entry)
} else {
  none
}

// Every new name gives the same count. So one stands in for them all, and a large quarry isn't
// counted again for each letter that's typed.
live trial: Entry? = @proposed.map(it => {
  is_new = it.genus is some(genus) and not quarry.genera.has(genus)
  if is_new { Entry { ..it, genus: unused_genus(quarry.genera) } } else { it }
})

// What the count would then be.
pub live forecast: Int? = @trial.map(count_with)

fn count_with(changed: Entry) -> Int {
  entries = quarry.entries.map(it => if it.number == changed.number { changed } else { it })
  Census.of(finds_in(entries)).count
}

pub fn hold(number: Str) { @held = number }

pub fn release() { @held = none }

pub fn reset() { (@held, @skipped) = (none, []) }

pub fn open(number: Str) {
  hold(number)
  screens.show(:identify)
  Window.focus("bench")
}

pub fn choose(choice: Choice) {
  shown = @entry else return
  forms.change(shown, form => form.choose(choice))
  hold(shown.number)
}

pub fn toggle(portion: Portion) {
  var changed = copy @draft else return
  changed.toggle(portion)
  choose(if changed.portions is some(portions) { :portions(portions) } else { :no_portions })
}

pub live can_confirm = @proposed is not none and @proposed != @entry

pub fn confirm() {
  if @can_confirm and @proposed is some(changed) and changed.status is :confirmed(fragment) {
    decide("is confirmed", number => quarry.confirm(number, fragment, changed.genus))
  }
}

pub fn set_aside() {
  decide("is set aside", number => quarry.set_status(number, :set_aside))
}

pub fn return_to_queue() {
  decide("is back in the queue", number => quarry.set_status(number, :waiting))
}

fn decide(outcome: Str, save: fn(Str)) {
  shown = @entry else return
  news.report("{shown.number} {outcome}.", () => save(shown.number))
  if quarry.entry_for(shown.number) is some(now) { forms.change(shown, form => form.decide(now)) }
  move_on(shown)
}

// Closing a confirmed entry drops any changes to it that weren't saved.
pub fn skip() {
  shown = @entry else return
  forms.change(shown, form => form.close())
  move_on(shown)
  if shown.status == :waiting { @skipped.push(shown.number) }
}

fn move_on(shown: Entry) {
  release()
  @skipped.retain(number => number != shown.number)
}
