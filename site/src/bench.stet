// Which entry is being examined, and what's been filled in for it.
import ./quarry
import ./rules/bones { Bone, Portion }
import ./rules/catalog { Catalog, Entry, Width, finds_in }
import ./rules/census { Census }
import ./rules/choices { Choice }
import ./rules/draft { Draft }
import ./rules/form { Form }
import ./rules/genus { Genus, genus_text, unused_genus }
import ./rules/wording { animals_text }

pub table Screen | label: Str {
  identify       | "Identify"
  skeletons      | "Skeletons"
  catalog        | "Catalog"
  bones          | "Bones"
}

pub var screen = Screen.identify

// The number of an entry that the person picked, which is shown in place of the queue's next.
var chosen: Text? = none
var skipped: List<Text> = []

// The genus whose evidence is shown in place of the whole count's, for as long as it's listed.
var chosen_genus: Genus? = none
pub live figure = quarry.census.figures.first_where(it => it.genus == @chosen_genus)

// The bone whose entries are listed below the table by bone, while it has a row there.
pub var chosen_bone: Bone? = none

// Each entry's form, by its number and stamp. A removed entry's is kept, for Undo.
var forms = Map<(Text, Int), Form>()

fn form_for(it: Entry) -> Form {
  var form = @forms.get((it.number, it.stamp)) else Form(it)
  form.follow(it)
  form
}

fn keep(take form: Form) { @forms[(form.entry.number, form.entry.stamp)] = form }

// A form has to see its entry while that's confirmed, even if it never comes to the bench then.
task follow_entries {
  restart on quarry.entries

  for it in quarry.entries { keep(form_for(it)) }
}

// A sentence about what was done last, or at first about what to do.
pub var news = if quarry.queue.is_empty() {
  ""
} else {
  "Check each suggestion against the bone, then confirm it."
}

live chosen_entry = quarry.entries.first_where(entry => entry.number == @chosen)

// Skipped entries come round again after all the others, in the order they were skipped.
live next_entry = quarry.queue
  .min_by(waiting => @skipped.find(quarry.number_of(waiting.id)).map(at => at + 1) else 0)
  .map(waiting => quarry.entries[waiting.id])

pub live entry: Entry? = if @chosen_entry is none { @next_entry } else { @chosen_entry }
pub live draft: Draft? = @entry.map(it => form_for(it).draft())

// What the entry would be if the draft were confirmed.
live proposed: Entry? = if @entry is some(entry) and @draft is some(draft) {
  draft.confirming(entry)
} else {
  none
}

// Every new name gives the same count. So one stands in for them all, and a large quarry isn't
// counted again for each letter that's typed.
live trial: Entry? = @proposed.map(it => {
  is_new = it.genus is some(genus) and not quarry.genera.has(genus)
  if is_new { Entry { ..it, genus: unused_genus(quarry.genera) } } else { it }
})

// What the count would then be.
pub live forecast: Int? = @trial.map(count_with)

fn count_with(changed: Entry) -> Int {
  entries = quarry.entries.map(it => if it.number == changed.number { changed } else { it })
  Census.of(finds_in(entries)).count
}

pub fn show(next: Screen) { @screen = next }

pub fn open(number: Str) {
  (@screen, @chosen) = (:identify, number)
  Window.focus("bench")
}

// On a narrow screen the evidence is far below the list, so this goes there.
pub fn show_evidence(genus: Genus?) {
  @chosen_genus = genus
  Window.focus("evidence-title")
}

pub fn choose_bone(bone: Bone) {
  @chosen_bone = bone
  Window.focus("bone-entries")
}

pub fn choose(choice: Choice) {
  shown = @entry else return
  var form = form_for(shown)
  form.choose(choice)
  keep(form)
  @chosen = shown.number
}

pub fn toggle(portion: Portion) {
  var changed = copy @draft else return
  changed.toggle(portion)
  choose(if changed.portions is some(portions) { :portions(portions) } else { :no_portions })
}

pub live can_confirm = @proposed is not none and @proposed != @entry

pub fn confirm() {
  if @can_confirm and @proposed is some(changed) and changed.status is :confirmed(fragment) {
    decide("is confirmed", number => quarry.confirm(number, fragment, changed.genus))
  }
}

pub fn set_aside() {
  decide("is set aside", number => quarry.set_status(number, :set_aside))
}

pub fn return_to_queue() {
  decide("is back in the queue", number => quarry.set_status(number, :waiting))
}

fn decide(outcome: Str, save: fn(Str)) {
  shown = @entry else return
  var form = form_for(shown)
  before = quarry.census.count
  save(shown.number)
  if quarry.entry_for(shown.number) is some(changed) { form.decide(changed) }
  keep(form)
  move_on(shown)
  @news = "{shown.number} {outcome}.{count_news(before, quarry.census.count)}"
}

fn count_news(before: Int, after: Int) -> Text {
  if after == before { return "" }
  " The count {if after > before { "rose" } else { "fell" }} to {animals_text(after)}."
}

// Closing a confirmed entry drops any changes to it that weren't saved.
pub fn skip() {
  shown = @entry else return
  var form = form_for(shown)
  form.close()
  keep(form)
  move_on(shown)
  if shown.status == :waiting { @skipped.push(shown.number) }
}

fn move_on(shown: Entry) {
  @chosen = none
  @skipped.retain(number => number != shown.number)
}

pub fn add(new: Entry) {
  quarry.add(new)
  @chosen = new.number
  @news = "{new.number} is added."
}

pub fn correct(seen: Entry, note: Str, width: Width?) {
  before = quarry.census.count
  quarry.correct(seen, note, width)
  @chosen = seen.number
  @news = "{seen.number} is corrected.{count_news(before, quarry.census.count)}"
}

pub fn remove(seen: Entry) {
  before = quarry.census.count
  quarry.remove(seen)
  @chosen = none
  @news = "{seen.number} is removed.{count_news(before, quarry.census.count)}"
}

pub fn rename_genus(from: Genus, to: Genus?) {
  if to == from {
    @news = "{from} keeps its name."
    return
  }

  before = quarry.census.count
  quarry.rename_genus(from, to)
  @news = "{from} is now {genus_text(to)}.{count_news(before, quarry.census.count)}"
}

pub fn merge(catalog: Catalog) {
  before = quarry.entries.size
  quarry.merge(catalog)
  @news = "Added {(quarry.entries.size - before).with_noun("entry", "entries")}."
}

pub fn start_over(catalog: Catalog) {
  quarry.replace_with(catalog)
  (@screen, @chosen, @chosen_genus, @chosen_bone, @skipped) = (:identify, none, none, none, [])
  @forms.clear()
  @news = "Opened {catalog.name}."
}

// The entry that the change was about comes back to the bench.
pub fn undo() {
  if not quarry.can_undo { return }
  before = quarry.census.count
  @chosen = quarry.undo()
  @news = "Undone.{count_news(before, quarry.census.count)}"
}

pub fn redo() {
  if not quarry.can_redo { return }
  before = quarry.census.count
  quarry.redo()
  @chosen = none
  @news = "Redone.{count_news(before, quarry.census.count)}"
}
