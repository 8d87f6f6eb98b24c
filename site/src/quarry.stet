// The catalog, which is saved in the browser, and all that follows from it.
import storage
import extra/undo { History }
import ./rules/catalog { Catalog, Entry, Status, Width, finds_in, genera_in }
import ./rules/census { Census }
import ./rules/fragment { Fragment }
import ./rules/genus { Genus }
import ./rules/queue { queue_for }
import ./rules/sample { sample_catalog }
import ./rules/second_look { second_looks }
import ./rules/skeletons { skeletons_of }

// `subject` is the number of the entry that the change after this version was about.
data Version { catalog: Catalog, subject: Text? }

var history = History<Version>.new(max_steps: 100)
var subject: Text? = none

const storage_key = "catalog"

// Undo would erase what another tab has done, so that tab's change ends the history.
live saved = storage.slot(storage_key, sample_catalog(), on.outside_change: @history.clear())

pub live is_unreadable = @saved.is_unreadable

pub fn saved_text() -> Text { Storage.get(:local, storage_key) else "" }

pub live name = @saved.value.name
pub live entries = @saved.value.entries()
pub live examined = @entries.count(entry => entry.status != :waiting)
pub live genera = genera_in(@entries)
pub live census = Census.of(finds_in(@entries))
pub live skeletons = skeletons_of(@census)
pub live queue = queue_for(@entries, @census)
pub live unsided = second_looks(@census)

pub fn number_of(id: Int) -> Text { @entries[id].number }

pub fn entry_for(number: Str) -> Entry? { @saved.value.get(number) }

pub fn count_new(other: Catalog) -> Int { @saved.value.count_new(other) }

pub live can_undo = @history.can_undo()
pub live can_redo = @history.can_redo()

fn change<E>(about: Text?, make_change: pure fn(edit Catalog) fails E) fails E {
  before = @saved.change(catalog => {
    original = copy catalog
    make_change(edit catalog)
    original
  })

  if before != @saved.value { @history.record(Version { catalog: before, subject: about }) }
}

pub fn set_status(number: Str, status: Status) {
  change(number, catalog => catalog.set_status(number, status))
}

pub fn confirm(number: Str, fragment: Fragment, genus: Genus?) {
  change(number, catalog => catalog.confirm(number, fragment, genus))
}

// Whatever comes into the quarry gets one. A counter would give the same one again after an Undo.
fn new_stamp() -> Int { 1 + Random.below(1 << 48) }

pub fn add(entry: Entry) {
  new = Entry { ..entry, stamp: new_stamp() }
  change(none, catalog => catalog.add(new))
}

pub fn correct(seen: Entry, note: Str, width: Width?) {
  change(seen.number, catalog => catalog.correct(seen, note, width))
}

pub fn remove(seen: Entry) { change(seen.number, catalog => catalog.remove(seen)) }

pub fn rename_genus(from: Genus, to: Genus?) {
  change(none, catalog => catalog.rename_genus(from, to))
}

pub fn merge(other: Catalog) {
  new = other.stamped(new_stamp())
  change(none, catalog => catalog.merge(new))
}

pub fn replace_with(other: Catalog) {
  new = other.stamped(new_stamp())
  change(none, catalog => catalog = new)
}

// Returns the number of the entry that the undone change was about, if it was about just one.
pub fn undo() -> Text? {
  var version = Version { catalog: @saved.value, subject: @subject }
  if @history.undo(edit version) { restore(version) }
  @subject
}

pub fn redo() {
  var version = Version { catalog: @saved.value, subject: @subject }
  if @history.redo(edit version) { restore(version) }
}

fn restore(version: Version) {
  @saved.set(version.catalog)
  @subject = version.subject
}
