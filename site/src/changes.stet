// What the dialogs, Undo and Redo do. Each changes the quarry, moves the bench and gives the news.
import ./bench
import ./forms
import ./news
import ./quarry
import ./rules/catalog { Catalog, Entry, Width }
import ./rules/genus { Genus, genus_text }
import ./screens

pub fn add(new: Entry) {
  quarry.add(new)
  bench.hold(new.number)
  news.say("{new.number} is added.")
}

pub fn correct(seen: Entry, note: Str, width: Width?) {
  news.report("{seen.number} is corrected.", () => quarry.correct(seen, note, width))
  bench.hold(seen.number)
}

pub fn remove(seen: Entry) {
  news.report("{seen.number} is removed.", () => quarry.remove(seen))
  bench.release()
}

pub fn rename_genus(from: Genus, to: Genus?) {
  if to == from {
    news.say("{from} keeps its name.")
  } else {
    news.report("{from} is now {genus_text(to)}.", () => quarry.rename_genus(from, to))
  }
}

pub fn merge(catalog: Catalog) {
  before = quarry.entries.size
  quarry.merge(catalog)
  news.say("Added {(quarry.entries.size - before).with_noun("entry", "entries")}.")
}

pub fn start_over(catalog: Catalog) {
  quarry.replace_with(catalog)
  screens.reset()
  bench.reset()
  forms.forget_all()
  news.say("Opened {catalog.name}.")
}

// The entry that the change was about comes back to the bench.
pub fn undo() {
  if not quarry.can_undo { return }
  news.report("Undone.", () => {
    if quarry.undo() is some(number) { bench.hold(number) } else { bench.release() }
  })
}

pub fn redo() {
  if not quarry.can_redo { return }
  news.report("Redone.", () => quarry.redo())
  bench.release()
}
