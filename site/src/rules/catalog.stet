// A quarry's catalog: what the field crew wrote down, and what a paleontologist has confirmed.
import json { Json }
import unicode
import ./find { Find, have_different_ids }
import ./fragment { Fragment, any_length }
import ./genus { Genus }
import ./sizing { lengths_for }

// More than this would make the page slow to answer.
pub const max_entries = 2000
pub const max_width = 2000

// In millimeters.
pub type Width = Int where 1 <= it <= max_width

pub type Status = waiting | confirmed(Fragment) | set_aside

// `width` is the fragment's greatest width, across the length of the bone. `stamp` is given when it
// comes into the open quarry, and tells it from any other entry that has had its number.
pub data Entry {
  key number: Text,
  note: Text = "",
  width: Width? = none,
  status: Status = :waiting,
  genus: Genus? = none,
  stamp: Int = 0,
}

// The fragment at the size that this width gives. That's any size if it's blank, or doesn't suit.
fn sized_by(fragment: Fragment, width: Width?) -> Fragment {
  measured = if width is some(it) {
    lengths_for(fragment.bone, fragment.portions, it)
  } else {
    none
  }

  Fragment { ..fragment, lengths: measured else any_length }
}

// Whether it's confirmed at just the size that its width gives. Any other size was set by hand.
pub fn Entry.is_sized_by_width(self) -> Bool {
  @status is :confirmed(fragment) and fragment == sized_by(fragment, @width)
}

pub type Catalog { pub name: Text, filed: Map<Text, Entry> }
  // No number is filed twice. A fragment that was would overlap itself, and prove an animal that
  // never lived.
  claim every key, entry in @filed { key == key_of(entry.number) }

pub Status is Json
pub Catalog is Json { is_saved = true }

pub Entry is Json {
  version = 2

  fn upgrade(take old: EntryV1) -> Entry {
    EntryV1 { number, note, width, status, genus } = take old
    Entry { number, note, width, status, genus: Genus.of(genus else "") }
  }
}

// An entry as it was saved when words such as "Indeterminate" were taken for a genus.
data EntryV1 {
  key number: Text,
  note: Text = "",
  width: Width? = none,
  status: Status = :waiting,
  genus: Text? = none,
}

pub EntryV1 is Json

pub type Refusal = no_number | number_taken | full

// Why an entry that someone was looking at is no longer in the catalog.
pub type Gone = removed | replaced

// A saved catalog is read only if its keys match this, so changing it would lose some.
fn key_of(number: Str) -> Text { number.trim().lower_ascii() }

pub fn Catalog.new(name: Str) -> Catalog { Catalog { name, filed: Map() } }

// In the order they were added.
pub fn Catalog.entries(self) -> List<Entry> {
  claim result.size == @filed.size
  claim every entry in result { @get(entry.number) == entry }
  claim every later in 0..result.size {
    every earlier in 0..later {
      result[earlier].number.trim().lower_ascii() != result[later].number.trim().lower_ascii()
    }
  }

  @filed.values()
}

pub fn Catalog.get(self, number: Str) -> read Entry? { @filed.get(key_of(number)) }

// Whether this very entry is here, however it's been changed since.
spec fn Catalog.still_has(self, seen: Entry) -> Bool { @get(seen.number)?.stamp == seen.stamp }

fn Catalog.look_for(self, seen: Entry) fails Gone {
  entry = @get(seen.number) else fail Gone.removed
  if entry.stamp != seen.stamp { fail Gone.replaced }
}

pub fn Catalog.stamped(take self, stamp: Int) -> Catalog {
  claim result.name == @name
  claim every number: Text {
    result.get(number) == @get(number).map(entry => Entry { ..entry, stamp })
  }

  for _, edit entry in @filed { entry.stamp = stamp }
  self
}

// Whether the number is here in any form, such as in capitals or with a no-break space after it.
spec fn Catalog.has_number(self, number: Str) -> Bool {
  @filed.has(key_of(number))
    or any _, entry in @filed { unicode.name_key(entry.number) == unicode.name_key(number) }
}

pub fn Catalog.add(edit self, entry: Entry) {
  spec is_new = not (old self).has_number(entry.number)
  claim succeeds == (is_new and not entry.number.is_blank() and old @filed.size < max_entries)
  claim if fails { identical(self, old self) } else { @filed.get(key_of(entry.number)) == entry }
  claim every key, other in old @filed { @filed.get(key) == other }
  claim @differs_only_at(entry.number, old self)

  if entry.number.is_blank() { fail Refusal.no_number }
  wanted = unicode.name_key(entry.number)
  is_taken =
    @filed.has(key_of(entry.number)) or @filed.any((_, it) => unicode.name_key(it.number) == wanted)
  if is_taken { fail Refusal.number_taken }
  if @filed.size >= max_entries { fail Refusal.full }
  @filed[key_of(entry.number)] = entry
}

// Adds the entries whose numbers are new, or none at all if there isn't room.
pub fn Catalog.merge(edit self, other: Catalog) {
  spec added = other.filed.values().count(entry => not (old self).has_number(entry.number))
  claim fails == (old @filed.size + added > max_entries)
  claim every key, entry in old @filed { @filed.get(key) == entry }
  claim every key, entry in @filed { (old @filed).has(key) or other.filed.get(key) == entry }
  claim if fails {
    identical(self, old self)
  } else {
    every key, entry in other.filed {
      @filed.has(key) == ((old @filed).has(key) or not (old self).has_number(entry.number))
    }
  }

  // So adding a quarry's own entries changes nothing.
  claim if every key, _ in other.filed { (old @filed).has(key) } { identical(self, old self) }

  taken = @name_keys()
  if @filed.size + @count_new(other) > max_entries { fail Refusal.full }
  for key, entry in other.filed {
    invariant every done, it in other.filed {
      @filed.has(done)
        == ((old @filed).has(done) or not (_rest.has(done) or (old self).has_number(it.number)))
    }

    is_taken = taken.has(unicode.name_key(entry.number)) or @filed.has(key)
    prove is_taken == (old self).has_number(entry.number)
    if not is_taken { @filed[key] = entry }
  }
}

pub fn Catalog.count_new(self, other: Catalog) -> Int {
  claim result == other.filed.values().count(entry => not @has_number(entry.number))

  taken = @name_keys()
  other.filed.values().count(entry => {
    not @filed.has(key_of(entry.number)) and not taken.has(unicode.name_key(entry.number))
  })
}

// Comparing two full catalogs pair by pair would take seconds.
fn Catalog.name_keys(self) -> Set<Text> {
  claim every wanted: Text {
    result.has(wanted) == @filed.any((_, entry) => unicode.name_key(entry.number) == wanted)
  }

  Set.of(@filed.values().map(entry => unicode.name_key(entry.number)))
}

// Whether every entry but the one that has this number is as it was.
spec fn Catalog.differs_only_at(self, number: Str, before: Catalog) -> Bool {
  every key: Text {
    key == key_of(number) or @filed.get(key) == before.filed.get(key)
  }
}

// This and the one below do nothing if the entry has gone, as it may have in another tab.
pub fn Catalog.set_status(edit self, number: Str, status: Status) {
  claim @differs_only_at(number, old self)
  claim @get(number) == (old self).get(number).map(entry => Entry { ..entry, status })

  if edit @filed.get(key_of(number)) is some(entry) { entry.status = status }
}

pub fn Catalog.confirm(edit self, number: Str, fragment: Fragment, genus: Genus?) {
  claim @differs_only_at(number, old self)
  claim @get(number)
    == (old self).get(number).map(entry => Entry { ..entry, status: :confirmed(fragment), genus })

  if edit @filed.get(key_of(number)) is some(entry) {
    (entry.status, entry.genus) = (:confirmed(fragment), genus)
  }
}

// `seen` is the entry as it was when the person began to correct it.
pub fn Catalog.correct(edit self, seen: Entry, note: Str, width: Width?) fails Gone {
  // Only the entry that they saw is changed, and never another that has taken its number.
  claim succeeds == (old self).still_has(seen)
  claim if fails { identical(self, old self) }

  // A field that the person left alone stays, since another tab may have changed it.
  claim @differs_only_at(seen.number, old self)
  claim fails
    or @get(seen.number)
        .map(entry => (entry.number, entry.stamp, entry.genus, entry.note, entry.width))
      == (old self).get(seen.number).map(
        entry => (
          entry.number,
          entry.stamp,
          entry.genus,
          if note == seen.note { entry.note } else { note },
          if width == seen.width { entry.width } else { width },
        )
      )

  claim if (old self).get(seen.number) is some(before) and @get(seen.number) is some(after) {
    only_a_measured_size_follows(before, after)
  }

  @look_for(seen)
  if edit @filed.get(key_of(seen.number)) is some(entry) {
    if note != seen.note { entry.note = note }
    if width != seen.width {
      if entry.is_sized_by_width() and entry.status is :confirmed(fragment) {
        entry.status = :confirmed(sized_by(fragment, width))
      }

      entry.width = width
    }
  }
}

// A size that came from a width never outlasts that width. Nothing else about the status changes,
// so a correction can't overrule a size that was set by hand, or set an entry aside.
spec fn only_a_measured_size_follows(before: Entry, after: Entry) -> Bool {
  if not before.is_sized_by_width() or after.width == before.width {
    return after.status == before.status
  }

  after.is_sized_by_width()
    and before.status is :confirmed(was)
    and after.status is :confirmed(now)
    and now == Fragment { ..was, lengths: now.lengths }
}

pub fn Catalog.rename_genus(edit self, from: Genus, to: Genus?) {
  // Every entry that had the genus gets the new one, whatever its status, and nothing else changes.
  claim every number: Text {
    @get(number) == (old self).get(number)
      .map(entry => if entry.genus == from { Entry { ..entry, genus: to } } else { entry })
  }

  for _, edit entry in @filed {
    if entry.genus == from { entry.genus = to }
  }
}

pub fn Catalog.remove(edit self, seen: Entry) fails Gone {
  claim succeeds == (old self).still_has(seen)
  claim if fails { identical(self, old self) } else { @get(seen.number) is none }
  claim @differs_only_at(seen.number, old self)

  @look_for(seen)
  unwanted = key_of(seen.number)
  @filed.retain((key, _) => key != unwanted)
}

// Every genus that an entry has, whatever its status, in alphabetical order.
pub fn genera_in(entries: [Entry]) -> List<Genus> {
  Set.of(entries.filter_map(entry => entry.genus)).keys().sorted()
}

// Only what's been confirmed is counted, and each such entry is counted once.
pub fn finds_in(entries: [Entry]) -> List<Find> {
  claim every find in result { entries.get(find.id)?.status == :confirmed(find.fragment) }
  claim every find in result {
    find.genus == entries[find.id].genus and find.ruled_out.is_empty()
  }

  claim every i in 1..result.size { result[i - 1].id < result[i].id }
  claim have_different_ids(result)
  claim result.size == entries.count(entry => entry.status is :confirmed(_))
  claim every id, entry in entries {
    result.count(find => find.id == id) == Int(entry.status is :confirmed(_))
  }

  var finds = List<Find>()
  for id, entry in entries {
    if entry.status is :confirmed(fragment) {
      finds.push(Find { id, fragment, genus: entry.genus })
    }
  }

  finds
}
