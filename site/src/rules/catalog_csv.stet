// A catalog as a spreadsheet, with a row for each entry.
import csv
import ./bones { Bone, Portion, portion_count }
import ./catalog { Catalog, Entry, Status, Width, max_entries, max_width }
import ./fragment { Fragment, Length, Lengths, Side, Span, longest, shortest, untold_side }
import ./genus { Genus, read_genus }
import ./bone_names { uncounted_bone_in }

// Every download has had these. One from before there were genera has no others.
const first_columns: List<Text> = [
  "number", "note", "width_mm", "status", "bone", "side", "first_portion", "last_portion",
  "min_length_m", "max_length_m",
]

const columns: List<Text> = first_columns + ["genus"]

// Excel needs this at the start, to read a file as UTF-8.
const utf8_mark = "\u{feff}"

const digits = ascii_set("0123456789")

// `reason` is a sentence for the person who chose the file.
pub data Unreadable { reason: Text }

pub fn write_catalog(entries: [Entry]) -> Text {
  // As :words, a number or a note such as 007 or 3-4 is marked, so a spreadsheet won't rewrite it.
  var out = csv.Writer.for_people(',', [:words, :words])
  out.write_row(columns)
  for entry in entries {
    var cells: List<Text> = [entry.number, entry.note, entry.width.map(width => "{width}") else ""]
    cells.append(status_cells(entry.status))
    cells.grow_by(first_columns.size - cells.size, "")
    cells.push(entry.genus else "")
    out.write_row(cells)
  }

  "{utf8_mark}{out.take_text()}"
}

fn status_cells(status: Status) -> List<Text> {
  match status {
    :waiting => ["waiting"]
    :set_aside => ["set aside"]
    :confirmed(it) => [
      "confirmed", it.bone.name, it.side.name, "{it.portions.first + 1}", "{it.portions.last + 1}",
      "{F64(it.lengths.low) / 2.0}", "{F64(it.lengths.high) / 2.0}",
    ]
  }
}

// Only the "number" column is required. One bad row refuses the whole file.
pub fn read_catalog(name: Str, text: Str) -> Catalog fails Unreadable {
  read_rows(name, text) catch csv.ParseError(problem) {
    fail Unreadable { reason: "This isn't a CSV file that can be read: {problem}." }
  }
}

fn read_rows(name: Str, text: Str) -> Catalog {
  separator = separator_in(text)
  repaired = csv.repair(text, separator)
  var rows = csv.named_reader(repaired, separator), catalog = Catalog(name)
  rows.rename_columns(column => column.trim().lower_ascii())
  if not rows.names.has("number") {
    fail Unreadable { reason: "The first row must name the columns, and one must be “number”." }
  }

  while rows.next() {
    if rows.row.all(text_in_cell => text_in_cell.is_blank()) { continue }
    entry = read_entry(rows)
    catalog.add(entry) catch refusal {
      fail bad_row(rows, match refusal {
        :no_number => "it has no number"
        :number_taken => "{entry.number} is listed twice"
        :full => "a catalog can have only {max_entries} entries"
      })
    }
  }

  catalog
}

// A note of several lines can fool the guess, and a download's first cell leaves no doubt.
fn separator_in(text: Str) -> csv.Separator {
  if text.trim_prefix(utf8_mark).starts_with("number,") { ',' } else { csv.guess_separator(text) }
}

fn bad_row(row: csv.Reader, problem: Str) -> Unreadable {
  Unreadable { reason: "Row {row.row_number}: {problem}." }
}

fn cell(row: csv.Reader, column: Str) -> Text {
  unmarked(row.get(column) else "", row.names).trim()
}

// A download has a ' before anything that a spreadsheet would run or rewrite. Only a mark that this
// page would have written is taken off, so '98-12 in a field crew's own sheet keeps its own.
fn unmarked(written: Str, header: [Text]) -> Text {
  if not written.has('\'') { return written }
  plain = csv.unescape_formula(written)
  is_a_download = first_columns.all(column => header.has(column))
  var out = csv.Writer.for_people(',', [if is_a_download { :words } else { :general }])
  out.write_cell(plain)
  if csv.rows(out.take_text(), ',') == [[written]] { plain } else { written }
}

fn read_entry(row: csv.Reader) -> Entry {
  status: Status = match cell(row, "status").lower_ascii() {
    "" | "waiting" => :waiting
    "set aside" => :set_aside
    "confirmed" => :confirmed(read_fragment(row))
    else => fail bad_row(row, "the status must be waiting, confirmed or set aside")
  }

  note = if status is :confirmed(_) { cell(row, "note") } else { note_with_guess(row) }
  Entry { number: cell(row, "number"), note, width: read_width(row), status, genus: genus_in(row) }
}

fn genus_in(row: csv.Reader) -> Genus? {
  written = cell(row, "genus")
  read_genus(written) catch problem {
    fail Unreadable { reason: "Row {row.row_number}: “{written}” is refused. {problem.reason}" }
  }
}

// A bone that nobody has confirmed is only a field guess, so it joins the note. It goes first,
// unless it's just "metatarsal" or "vertebra", and the note says which.
fn note_with_guess(row: csv.Reader) -> Text {
  (bone, note) = (cell(row, "bone"), cell(row, "note"))
  guess: Text = "{cell(row, "side")} {bone}".trim()
  is_narrowed = (uncounted_bone_in(note) else "").words().list().has(bone.lower_ascii())
  parts = if is_narrowed { [note, guess] } else { [guess, note] }
  parts.filter(part => not part.is_empty()).join(", ")
}

fn read_width(row: csv.Reader) -> Width? {
  written = cell(row, "width_mm")
  if written.is_empty() { return none }
  if written.cut(',').1 is some(rest) and rest.bytes.skip(0, digits) == 3 {
    fail bad_row(
      row,
      "width_mm has three digits after a comma, which could be thousands or decimals",
    )
  }

  width = Width.of(read_number(row, "width_mm").round().to_int() else 0)
    else fail bad_row(row, "width_mm must be from 1 to {max_width}")
  width
}

fn read_number(row: csv.Reader, column: Str) -> F64 {
  cell(row, column).replace(",", ".").to_float() else fail bad_row(row, "{column} must be a number")
}

fn read_fragment(row: csv.Reader) -> Fragment {
  written = cell(row, "bone").lower_ascii()
  bone = Bone.all.first_where(it => written == it.name or written == it.label.lower_ascii())
    else fail bad_row(row, "“{cell(row, "bone")}” isn't one of the bones that this page counts")
  (first, last) = (read_portion(row, "first_portion"), read_portion(row, "last_portion"))
  if first > last { fail bad_row(row, "first_portion is after last_portion") }
  Fragment {
    bone,
    side: read_side(row, bone),
    portions: Span { first, last },
    lengths: read_lengths(row),
  }
}

fn read_side(row: csv.Reader, bone: Bone) -> Side {
  written = cell(row, "side").lower_ascii()
  if written is "" | "unknown" { return untold_side(bone) }
  if Side.from_name(written) is some(side) and untold_side(bone).allows(side) { return side }
  fail bad_row(row, "the {bone.label} has no side “{cell(row, "side")}”")
}

fn read_portion(row: csv.Reader, column: Str) -> Portion {
  if cell(row, column).to_int() is some(number) and 1 <= number <= portion_count {
    return number - 1
  }

  fail bad_row(row, "{column} must be from 1 to {portion_count}")
}

// The range is rounded outward to half meters, and an end that's blank is left open.
fn read_lengths(row: csv.Reader) -> Lengths {
  (least, most) =
    (read_halves(row, "min_length_m", shortest), read_halves(row, "max_length_m", longest))
  if least > most { fail bad_row(row, "min_length_m is more than max_length_m") }
  Lengths {
    low: least.floor().to_int_clamped(shortest, longest),
    high: most.ceil().to_int_clamped(shortest, longest),
  }
}

fn read_halves(row: csv.Reader, column: Str, if_blank: Length) -> F64 {
  if cell(row, column).is_empty() { return F64(if_blank) }
  halves = 2.0 * read_number(row, column)
  if F64(shortest) <= halves <= F64(longest) { return halves }
  fail bad_row(row, "{column} must be from {shortest / 2} to {longest / 2}")
}
