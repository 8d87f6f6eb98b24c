// The whole catalog as a table, to search, sort and filter.
import fields
import extra/data_table { DataTable, column }
import ../bench
import ../quarry
import ../rules/catalog { Entry }
import ../rules/genus { genus_text }
import ../rules/wording { fragment_title, lengths_text, portions_text }

data Row {
  number: Text,
  note: Text,
  genus: Text,
  identified: Text = "",
  length: Text = "",
  status: Text,
}

Row is fields.Fields

const columns = [
  column("number", "Number"),
  column("note", "Field note"),
  column("genus", "Genus", filter: true),
  column("identified", "Identified as"),
  column("length", "Animal's length", sortable: false),
  column("status", "Status", filter: true),
]

pub view CatalogTable() {
  live specimen_ids = Set.of(quarry.census.specimens.map(find => find.id))
  live rows =
    List.filled_by(quarry.entries.size, id => row_of(quarry.entries[id], @specimen_ids.has(id)))
  live table = data_table.table(@rows, row => row.number, columns)

  <div class="catalog">
    <DataTable table={@table} label="Catalog" empty="There are no entries yet.">
      view cell(row, field) {
        match field {
          "number" => <button class="link" on.click={bench.open(row.number)}>{row.number}</button>
          "status" => <span class="badge" class.primary={row.status == proves_the_count}>
            {row.status}
          </span>
          "genus" => <span class="genus">{row.genus}</span>
          "note" | "identified" => <span class="prose">{@table.cell_text(row, field)}</span>
          else => "{@table.cell_text(row, field)}"
        }
      }
    </DataTable>
  </div>
}

const proves_the_count = "Proves the count"

fn row_of(entry: Entry, is_specimen: Bool) -> Row {
  (number, note, genus) = (entry.number, entry.note, genus_text(entry.genus))
  match entry.status {
    :waiting => Row { number, note, genus, status: "Waiting" }
    :set_aside => Row { number, note, genus, status: "Set aside" }
    :confirmed(fragment) => Row {
      number,
      note,
      genus,
      identified: "{fragment_title(fragment)}, {portions_text(fragment.bone, fragment.portions)}",
      length: lengths_text(fragment.lengths),
      status: if is_specimen { proves_the_count } else { "Confirmed" },
    }
  }
}
