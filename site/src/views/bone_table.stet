// The table of what was found of each bone, for the whole quarry or the chosen genus.
import fields
import extra/data_table { column }
import ../quarry
import ../rules/bone_rows { BoneRow, Counts, rows_by_bone, total_of }
import ../rules/bones { Bone }
import ../rules/wording { capitalized }
import ../screens
import ./specimen { Specimen }

// The total has no bone.
data Line {
  bone: Bone? = none,
  name: Text,
  left: Text,
  right: Text,
  unknown: Text,
  all: Text,
  animals: Text = "",
}

Line is fields.Fields

const columns = [
  column("name", "Bone", sortable: false),
  column("left", "Left", sortable: false, numeric: true),
  column("right", "Right", sortable: false, numeric: true),
  column("unknown", "Side unknown", sortable: false, numeric: true),
  column("all", "All", sortable: false, numeric: true),
  column("animals", "Animals", sortable: false, numeric: true),
]

pub view BoneTable() {
  live rows = rows_by_bone(screens.figure?.census.finds else quarry.census.finds)

  <div class="bones">
    <h2>
      "Bones of "
      if screens.figure?.genus is some(genus) { <i>{genus}</i> } else { "the whole quarry" }
    </h2>
    if @rows.is_empty() {
      <p class="empty">"Nothing is confirmed yet. Confirm a fragment to start the table."</p>
    } else {
      <Lines rows={@rows}/>
      <p class="method">
        "Animals is the larger of Left and Right, once each entry of unknown side has been put with "
        "whichever has fewer. For the sacrum it's All. Size and genus play no part in it."
      </p>
      <p class="method">
        "The one exception: two entries that could be parts of one bone, by all that's recorded of "
        "them, never count as two animals. Choose a bone to see its entries."
      </p>
      if @rows.first_where(it => it.bone == screens.chosen_bone) is some(row) {
        <Entries row={row}/>
      }
    }
  </div>
}

view Lines(rows: [BoneRow]) {
  live lines = rows.map(line_for) + [line_of("Total", total_of(rows))]
  live table = data_table.table(@lines, line => line.name, columns)

  <data_table.Table table={@table} label="Table by bone" cards={false}>
    view cell(line, field) {
      if field == "name" and line.bone is some(bone) {
        <button
          class="link"
          aria-current={screens.chosen_bone == bone}
          on.click={screens.choose_bone(bone)}
        >
          {line.name}
        </button>
      } else {
        "{@table.cell_text(line, field)}"
      }
    }
  </data_table.Table>
}

view Entries(row: BoneRow) {
  <section class="bone-entries">
    <h3 id="bone-entries" tabindex="-1">
      "{capitalized(row.bone.label)}: {row.finds.size.with_noun("entry", "entries")}"
    </h3>
    <ul>
      for find in row.finds row_height 44 {
        <li>
          <Specimen find={find}/>
          if row.counted_for(find) is some(other) {
            <p class="left-out">
              "Left out of Animals, since it could be one bone with {quarry.number_of(other.id)}."
            </p>
          }
        </li>
      }
    </ul>
  </section>
}

fn line_for(row: BoneRow) -> Line {
  line = Line {
    ..line_of(capitalized(row.bone.label), row.counts()),
    bone: row.bone,
    animals: row.animals().with_commas(),
  }

  if row.bone.is_paired { line } else { Line { ..line, left: "–", right: "–", unknown: "–" } }
}

fn line_of(name: Str, counts: Counts) -> Line {
  Line {
    name,
    left: counts.left.with_commas(),
    right: counts.right.with_commas(),
    unknown: counts.unknown.with_commas(),
    all: counts.all.with_commas(),
  }
}
