// Reads a field crew's spreadsheet, and asks what to do with it before anything changes.
import uploads { DropZone, FileButton }
import widgets/dialog { Dialog }
import ../changes
import ../downloads
import ../quarry
import ../rules/catalog { Catalog, max_entries }
import ../rules/catalog_csv { read_catalog }
import ./replace_question { ReplaceQuestion }

// Any download has to fit. A browser keeps some five million characters, of up to three bytes each.
const max_file_bytes = 16_000_000

type Reading = nothing_yet | refused(Text) | ready(Catalog)

pub view ImportDialog(on.close) {
  var reading = Reading.nothing_yet
  var asking_about: Catalog? = none

  action open_file(file: File) {
    restart if running

    @reading = await read_file(file)
  }

  fn add_all(catalog: Catalog) {
    changes.merge(catalog) catch _ {
      @reading = :refused("Together, they'd have more than {max_entries} entries.")
      return
    }

    on.close()
  }

  fn replace_by(catalog: Catalog) {
    changes.start_over(catalog)
    on.close()
  }

  <Dialog aria-labelledby="import-title" on.close={on.close()}>
    <h2 id="import-title">"Import a catalog"</h2>
    <p>
      "Choose a CSV file with the columns " <code>"number"</code> ", " <code>"note"</code> " and "
      <code>"width_mm"</code> ", and " <code>"genus"</code> " if you have it. "
      "A file that this page downloaded brings its identifications too."
    </p>
    <DropZone class="empty" on.files={if value.first() is some(file) { open_file(file) }}>
      "Drop it here, or"
      <FileButton
        accept=".csv,.tsv,.txt"
        multiple={false}
        on.files={if value.first() is some(file) { open_file(file) }}
      >
        "Choose a file"
      </FileButton>
    </DropZone>
    match @reading {
      :nothing_yet => {}
      :refused(reason) => <p class="alert danger" role="alert">{reason}</p>
      :ready(catalog) => <p class="summary" role="status">{summary(catalog)}</p>
    }
    <footer>
      <button on.click={on.close()}>"Cancel"</button>
      if @reading is :ready(catalog) {
        <button on.click={add_all(catalog)}>"Add entries"</button>
        <button
          class="primary"
          on.click={
            if quarry.entries.is_empty() { replace_by(catalog) } else { @asking_about = catalog }
          }
        >
          "Replace quarry"
        </button>
      }
    </footer>
  </Dialog>
  if @asking_about is some(catalog) {
    <ReplaceQuestion
      title="Replace this quarry with “{catalog.name}”?"
      on.replace={replace_by(catalog)}
      on.close={@asking_about = none}
    >
      <p>{examined_text(quarry.examined, quarry.entries.size)}</p>
      <div><button on.click={downloads.save_catalog()}>"Download as CSV"</button></div>
    </ReplaceQuestion>
  }
}

fn examined_text(examined: Int, total: Int) -> Text {
  verb = if examined == 1 or total == 1 { "has" } else { "have" }
  "{examined.with_commas()} of its {total.with_noun("entry", "entries")} {verb} been examined."
}

expect examined_text(1, 2) == "1 of its 2 entries has been examined."
expect examined_text(1500, 2000) == "1,500 of its 2,000 entries have been examined."

fn read_file(file: File) -> Reading {
  if Files.size(file) > max_file_bytes {
    return :refused("That file is too large to be a catalog.")
  }

  text = await Files.read_text(file)
    else return :refused("That file isn't text. Save it as “CSV UTF-8”.")
  file_name = Files.name(file)
  catalog = read_catalog(file_name.cut_last('.').0, text) catch problem {
    return :refused(problem.reason)
  }

  :ready(catalog)
}

fn summary(catalog: Catalog) -> Text {
  known = catalog.entries().size - quarry.count_new(catalog)
  found = "“{catalog.name}” has {catalog.entries().size.with_noun("entry", "entries")}."
  if known == 0 { return found }
  "{found} Adding them would leave out {known.with_noun("number", "numbers")} that this quarry already has."
}
