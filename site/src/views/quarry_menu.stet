// What can be done to the quarry as a whole.
import browser
import icons { Icon }
import widgets/dialog { Dialog }
import widgets/menus { Menu, MenuItem }
import ../changes
import ../quarry
import ../rules/catalog { Catalog, Entry }
import ../rules/catalog_csv { write_catalog }
import ../rules/sample { sample_catalog }
import ./entry_dialog { EntryDialog }
import ./import_dialog { ImportDialog }
import ./rename_dialog { RenameDialog }
import ./replace_question { ReplaceQuestion, ReplacementWarning }

// Their dialogs are drawn apart from the bench, which another tab can clear at any time.
pub type Chore = adding | correcting(Entry) | renaming | importing | starting | loading_sample

var chore: Chore? = none

pub fn begin(next: Chore) { @chore = next }

pub view QuarryMenu() {
  <Menu class="ghost">
    view label() { "Quarry" <Icon name={icons.chevron_down}/> }
    <MenuItem on.click={begin(:adding)}>"Add a fragment…"</MenuItem>
    <MenuItem disabled={quarry.genera.is_empty()} on.click={begin(:renaming)}>
      "Rename a genus…"
    </MenuItem>
    <MenuItem on.click={begin(:importing)}>"Import a catalog…"</MenuItem>
    <MenuItem on.click={download()}>"Download as CSV"</MenuItem>
    <MenuItem on.click={begin(:starting)}>"Start a new quarry…"</MenuItem>
    <MenuItem on.click={begin(:loading_sample)}>"Load the sample…"</MenuItem>
  </Menu>
}

pub view QuarryDialogs() {
  current = @chore else return

  match current {
    :adding => <EntryDialog key="new" original={none} on.close={@chore = none}/>
    :correcting(entry) => <EntryDialog
      key={entry.number}
      original={entry}
      on.close={@chore = none}
    />
    :renaming => <RenameDialog on.close={@chore = none}/>
    :importing => <ImportDialog on.close={@chore = none}/>
    :starting => <NewQuarry on.close={@chore = none}/>
    :loading_sample => <LoadSample on.close={@chore = none}/>
  }
}

pub fn download() {
  Files.download(File([write_catalog(quarry.entries)], "{quarry.name}.csv"))
}

view LoadSample(on.close) {
  <ReplaceQuestion
    title="Load the sample quarry?"
    on.replace={
      changes.start_over(sample_catalog())
      on.close()
    }
    on.close={on.close()}
  />
}

view NewQuarry(on.close) {
  var name = ""

  <Dialog aria-labelledby="new-title" on.close={on.close()}>
    <form
      on.submit={
        changes.start_over(Catalog(@name.trim()))
        on.close()
      }
    >
      <h2 id="new-title">"Start a new quarry"</h2>
      <label>"Its name" <input maxlength="60" value={edit @name}/></label>
      <ReplacementWarning/>
      <footer>
        <button type="button" on.click={on.close()}>"Cancel"</button>
        <button class="primary" disabled={@name.is_blank()}>"Start"</button>
      </footer>
    </form>
  </Dialog>
}

pub view UnreadableNotice() {
  if quarry.is_unreadable {
    <p class="alert danger unreadable" role="alert">
      "The quarry that's saved in this browser can't be read, so this is the sample. Your next "
      "change will take its place. "
      <button on.click={Files.download(File([quarry.saved_text()], "unreadable quarry.json"))}>
        "Download what was saved"
      </button>
    </p>
  }
}
