// The dialog that renames a genus on every entry that has it.
import widgets/dialog { Dialog }
import ../changes
import ../quarry
import ../rules/genus { Genus, read_genus }

pub view RenameDialog(on.close) {
  var from: Text = quarry.genera.first() else ""
  var name = ""
  var problem = ""

  fn rename() {
    genus = quarry.genera.first_where(it => it == @from) else {
      @problem = "No entry has that genus any more. Another tab has changed them."
      return
    }

    to = read_genus(@name) catch refusal {
      @problem = refusal.reason
      return
    }

    changes.rename_genus(genus, to)
    on.close()
  }

  <Dialog aria-labelledby="rename-title" on.close={on.close()}>
    <form on.submit={rename()}>
      <h2 id="rename-title">"Rename a genus"</h2>
      <label>
        "Genus to rename"
        <select value={edit @from}>
          if not quarry.genera.any(it => it == @from) { <option value={@from}>{@from}</option> }
          for genus in quarry.genera { <option value={genus}>{genus}</option> }
        </select>
      </label>
      <label>
        "New name" <input placeholder="Undetermined" spellcheck="false" value={edit @name}/>
      </label>
      <small class="muted">
        "Every entry that has it is changed. Another of this quarry's genera merges the two, and a "
        "blank makes those entries Undetermined."
      </small>
      if not @problem.is_empty() { <p class="alert danger" role="alert">{@problem}</p> }
      <footer>
        <button type="button" on.click={on.close()}>"Cancel"</button>
        <button class="primary">"Rename"</button>
      </footer>
    </form>
  </Dialog>
}
