// The dialog that adds an entry to the catalog, or corrects what the field crew wrote.
import widgets/dialog { AlertDialog }
import ../changes
import ../rules/catalog { Entry, Gone, Refusal, Width, max_entries, max_width }

// `original` is none for a new entry.
pub view EntryDialog(original: Entry?, on.close) {
  var number: Text = original?.number else ""
  var note: Text = original?.note else ""
  var width = (original?.width).map(it => "{it}") else ""
  var problem = ""

  fn save() {
    measured = @width.trim().to_int().map(it => Width.of(it)) else none
    if measured is none and not @width.is_blank() {
      @problem = "The width must be a whole number from 1 to {max_width}, or left blank."
      return
    }

    if original is some(seen) {
      changes.correct(seen, @note.trim(), measured) catch gone {
        @problem = explain_loss(gone)
        return
      }
    } else {
      entry = Entry { number: @number.trim(), note: @note.trim(), width: measured }
      changes.add(entry) catch refusal {
        @problem = explain(refusal)
        return
      }
    }

    on.close()
  }

  fn remove(seen: Entry) {
    changes.remove(seen) catch gone {
      @problem = explain_loss(gone)
      return
    }

    on.close()
  }

  <AlertDialog aria-labelledby="entry-title" on.close={on.close()}>
    <form on.submit={save()}>
      <h2 id="entry-title">
        if original is none { "Add a fragment" } else { "Edit {@number}" }
      </h2>
      if original is none {
        <label>"Catalog number" <input maxlength="40" value={edit @number}/></label>
      }
      <label>
        "Field note"
        <textarea placeholder="Left? femur, head to midshaft" value={edit @note}></textarea>
      </label>
      <label>"Greatest width, in mm" <input inputmode="numeric" value={edit @width}/></label>
      <small class="muted">
        "Measure across the bone. Leave it blank if the fragment is split lengthwise."
      </small>
      if not @problem.is_empty() { <p class="alert danger" role="alert">{@problem}</p> }
      <footer>
        if original is some(seen) {
          <button type="button" class="ghost danger" on.click={remove(seen)}>"Remove"</button>
        }
        <button type="button" on.click={on.close()}>"Cancel"</button>
        <button class="primary">"Save"</button>
      </footer>
    </form>
  </AlertDialog>
}

fn explain(refusal: Refusal) -> Text {
  match refusal {
    :no_number => "Give the fragment a catalog number."
    :number_taken => "That number is already in the catalog."
    :full => "The catalog is full, at {max_entries} entries."
  }
}

fn explain_loss(gone: Gone) -> Text {
  match gone {
    :removed => "Another tab has taken this entry out of the catalog."
    :replaced => "Nothing was done. Another tab has replaced this entry, or its whole quarry."
  }
}
