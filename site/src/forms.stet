// Gives each entry a form of its own, and tells it of every change to the entry.
import ./quarry
import ./rules/catalog { Entry }
import ./rules/draft { Draft }
import ./rules/form { Form }

// By number and stamp. A removed entry's form is kept, for Undo.
var kept = Map<(Text, Int), Form>()

fn form_for(entry: Entry) -> Form {
  var form = @kept.get((entry.number, entry.stamp)) else Form(entry)
  form.follow(entry)
  form
}

fn keep(take form: Form) { @kept[(form.entry.number, form.entry.stamp)] = form }

// A form has to see its entry while that's confirmed, even if it never comes to the bench then.
task follow_entries {
  restart on quarry.entries

  for entry in quarry.entries { keep(form_for(entry)) }
}

pub fn draft_for(entry: Entry) -> Draft { form_for(entry).draft() }

pub fn change(entry: Entry, make_change: pure fn(edit Form)) {
  var form = form_for(entry)
  make_change(edit form)
  keep(form)
}

pub fn forget_all() { @kept.clear() }
