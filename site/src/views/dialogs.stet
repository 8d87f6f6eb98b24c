// Which of the dialogs that change the quarry is open.
import ../rules/catalog { Entry }
import ./entry_dialog { EntryDialog }
import ./import_dialog { ImportDialog }
import ./rename_dialog { RenameDialog }
import ./start_over_dialogs { LoadSample, NewQuarry }

// Their dialogs are drawn apart from the bench, which another tab can clear at any time.
pub type Chore = adding | correcting(Entry) | renaming | importing | starting | loading_sample

var chore: Chore? = none

pub fn begin(next: Chore) { @chore = next }

pub view QuarryDialogs() {
  current = @chore else return

  match current {
    :adding => <EntryDialog key="new" original={none} on.close={@chore = none}/>
    :correcting(entry) => <EntryDialog
      key={entry.number}
      original={entry}
      on.close={@chore = none}
    />
    :renaming => <RenameDialog on.close={@chore = none}/>
    :importing => <ImportDialog on.close={@chore = none}/>
    :starting => <NewQuarry on.close={@chore = none}/>
    :loading_sample => <LoadSample on.close={@chore = none}/>
  }
}
