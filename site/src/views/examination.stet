// One catalog entry, with its suggestions and the form that confirms it.
import icons { Icon }
import ../bench
import ../quarry
import ../rules/catalog { Entry }
import ../rules/draft { Draft }
import ../rules/suggestions { Suggestion, suggestions_for }
import ../rules/bone_names { uncounted_bone_in }
import ../rules/wording { fragment_title, lengths_text }
import ./bone_picture { BonePicture }
import ./dialogs { begin }
import ./fields { Fields }
import ./single_press { SinglePress }
import ./tray { Tray }

pub view Examination(entry: Entry, draft: Draft) {
  <header class="entry">
    <h2>{entry.number}</h2>
    match entry.status {
      :confirmed(_) => <span class="badge success">"Confirmed"</span>
      :set_aside => <span class="badge">"Set aside"</span>
      :waiting => {}
    }
    <span class="width">
      if entry.width is some(width) { "{width} mm wide" } else { "Not measured" }
    </span>
    <button class="link" aria-label="Edit entry" on.click={begin(:correcting(entry))}>
      "Edit"
    </button>
    <p class="note">
      if entry.note.is_blank() { "No field note." } else { "“{entry.note}”" }
    </p>
  </header>
  <Suggestions entry={entry} draft={draft}/>
  <Tray bone={draft.bone} portions={draft.portions}/>
  <Fields key={entry.number} draft={draft}/>
  <Decision entry={entry} draft={draft}/>
}

view Suggestions(entry: Entry, draft: Draft) {
  live suggestions = suggestions_for(entry)

  <div class="suggestions" role="group" aria-label="Suggestions">
    for i, suggestion in @suggestions key i {
      fragment = suggestion.fragment
      <button
        class="plain suggestion"
        aria-pressed={draft.bone == fragment.bone}
        on.click={bench.choose(:suggestion(suggestion))}
      >
        <BonePicture bone={fragment.bone} portions={suggestion.told_portions()}/>
        <span><b>{fragment_title(fragment)}</b> " " <small>{reasons(suggestion)}</small></span>
      </button>
    }
    if @suggestions.is_empty() { <p class="muted">{why_no_suggestion(entry.note)}</p> }
  </div>
}

fn why_no_suggestion(note: Str) -> Text {
  bone = uncounted_bone_in(note) else return "The note doesn't suggest a bone."
  "The note names a bone that this page doesn't count: {bone}."
}

fn reasons(suggestion: Suggestion) -> Text {
  "{lengths_text(suggestion.fragment.lengths)} · from “{suggestion.clues.join("”, “")}”"
}

// A second click on any of these would decide the next entry unseen.
view Decision(entry: Entry, draft: Draft) {
  live is_confirmed = entry.status is :confirmed(_)

  <footer class="decision">
    <SinglePress
      class="primary"
      data-tip="Confirm this identification"
      data-tip-keys="C"
      disabled={not bench.can_confirm}
      on.press={bench.confirm()}
    >
      <Icon name={icons.check}/>
      if @is_confirmed { "Save changes" } else { "Confirm" }
    </SinglePress>
    <p class="forecast" class.rises={(bench.forecast else 0) > quarry.census.count}>
      if bench.can_confirm or bench.forecast is none {
        {forecast_text(draft, bench.forecast, quarry.census.count)}
      }
    </p>
    if entry.status != :waiting {
      <SinglePress class="ghost" on.press={bench.return_to_queue()}>"Requeue"</SinglePress>
    }
    if entry.status != :set_aside {
      <SinglePress
        class="ghost"
        data-tip="Leave it out of the count"
        data-tip-keys="A"
        on.press={bench.set_aside()}
      >
        "Set aside"
      </SinglePress>
    }
    <SinglePress class="ghost" on.press={bench.skip()}>
      if entry.status == :waiting { "Skip" } else { "Close" }
    </SinglePress>
  </footer>
}

fn forecast_text(draft: Draft, forecast: Int?, count: Int) -> Text {
  if draft.genus_problem() is not none { return "Correct the genus first." }
  after = forecast
    else return if draft.bone is none { "Choose a bone first." } else { "Mark a portion first." }
  if after == count { return "The count would stay at {count}." }
  "The count would {if after > count { "rise" } else { "fall" }} to {after}."
}
