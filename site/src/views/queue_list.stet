// The entries that are waiting, in groups by what they might do to the count.
import ../bench
import ../quarry
import ../rules/fragment { Fragment, Span }
import ../rules/queue { Prospect }
import ../rules/suggestions { Suggestion }
import ../rules/wording { capitalized, fragment_title }
import ./bone_picture { BonePicture }

table describe(prospect: Prospect) -> (Str, Str) {
  :would_raise => ("Would raise the count", "If the first suggestion is right.")
  :could_raise => ("Could raise it", "On some side or reading, no skeleton has room.")
  :with_others => ("Could raise it together", "No one of these is enough alone.")
  :unclear     => ("Too vague to tell", "The bone, portion or size is missing.")
  :fits        => ("Fit a known animal", "As suggested, a skeleton has room for each.")
}

pub view QueueList() {
  <nav class="queue" aria-label="Queue">
    for prospect in Prospect.all {
      members = quarry.queue.filter(waiting => waiting.prospect == prospect)
      if members.is_empty() { continue }
      (title, hint) = describe(prospect)
      <section data-prospect={prospect.name}>
        <h3>{title} " " <span class="badge">"{members.size}"</span></h3>
        <p>{hint}</p>
        for waiting in members row_height 44 {
          first: read Suggestion? = waiting.suggestions.first()
          <Row id={waiting.id} fragment={first?.fragment} portions={first?.told_portions()}/>
        }
      </section>
    }
    if quarry.queue.is_empty() { <p>"Nothing is waiting."</p> }
    if not quarry.unsided.is_empty() {
      <section class="second-look">
        <h3>"Worth a second look " <span class="badge">"{quarry.unsided.size}"</span></h3>
        <p>"Each is confirmed, and could raise the count if its side can be told."</p>
        for find in quarry.unsided row_height 44 {
          <Row id={find.id} fragment={find.fragment} portions={find.fragment.portions}/>
        }
      </section>
    }
  </nav>
}

view Row(id: Int, fragment: Fragment?, portions: Span?) {
  live number = quarry.number_of(id)

  <button
    class="plain queued"
    aria-current={bench.entry?.number == @number}
    on.click={bench.open(@number)}
  >
    if fragment is some(known) {
      <BonePicture bone={known.bone} portions={portions}/>
      <span><b>{@number}</b> " " <small>{short_title(known)}</small></span>
    } else {
      <span class="mystery" aria-hidden="true">"?"</span>
      <span><b>{@number}</b> " " <small>"No suggestion"</small></span>
    }
  </button>
}

// There's no room in a row to say that the side is unknown.
fn short_title(fragment: Fragment) -> Text {
  if fragment.side == :unknown {
    capitalized(fragment.bone.label)
  } else {
    fragment_title(fragment)
  }
}
