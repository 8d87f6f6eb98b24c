// The screen where fragments are identified, one at a time.
import ../bench
import ../quarry
import ../rules/wording { animals_text }
import ./examination { Examination }
import ./queue_list { QueueList }

pub view Identify() {
  <div class="identify">
    <div class="queue-box"><QueueList/></div>
    <section id="bench" class="bench" tabindex="-1" aria-label="Fragment being examined">
      if bench.entry is some(entry) and bench.draft is some(draft) {
        <Examination entry={entry} draft={draft}/>
      } else if quarry.entries.is_empty() {
        <div class="finished"><h2>"The catalog is empty"</h2></div>
      } else {
        <div class="finished">
          <h2>"Every fragment has been examined"</h2>
          <p>"They prove at least {animals_text(quarry.census.count)}."</p>
        </div>
      }
    </section>
  </div>
}
