// The screen where fragments are identified, one at a time.
import ../bench
import ../downloads
import ../quarry
import ../rules/wording { animals_text }
import ../screens
import ./dialogs { begin }
import ./examination { Examination }
import ./queue_list { QueueList }

pub view Identify() {
  <div class="identify">
    <div class="queue-box"><QueueList/></div>
    <section id="bench" class="bench" tabindex="-1" aria-label="Fragment being examined">
      if bench.entry is some(entry) and bench.draft is some(draft) {
        <Examination entry={entry} draft={draft}/>
      } else if quarry.entries.is_empty() {
        <div class="finished">
          <h2>"The catalog is empty"</h2>
          <p>"Bring in the field crew's spreadsheet, or enter the fragments one at a time."</p>
          <div class="row">
            <button class="primary" on.click={begin(:importing)}>"Import a catalog"</button>
            <button on.click={begin(:adding)}>"Add a fragment"</button>
          </div>
        </div>
      } else {
        <div class="finished">
          <h2>"Every fragment has been examined"</h2>
          if quarry.census.count > 0 {
            <p>"They prove at least {animals_text(quarry.census.count)}."</p>
          }
          <div class="row">
            <button class="primary" on.click={screens.show(:skeletons)}>"See the skeletons"</button>
            <button on.click={downloads.save_catalog()}>"Download the catalog"</button>
            <button on.click={begin(:adding)}>"Add a fragment"</button>
          </div>
        </div>
      }
    </section>
  </div>
}
