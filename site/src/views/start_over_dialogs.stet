// The dialogs that replace the quarry with the sample, or with an empty one.
import widgets/dialog { Dialog }
import ../changes
import ../rules/catalog { Catalog }
import ../rules/sample { sample_catalog }
import ./replace_question { ReplaceQuestion, ReplacementWarning }

pub view LoadSample(on.close) {
  <ReplaceQuestion
    title="Load the sample quarry?"
    on.replace={
      changes.start_over(sample_catalog())
      on.close()
    }
    on.close={on.close()}
  />
}

pub view NewQuarry(on.close) {
  var name = ""

  <Dialog aria-labelledby="new-title" on.close={on.close()}>
    <form
      on.submit={
        changes.start_over(Catalog(@name.trim()))
        on.close()
      }
    >
      <h2 id="new-title">"Start a new quarry"</h2>
      <label>"Its name" <input maxlength="60" value={edit @name}/></label>
      <ReplacementWarning/>
      <footer>
        <button type="button" on.click={on.close()}>"Cancel"</button>
        <button class="primary" disabled={@name.is_blank()}>"Start"</button>
      </footer>
    </form>
  </Dialog>
}
