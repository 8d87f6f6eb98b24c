// The question that's asked before a quarry is thrown away.
import widgets/dialog { AlertDialog }
import ../quarry
import ./single_press { SinglePress }

// It names the quarry as it is now, which another tab may have changed since the question came up.
pub view ReplacementWarning() {
  <p class="muted">"This replaces {quarry.name}. To keep that, download it first."</p>
}

// Replace may come up under the pointer, in the middle of a double click.
pub view ReplaceQuestion(title: Str, children: view(), on.replace, on.close) {
  <AlertDialog aria-labelledby="replace-title" on.close={on.close()}>
    <h2 id="replace-title">{title}</h2>
    <ReplacementWarning/>
    children()
    <footer>
      <button autofocus on.click={on.close()}>"Cancel"</button>
      <SinglePress class="danger" on.press={on.replace()}>"Replace"</SinglePress>
    </footer>
  </AlertDialog>
}
