// The question that's asked before a quarry is thrown away.
import widgets/dialog { AlertDialog }
import ../quarry

// It names the quarry as it is now, which another tab may have changed since the question came up.
pub view ReplacementWarning() {
  <p class="muted">"This replaces {quarry.name}. To keep that, download it first."</p>
}

// Replace may come up under the pointer. Stet only promises to drop a double click's second half
// for half a second, so the button ignores it too.
pub view ReplaceQuestion(title: Str, children: view(), on.replace, on.close) {
  <AlertDialog aria-labelledby="replace-title" on.close={on.close()}>
    <h2 id="replace-title">{title}</h2>
    <ReplacementWarning/>
    children()
    <footer>
      <button autofocus on.click={on.close()}>"Cancel"</button>
      <button class="danger" on.click={if event.click_count < 2 { on.replace() }}>
        "Replace"
      </button>
    </footer>
  </AlertDialog>
}
