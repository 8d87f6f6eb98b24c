// A button that ignores the second click of a double click. Stet only promises to drop that click
// for half a second.
pub view SinglePress(children: view(), on.press, ...button) {
  <button ... on.click={if event.click_count < 2 { on.press() }}>
    children()
  </button>
}
