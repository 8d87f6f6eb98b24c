// Says that the saved quarry can't be read, and offers its text.
import ../downloads
import ../quarry

pub view UnreadableNotice() {
  if quarry.is_unreadable {
    <p class="alert danger unreadable" role="alert">
      "The quarry that's saved in this browser can't be read, so this is the sample. Your next "
      "change will take its place. "
      <button on.click={downloads.save_unreadable_text()}>"Download what was saved"</button>
    </p>
  }
}
