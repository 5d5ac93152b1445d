// Says why the sample is showing in place of the designer's own work.
import browser
import ../document

pub view UnreadNotice() {
  if document.is_unreadable {
    <p class="alert danger unread" role="alert">
      <span>"The design that was saved in this browser can't be read, so this is the sample."</span>
      <button class="small" on.click={download_saved()}>"Download what was saved"</button>
    </p>
  }
}

fn download_saved() {
  text = document.saved_text() else return
  Files.download(File([text], "unreadable-design.json"))
}
