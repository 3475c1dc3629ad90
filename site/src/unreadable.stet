// The notice that every screen has while there's a saved book that can't be read.
import ./downloads
import ./questions
import ./state

pub view UnreadableNotice() {
  <div class="alert danger unreadable" role="alert">
    <p>
      if state.is_unreadable {
        "The book that was saved in this browser can’t be read, so the sample is showing instead. Download what was saved, and keep it safe."
      } else {
        "A book that was saved in this browser couldn’t be read, and has been set aside."
      }
    </p>
    <button on.click={downloads.offer("unreadable-book.json", state.unread_text())}>
      "Download what was saved"
    </button>
    if not state.is_unreadable { <button on.click={erase_unread_book()}>"Erase it"</button> }
  </div>
}

action erase_unread_book() {
  skip if running

  question = "Erase the book that couldn’t be read?"
  if await questions.confirm(question, "Erase", is_destructive: true) { state.erase_unread_book() }
}
