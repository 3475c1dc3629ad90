// Questions about the open book. Another book may be opened while one waits, and its ids stand for
// other people, so a yes counts only if that hasn't happened.
import widgets/dialog
import widgets/toasts
import ./state

// Says what was just done, and returns whether to undo it.
pub fn offer_undo(done: Str) -> Bool {
  edition = state.edition
  await toasts.show_with_button(done, "Undo") and is_still_open(edition)
}

pub fn confirm(question: Str, accept: Str, detail: Str = "", is_destructive: Bool = false) -> Bool {
  edition = state.edition
  await dialog.confirm(question, detail: detail, accept: accept, is_destructive: is_destructive)
    and is_still_open(edition)
}

fn is_still_open(edition: Int) -> Bool {
  if edition == state.edition { return true }
  toasts.show("Another book has been opened since, so nothing was changed.")
  false
}
