// Helpers for tests that open copies on the page, and read what its dialog says.
import test_tabs { BrowserTab, css }
import ./devices { records }
import ./helpers { book_on, choose_file, device, download_copy, first_book, press }

pub fn tablet_and_phone() -> (BrowserTab, BrowserTab) {
  meeting = first_book()
  (device("tablet", meeting), device("phone", meeting))
}

// Returns all that the open dialog counts and asks about combining.
pub fn said_of_combining(tab: BrowserTab) -> List<Text> {
  tab.texts(css(".combining li, .combining > p, dialog label, .combining legend"))
}

pub const no_undo = "This can’t be undone."

// Returns the counts, and then the sentence that follows them if anything would be lost.
pub fn said_of_replacing(tab: BrowserTab) -> List<Text> {
  tab.texts(css(".replacing li, .replacing strong"))
}

pub fn looks_dangerous(tab: BrowserTab) -> Bool {
  tab.texts(css("dialog button.danger")) == ["Replace the book"]
}

// Returns what the dialog said before any of these choices was made.
pub fn combine_file(tab: BrowserTab, file: [u8], choices: [Str] = []) -> ignorable List<Text> {
  choose_file(tab, file)
  lines = said_of_combining(tab)
  for choice in choices { tab.click(choice) }
  press(tab, ["Combine the two"])
  lines
}

pub fn exchange(tablet: BrowserTab, phone: BrowserTab) -> ignorable (List<Text>, List<Text>) {
  on_tablet = combine_file(tablet, download_copy(phone))
  on_phone = combine_file(phone, download_copy(tablet))
  expect records(book_on(tablet)) == records(book_on(phone))
  (on_tablet, on_phone)
}
