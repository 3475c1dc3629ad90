// Combining a copy with a book. In each function, `here` is the book that's open and `other` is the
// copy.
import ./book { Book }
import ./ledger
import ./merging

pub fn combine(here: Book, other: Book) -> Book {
  var merged = merging.merge(ledger.of(here), ledger.of(other))
  merging.open_empty_sheets(edit merged)
  merged.to_book(here)
}
