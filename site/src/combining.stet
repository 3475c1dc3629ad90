// Combining a copy with a book. In each function, `here` is the book that's open and `other` is the
// copy, and `ours` and `theirs` are their ledgers.
import ./book { Book, Identity }
import ./ledger { Ledger }
import ./merging
import ./requests

// `taken_back` are those who I say have taken back their request.
pub data Answers { taken_back: List<Identity> = [] }

pub data Named { key identity: Identity, name: Text }

// The combined book, given the answers so far, and all that there is to ask.
pub data Plan { book: Book, taken_back: List<Named> }

pub fn plan(here: Book, other: Book, answers: Answers) -> Plan {
  (ours, theirs) = (ledger.of(here), ledger.of(other))
  var merged = merging.merge(ours, theirs)
  merged.wishes = requests.merge(ours.wishes, theirs.wishes, answers.taken_back)
  taken_back = take_backs(ours, theirs, merged)
  requests.pass_to_namesakes(edit merged, ours, theirs)
  requests.remember_absent(edit merged)
  merging.open_empty_sheets(edit merged)
  Plan { book: merged.to_book(here), taken_back }
}

// Someone whose name neither book has can't be asked about, so their request stays.
fn take_backs(ours: Ledger, theirs: Ledger, merged: Ledger) -> List<Named> {
  Set.of(ours.wishes.askings.values())
    .filter(maker => requests.is_taken_back(ours.wishes, theirs.wishes, maker))
    .filter_map(identity => Named { identity, name: try merged.name_of(identity) })
}
