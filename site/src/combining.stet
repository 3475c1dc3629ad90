// Combining a copy with a book. In each function, `here` is the book that's open and `other` is the
// copy, and `ours` and `theirs` are their ledgers.
import ./book { Book, Identity }
import ./ledger { Ledger }
import ./merging
import ./removals
import ./requests

// `kept` are those who were removed and are to stay. `taken_back` are those who I say have taken
// back their request.
pub data Answers { kept: List<Identity> = [], taken_back: List<Identity> = [] }

pub data Named { key identity: Identity, name: Text }

// The combined book, given the answers so far, and what there is to ask. `removed_there` are listed
// here and were removed from the copy.
pub data Plan { book: Book, removed_there: List<Named>, taken_back: List<Named> }

pub fn plan(here: Book, other: Book, answers: Answers) -> Plan {
  (ours, theirs) = (ledger.of(here), ledger.of(other))
  left_out = removals.left_out(ours, theirs, answers.kept)
  var merged = merging.merge(ours, theirs)
  merged.wishes = requests.merge(ours.wishes, theirs.wishes, answers.taken_back)
  taken_back = take_backs(ours, theirs, merged)
  removals.leave_out(edit merged, left_out)
  requests.pass_to_namesakes(edit merged, ours, theirs)
  requests.remember_absent(edit merged)
  merging.open_empty_sheets(edit merged)
  Plan { book: merged.to_book(here), removed_there: removed_there(ours, theirs), taken_back }
}

fn removed_there(ours: Ledger, theirs: Ledger) -> List<Named> {
  ours.people
    .filter((identity, _) => theirs.wishes.removed.has(identity))
    .map((identity, profile) => Named { identity, name: profile.name.value })
}

// Someone whose name neither book has can't be asked about, so their request stays.
fn take_backs(ours: Ledger, theirs: Ledger, merged: Ledger) -> List<Named> {
  Set.of(ours.wishes.askings.values())
    .filter(maker => requests.is_taken_back(ours.wishes, theirs.wishes, maker))
    .filter_map(identity => Named { identity, name: try merged.name_of(identity) })
}
