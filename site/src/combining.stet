// Combining a copy with a book. In each function, `here` is the book that's open and `other` is the
// copy, and `ours` and `theirs` are their ledgers.
import ./book { Book, Identity }
import ./history { Stamp }
import ./ledger { Ledger, Named }
import ./merging { collapsed }
import ./namesakes { Choice, Clash, Pair }
import ./older
import ./removals
import ./requests

// `kept` are those who were removed and are to stay. `taken_back` are those who I say have taken
// back their request.
pub data Answers {
  kept: List<Identity> = [],
  taken_back: List<Identity> = [],
  clashes: Map<Pair, Choice> = Map(),
}

// The combined book, given the answers so far, and what there is to ask. `removed_there` are listed
// here and were removed from the copy. The book mustn't be used while two have a `shared_name`.
pub data Plan {
  book: Book,
  removed_there: List<Named>,
  taken_back: List<Named>,
  clashes: List<Clash>,
  shared_name: Text?,
}

pub fn plan(here: Book, other: Book, answers: Answers, now: Stamp) -> Plan {
  var ours = ledger.of(here), theirs = ledger.of(other)
  var same = ours.same.union(theirs.same)
  older.join_homes(edit same, ours, theirs)
  (ours, theirs) = (collapsed(ours, same), collapsed(theirs, same))
  var merged = merging.merge(ours, theirs)
  left_out = removals.left_out(ours, theirs, answers.kept)
  removed_there = listed_and_removed(ours, theirs)

  clashes = namesakes.clashes(merged, ours, left_out)
  for clash in clashes {
    if answers.clashes.get(clash.pair()) is some(choice) {
      namesakes.settle(edit merged, clash, choice, now)
    }
  }

  // The rest comes after that, since someone may now have another's calls and requests too.
  older.join_calls(edit merged.same, ours, theirs)
  if merged.same != same {
    (ours, theirs) = (collapsed(ours, merged.same), collapsed(theirs, merged.same))
    merged = collapsed(merged, merged.same)
  }

  merged.wishes = requests.merge(ours.wishes, theirs.wishes, answers.taken_back)
  taken_back = take_backs(ours, theirs, merged)
  removals.leave_out(edit merged, left_out)
  requests.pass_to_namesakes(edit merged, ours, theirs)
  requests.remember_absent(edit merged)
  merging.open_empty_sheets(edit merged)

  shared_name = namesakes.clashes(merged, ours, left_out).first()?.first.name
  Plan { book: merged.to_book(here), removed_there, taken_back, clashes, shared_name }
}

fn listed_and_removed(ours: Ledger, theirs: Ledger) -> List<Named> {
  ours.people
    .filter((identity, _) => theirs.wishes.removed.has(identity))
    .map((identity, profile) => Named { identity, name: profile.name.value })
}

// Someone whose name neither book has can't be asked about, so their request stays.
fn take_backs(ours: Ledger, theirs: Ledger, merged: Ledger) -> List<Named> {
  Set.of(ours.wishes.askings.values())
    .filter(maker => requests.is_taken_back(ours.wishes, theirs.wishes, maker))
    .filter_map(identity => Named { identity, name: try merged.name_of(identity) })
}
