// Combining a copy with a book. In each function, `here` is the book that's open and `other` is the
// copy, and `ours` and `theirs` are their ledgers. As in replacing, `brought_back` has the copy's
// ids for those who were removed here and are to return.
import time { Date }
import ./book { Book, Identity, PersonId, has_request }
import ./care
import ./history { Stamp }
import ./ledger { Ledger, Named }
import ./merging { collapsed }
import ./namesakes { Choice, Clash, Pair }
import ./older
import ./removals
import ./requests
import ./sameness { Sameness }

// The answers to what only combining asks.
pub data Answers {
  // Those who are to stay though they were removed from the copy.
  kept: List<Identity> = [],
  // Those who I say have taken back their request.
  taken_back: List<Identity> = [],
  clashes: Map<Pair, Choice> = Map(),
}

// The combined book, given the answers so far, and what there is to ask. `removed_there` are listed
// here and were removed from the copy. The book mustn't be used while two have a `shared_name`.
pub data Plan {
  book: Book,
  removed_there: List<Named>,
  taken_back: List<Named>,
  clashes: List<Clash>,
  shared_name: Text?,
}

pub fn have_someone_in_common(here: Book, other: Book) -> Bool {
  same = here.history.same.union(other.history.same)
  listed = Set.of(here.people.map((_, it) => same.person(it.identity)))
  other.people.any((_, it) => listed.has(same.person(it.identity)))
}

// Returns the combined book, or none if there can't be one with these answers. It's `here` itself
// if the copy has nothing to add, even to its history.
pub fn combine(
  here: Book,
  other: Book,
  brought_back: [PersonId],
  answers: Answers,
  now: Stamp,
) -> Book? {
  claim if result is some(book) and plan(here, other, brought_back, answers, now) returns planned {
    identical(book, here) or identical(book, planned.book)
  }

  planned = plan(here, other, brought_back, answers, now)
  if not have_someone_in_common(here, other) or planned.shared_name is not none { return none }
  if ledger.of(planned.book) == ledger.of(here) { here } else { planned.book }
}

pub fn plan(
  here: Book,
  other: Book,
  brought_back: [PersonId],
  answers: Answers,
  now: Stamp,
) -> Plan {
  // Whoever has a request here still has it, under whichever identity, unless I say otherwise.
  claim every asker: Identity {
    if has_request(here, asker) {
      every _, it in result.book.people {
        it.identity != result.book.history.same.person(asker)
          or it.wants_no_contact
          or answers.taken_back.has(it.identity)
      }
    }
  }

  // So does whoever has one in the copy, unless one of the books says that they took a request
  // back.
  claim every asker: Identity {
    if has_request(other, asker) {
      every _, it in result.book.people {
        it.identity != result.book.history.same.person(asker)
          or it.wants_no_contact
          or has_taken_back(here, other, result.book.history.same, it.identity)
      }
    }
  }

  var (ours, theirs) = ledgers(here, other)
  same = copy ours.same
  var merged = merging.merge(ours, theirs)
  returning = brought_back.filter_map(id => same.person(try other.people.get(id)?.identity))
  left_out = removals.left_out(ours, theirs, answers.kept + returning)
  removed_there = listed_and_removed(ours, theirs)

  clashes = namesakes.clashes(merged, ours, left_out)
  for clash in clashes {
    invariant sameness.keeps_together(same, merged.same)

    if answers.clashes.get(clash.pair()) is some(choice) {
      namesakes.settle(edit merged, clash, choice, now)
    }
  }

  // The rest comes after that, since someone may now have another's calls and requests too.
  older.join_calls(edit merged.same, ours, theirs)
  prove ledger.has_requests_of(ours.wishes, here, merged.same)
  prove ledger.has_requests_of(theirs.wishes, other, merged.same)
  if merged.same != same {
    (ours, theirs) = (collapsed(ours, merged.same), collapsed(theirs, merged.same))
    merged = collapsed(merged, merged.same)
  }

  prove every asker: Identity {
    if has_request(here, asker) { ours.wishes.has_request(merged.same.person(asker)) }
  }

  prove every it, whose in ours.wishes.askings { whose == merged.same.person(it.maker) }
  prove every it, whose in theirs.wishes.askings { whose == merged.same.person(it.maker) }
  prove ledger.has_requests_of(theirs.wishes, other, merged.same)
  prove every it in ours.wishes.taken_back { here.history.taken_back.has(it) }
  prove every it in theirs.wishes.taken_back { other.history.taken_back.has(it) }
  merged.wishes = requests.merge(ours.wishes, theirs.wishes, answers.taken_back)
  prove every it, whose in theirs.wishes.askings {
    merged.wishes.askings.get(it) == whose or has_taken_back(here, other, merged.same, whose)
  }

  prove every asker: Identity {
    who = merged.same.person(asker)
    if has_request(other, asker) {
      merged.wishes.has_request(who) or has_taken_back(here, other, merged.same, who)
    }
  }

  taken_back = take_backs(ours, theirs, merged)
  removals.leave_out(edit merged, left_out)
  requests.pass_to_namesakes(edit merged, ours, theirs)
  requests.remember_absent(edit merged)
  merging.open_empty_sheets(edit merged)

  prove every it: Identity {
    if ours.wishes.has_request(it) { merged.wishes.has_request(it) or answers.taken_back.has(it) }
  }

  prove every asker: Identity {
    who = merged.same.person(asker)
    if has_request(other, asker) {
      merged.wishes.has_request(who) or has_taken_back(here, other, merged.same, who)
    }
  }

  shared_name = namesakes.clashes(merged, ours, left_out).first()?.first.name
  Plan { book: merged.to_book(here), removed_there, taken_back, clashes, shared_name }
}

spec fn has_taken_back(here: Book, other: Book, same: Sameness, who: Identity) -> Bool {
  (any it in here.history.taken_back { same.person(it.maker) == who })
    or (any it in other.history.taken_back { same.person(it.maker) == who })
}

// The harm that the rule for requests is there to prevent.
pub proof fn combining_gets_no_asker_suggested(
  here: Book,
  other: Book,
  brought_back: [PersonId],
  answers: Answers,
  now: Stamp,
  asker: Identity,
  today: Date,
) {
  require has_request(here, asker) or has_request(other, asker)
  claim if plan(here, other, brought_back, answers, now) returns planned
      and care.review(planned.book, today) returns review {
    who = planned.book.history.same.person(asker)
    (if has_request(here, asker) {
      answers.taken_back.has(who)
    } else {
      has_taken_back(here, other, planned.book.history.same, who)
    })
      or (every suggestion in review.suggestions {
        (every it in suggestion.missed { it.person.identity != who })
          and suggestion.caller?.person.identity != who
      })
  }
}

// Returns both books' ledgers, in which whatever either knows to be one is one.
fn ledgers(here: Book, other: Book) -> (Ledger, Ledger) {
  claim ledger.has_requests_of(result.0.wishes, here, result.0.same)
    and merging.is_collapsed(result.0)
  claim ledger.has_requests_of(result.1.wishes, other, result.0.same)
    and merging.is_collapsed(result.1)
    and identical(result.1.same, result.0.same)
  claim every it in result.0.wishes.taken_back { here.history.taken_back.has(it) }
  claim every it in result.1.wishes.taken_back { other.history.taken_back.has(it) }

  var same = here.history.same.union(other.history.same)
  (ours, theirs) = (collapsed(ledger.of(here), same), collapsed(ledger.of(other), same))
  older.join_homes(edit same, ours, theirs)
  if same == ours.same { (ours, theirs) } else { (collapsed(ours, same), collapsed(theirs, same)) }
}

fn listed_and_removed(ours: Ledger, theirs: Ledger) -> List<Named> {
  ours.people
    .filter((identity, _) => theirs.wishes.removed.has(identity))
    .map((identity, profile) => Named { identity, name: profile.name.value })
}

// Someone whose name neither book has can't be asked about, so their request stays.
fn take_backs(ours: Ledger, theirs: Ledger, merged: Ledger) -> List<Named> {
  Set.of(ours.wishes.askings.values())
    .filter(maker => requests.is_taken_back(ours.wishes, theirs.wishes, maker))
    .filter_map(identity => Named { identity, name: try merged.name_of(identity) })
}
