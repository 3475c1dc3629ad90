// Combining a copy with a book. In each function, `here` is the book that's open and `other` is the
// copy, and `ours` and `theirs` are their ledgers. As in replacing, `brought_back` has the copy's
// ids for those who were removed here and are to return.
import time { Date }
import ./book { Book, Identity, PersonId, has_request }
import ./care
import ./history { Stamp }
import ./ledger { Ledger, Named }
import ./merging { collapsed }
import ./namesakes { Choice, Clash, Pair }
import ./older
import ./removals
import ./requests
import ./sameness { Sameness }

// The answers to what only combining asks.
pub data Answers {
  // Those who are to stay though they were removed from the copy.
  kept: List<Identity> = [],
  // Those who I say have taken back their request.
  taken_back: List<Identity> = [],
  clashes: Map<Pair, Choice> = Map(),
}

// What there is to ask, given the answers so far. `removed_there` are listed here and were removed
// from the copy. The two can't be combined while there's a `shared_name`.
pub data ToAsk {
  removed_there: List<Named>,
  taken_back: List<Named>,
  clashes: List<Clash>,
  shared_name: Text?,
}

// `book` is the combined book, given the answers so far.
pub data Plan { book: Book, to_ask: ToAsk }

pub fn have_someone_in_common(here: Book, other: Book) -> Bool {
  same = here.history.same.union(other.history.same)
  listed = Set.of(here.people.map((_, it) => same.person(it.identity)))
  other.people.any((_, it) => listed.has(same.person(it.identity)))
}

// Returns the combined book, or none if there can't be one with these answers. It's `here` itself
// if the copy has nothing to add, even to its history.
pub fn combine(
  here: Book,
  other: Book,
  brought_back: [PersonId],
  answers: Answers,
  now: Stamp,
) -> Book? {
  claim if result is some(book) and plan(here, other, brought_back, answers, now) returns planned {
    identical(book, here) or identical(book, planned.book)
  }

  planned = plan(here, other, brought_back, answers, now)
  if not have_someone_in_common(here, other) or planned.to_ask.shared_name is not none {
    return none
  }

  if ledger.of(planned.book) == ledger.of(here) { here } else { planned.book }
}

pub fn plan(
  here: Book,
  other: Book,
  brought_back: [PersonId],
  answers: Answers,
  now: Stamp,
) -> Plan {
  // Whoever has a request here still has it, under whichever identity, unless I say otherwise.
  claim every asker: Identity {
    if has_request(here, asker) {
      every _, it in result.book.people {
        it.identity != result.book.history.same.person(asker)
          or it.wants_no_contact
          or answers.taken_back.has(it.identity)
      }
    }
  }

  // So does whoever has one in the copy, unless one of the books says that they took a request
  // back.
  claim every asker: Identity {
    if has_request(other, asker) {
      every _, it in result.book.people {
        it.identity != result.book.history.same.person(asker)
          or it.wants_no_contact
          or has_taken_back(here, other, result.book.history.same, it.identity)
      }
    }
  }

  // 1. Put both books in the terms that they share.
  var (ours, theirs) = ledgers(here, other)

  // 2. Decide who is left out. That comes before the names, since they share one with nobody.
  returning = brought_back.filter_map(id => ours.same.person(try other.people.get(id)?.identity))
  left_out = removals.left_out(ours, theirs, answers.kept + returning)
  removed_there = listed_and_removed(ours, theirs)

  // 3. Let the later changes win. Only then is each name known, and so which of them clash.
  var entries = merging.merge(ours.entries, theirs.entries), same = copy ours.same
  clashes = namesakes.clashes(entries, ours.entries, left_out)
  namesakes.settle(edit entries, edit same, clashes, answers.clashes, now)

  // 4. Make one of whatever has turned out to be one. Older calls are matched only now, since two
  // can be alike just because their people were called one.
  older.join_calls(edit same, ours, theirs)
  if same != ours.same {
    (ours, theirs) = (collapsed(ours, same), collapsed(theirs, same))
    entries = merging.collapsed_entries(entries, same)
  }

  // 5. Merge the requests, now that one person has those of both. Ask about any that were taken
  // back while everyone's name is still there.
  proof no_request_is_lost(here, other, ours, theirs, same, answers.taken_back)
  asked = requests.merge(ours.requests, theirs.requests, answers.taken_back)
  var merged = Ledger { entries, requests: asked, removed: Set(), same }
  taken_back = take_backs(ours, theirs, merged)

  // 6. Leave people out. Only then is it known which askers are absent, and which sheets are empty.
  removals.leave_out(edit merged, left_out)
  requests.pass_to_namesakes(edit merged, ours, theirs)
  requests.remember_absent(edit merged)
  merging.open_empty_sheets(edit merged.entries)

  // A new name may itself be taken, so the clashes are looked for again.
  shared_name = namesakes.clashes(merged.entries, ours.entries, left_out).first()?.first.name
  Plan {
    book: merged.to_book(here),
    to_ask: ToAsk { removed_there, taken_back, clashes, shared_name },
  }
}

spec fn has_taken_back(here: Book, other: Book, same: Sameness, who: Identity) -> Bool {
  (any it in here.history.taken_back { same.person(it.maker) == who })
    or (any it in other.history.taken_back { same.person(it.maker) == who })
}

// `side` has each request of `book`, for whoever `same` says made it, and no take-back but its own.
spec fn speaks_for(side: Ledger, book: Book, same: Sameness) -> Bool {
  ledger.has_requests_of(side.requests, book, same)
    and (every it, whose in side.requests.askings { whose == same.person(it.maker) })
    and (every it in side.requests.taken_back { book.history.taken_back.has(it) })
}

// This carries the plan's claims through step 5. The steps after it lose no asking.
proof fn no_request_is_lost(
  here: Book,
  other: Book,
  ours: Ledger,
  theirs: Ledger,
  same: Sameness,
  confirmed: [Identity],
) {
  require speaks_for(ours, here, same) and speaks_for(theirs, other, same)
  claim if requests.merge(ours.requests, theirs.requests, confirmed) returns merged {
    every asker: Identity {
      who = same.person(asker)
      merged.has_request(who)
        or ((not has_request(here, asker) or confirmed.has(who))
          and (not has_request(other, asker) or has_taken_back(here, other, same, who)))
    }
  }
}

// The harm that the rule for requests is there to prevent.
pub proof fn combining_gets_no_asker_suggested(
  here: Book,
  other: Book,
  brought_back: [PersonId],
  answers: Answers,
  now: Stamp,
  asker: Identity,
  today: Date,
) {
  require has_request(here, asker) or has_request(other, asker)
  claim if plan(here, other, brought_back, answers, now) returns planned
      and care.review(planned.book, today) returns review {
    who = planned.book.history.same.person(asker)
    (if has_request(here, asker) {
      answers.taken_back.has(who)
    } else {
      has_taken_back(here, other, planned.book.history.same, who)
    })
      or (every suggestion in review.suggestions {
        (every it in suggestion.missed { it.person.identity != who })
          and suggestion.caller?.person.identity != who
      })
  }

  if plan(here, other, brought_back, answers, now) returns planned
      and care.review(planned.book, today) returns review {
    prove every suggestion in review.suggestions {
      (every it in suggestion.missed { planned.book.people.values().has(it.person) })
        and (if suggestion.caller is some(it) { planned.book.people.values().has(it.person) })
    }
  }
}

// Returns both books' ledgers, in which whatever either knows to be one is one.
fn ledgers(here: Book, other: Book) -> (Ledger, Ledger) {
  claim speaks_for(result.0, here, result.0.same) and speaks_for(result.1, other, result.0.same)
  claim identical(result.1.same, result.0.same)

  var same = here.history.same.union(other.history.same)
  (ours, theirs) = (collapsed(ledger.of(here), same), collapsed(ledger.of(other), same))
  older.join_homes(edit same, ours, theirs)
  if same == ours.same { (ours, theirs) } else { (collapsed(ours, same), collapsed(theirs, same)) }
}

fn listed_and_removed(ours: Ledger, theirs: Ledger) -> List<Named> {
  ours.entries.people
    .filter((identity, _) => theirs.removed.has(identity))
    .map((identity, profile) => Named { identity, name: profile.name.value })
}

// Someone whose name neither book has can't be asked about, so their request stays.
fn take_backs(ours: Ledger, theirs: Ledger, merged: Ledger) -> List<Named> {
  Set.of(ours.requests.askings.values())
    .filter(maker => requests.is_taken_back(ours.requests, theirs.requests, maker))
    .filter_map(identity => Named { identity, name: try merged.name_of(identity) })
}
