// Two books may have different ids for one person, or one id for two. This gives another's people,
// households and calls the ids of `here`, the book that's open. Whatever `here` has too gets its id
// there, and the rest get ids that `here` hasn't used.
//
// It's done in two ways, since they begin with different things.
// - `for_ledger` is for combining, which has already settled what's the same as what. So it only
//   looks each one up. Its ids are saved.
// - `for_counting` is for replacing, which settles nothing, and keeps the copy's own ids. So it has
//   to find the matches itself, one for one. Its ids are only compared, and never saved.
import ./book { Book, Call, CallId, HouseholdId, Identity, Person, PersonId }
import ./history { History, Home, Origin }
import ./ledger { Ledger }

// The ids that one device uses.
pub data Ids {
  people: Map<Identity, PersonId>,
  homes: Map<Home, HouseholdId>,
  calls: Map<Origin, CallId>,
  next: Size,
}

pub fn for_ledger(ledger: Ledger, here: Book) -> Ids {
  past = history.completed(here)
  same = ledger.same

  // Of two who have become one, the one who stands for both comes last, and so keeps their id.
  listed = here.people.values().sorted_by(it => same.person(it.identity) == it.identity)
  people = Map.of(listed, it => (same.person(it.identity), it.id))
  homes = Map.of(listed, it => (same.home(past.homes[it.household]), it.household))
  calls = Map.of(here.calls.keys(), id => (same.call(past.origins[id]), id))

  var ids = Ids { people: Map(), homes: Map(), calls: Map(), next: here.unused_id() }
  for identity, profile in ledger.entries.people {
    ids.people[identity] = people.get(identity) else PersonId(new_id(edit ids.next))
    home = profile.home.value
    if not ids.homes.has(home) {
      ids.homes[home] = homes.get(home) else HouseholdId(new_id(edit ids.next))
    }
  }

  for origin, _ in ledger.entries.calls {
    if ledger.entries.has(:call(origin)) {
      ids.calls[origin] = calls.get(origin) else CallId(new_id(edit ids.next))
    }
  }

  ids
}

// Returns `other` with its new ids, and without what it remembers.
pub fn for_counting(here: Book, other: Book) -> Book {
  (ours, theirs) = (history.completed(here), history.completed(other))
  same = ours.same.union(theirs.same)

  // A copy may still list two who have been called one, and then only one of them is the one here.
  var people = Map<PersonId, PersonId>()
  pair_off(
    edit people,
    here.people.map((id, it) => (id, it.identity)),
    other.people.map((id, it) => (id, it.identity)),
  )
  pair_off(
    edit people,
    here.people.map((id, it) => (id, same.person(it.identity))),
    other.people.map((id, it) => (id, same.person(it.identity))),
  )

  var homes = Map<HouseholdId, HouseholdId>()
  pair_off(edit homes, ours.homes.map((id, it) => (id, it)), theirs.homes.map((id, it) => (id, it)))

  var calls = Map<CallId, CallId>()
  pair_off(
    edit calls,
    here.calls.map((id, _) => (id, same.call(ours.origins[id]))),
    other.calls.map((id, _) => (id, same.call(theirs.origins[id]))),
  )
  pair_off(
    edit calls,
    older_calls(here, ours, Map.of(people.values(), id => (id, id))),
    older_calls(other, theirs, people),
  )

  var next = here.unused_id()
  for id, person in other.people {
    _ = people.get_or_insert(id, PersonId(new_id(edit next)))
    _ = homes.get_or_insert(person.household, HouseholdId(new_id(edit next)))
  }

  for id, _ in other.calls { _ = calls.get_or_insert(id, CallId(new_id(edit next))) }

  listed =
    other.people.map((id, it) => Person { ..it, id: people[id], household: homes[it.household] })
  var sheets = copy other.sheets
  for _, edit sheet in sheets {
    sheet.present = Set.of(sheet.present.filter_map(id => people.get(id)))
  }

  book.assembled(
    other.title,
    people: Map.of(listed, it => (it.id, it)),
    sheets: sheets,
    calls: Map.of_pairs(other.calls.map((id, it) => (calls[id], among(it, people)))),
    remembered: [],
    removed: Set(),
    history: History {},
    next_id: next,
  )
}

fn new_id(edit next: Size) -> Int {
  next += 1
  next - 1
}

// Pairs each of `theirs` with one of `ours` that's known by the same key, using no id twice.
fn pair_off<Id: Key + Copy + Owned, K: Key + Copy + Owned>(
  edit pairs: Map<Id, Id>,
  ours: [(Id, K)],
  theirs: [(Id, K)],
) {
  taken = Set.of(pairs.values())
  var waiting = Map<K, Deque<Id>>()
  for (id, key) in ours {
    if not taken.has(id) { waiting.get_or_insert(key, Deque()).push_back(id) }
  }

  for (id, key) in theirs {
    if not pairs.has(id)
        and edit waiting.get(key) is some(ids)
        and ids.pop_front() is some(ours_id) {
      pairs[id] = ours_id
    }
  }
}

// An older call's origin depends on who was in it, which a removal changes. So it's also known by
// what it says of the people in both books.
fn older_calls(
  book: Book,
  past: History,
  in_both: Map<PersonId, PersonId>,
) -> List<(CallId, Call)> {
  book.calls
    .filter((id, _) => past.origins[id] is :older(_))
    .map((id, call) => (id, among(call, in_both)))
    .filter(((_, call)) => not call.reached.is_empty())
}

// Returns a call with just these people in it, by their new ids.
fn among(call: Call, people: Map<PersonId, PersonId>) -> Call {
  Call {
    ..call,
    reached: call.reached.filter_map(id => people.get(id)),
    caller: if call.caller is some(id) { people.get(id) } else { none },
  }
}
