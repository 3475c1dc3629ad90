// Counts what combining or replacing would do to a book.
import ./book { Book, Person, PersonId, Sheet, Trip }
import ./calendar { Week }
import ./renumbering

data Count { added: Int, changed: Int, deleted: Int }

// There's a line for each kind of thing that differs, and none if there's nothing new.
pub data Differences { lines: List<Text>, changes_or_deletes: Bool }

pub fn in_replacing(was: Book, now: Book) -> Differences {
  between(was, renumbering.for_counting(was, now))
}

// People and calls have to have the same ids in both, as they do after combining.
pub fn between(was: Book, now: Book) -> Differences {
  friends = count(was.people, now.people, (before, after) => is_changed(before, was, after, now))
  sundays = count(recorded(was), recorded(now), (before, after) => before != after)
  trips = count(trips_in(was), trips_in(now), (_, _) => false)
  calls = count(was.calls, now.calls, (before, after) => before != after)

  var lines = friends.lines("friend", "friends")
    + sundays.lines("Sunday", "Sundays")
    + trips.lines("trip", "trips")
    + calls.lines("call", "calls")
  if now.title != was.title { lines.push("The meeting’s name to change to {now.title}") }
  Differences {
    lines,
    changes_or_deletes: now.title != was.title
      or [friends, sundays, trips, calls].any(it => it.changed + it.deleted > 0),
  }
}

fn count<K: Key + Copy, V>(was: Map<K, V>, now: Map<K, V>, differ: fn(V, V) -> Bool) -> Count {
  Count {
    added: now.count((key, _) => not was.has(key)),
    changed: now.count((key, after) => was.get(key) is some(before) and differ(before, after)),
    deleted: was.count((key, _) => not now.has(key)),
  }
}

// Someone hasn't changed just because another has moved in, or their household has a new id.
fn is_changed(before: Person, was: Book, after: Person, now: Book) -> Bool {
  before.details != after.details
    or before.wants_no_contact != after.wants_no_contact
    or (before.household != after.household and home_of(before, was) != home_of(after, now))
}

fn home_of(person: Person, book: Book) -> Set<PersonId> {
  Set.of(book.members(person.household).map(it => it.id))
}

// A blank sheet looks just like none.
fn recorded(book: Book) -> Map<Week, Sheet> { book.sheets.filter((_, sheet) => sheet != Sheet {}) }

fn trips_in(book: Book) -> Map<(PersonId, Trip), Bool> {
  Map.of_pairs(book.people.values().flat_map(it => it.trips.map(trip => ((it.id, trip), true))))
}

fn Count.lines(self, one: Str, many: Str) -> List<Text> {
  [(@added, "add"), (@changed, "change"), (@deleted, "delete")]
    .filter(((number, _)) => number > 0)
    .map(((number, verb)) => "{number.with_noun(one, many)} to {verb}")
}
