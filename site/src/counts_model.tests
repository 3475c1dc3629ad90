// A slow model of what's counted for replacing, for the tests of the counts and of their dialog.
import ./book { Book, Details, Identity, Status }

// Who someone is, and whether both books list them by that very identity.
type Who = (Identity, Bool)

// A slow model of all that a book shows, with no ids. A trip or a call is known by its note.
data Shown {
  friends: Map<Who, (Details, Bool)> = Map(),
  housemates: Map<Who, Set<Who>> = Map(),
  sundays: Map<Int, (Status, Set<Who>)> = Map(),
  trips: Map<(Who, Text), Bool> = Map(),
  calls: Map<Text, (Who?, Set<Who>)> = Map(),
}

fn shown(book: Book, was: Book, now: Book) -> Shown {
  who = Map.of(book.people.values(), it => {
    is_in_both = was.lists(it.identity) and now.lists(it.identity)
    (
      it.id,
      (if is_in_both { it.identity } else { now.history.same.person(it.identity) }, is_in_both),
    )
  })

  var seen = Shown {}
  for id, it in book.people {
    seen.friends[who[id]] = (it.details, it.wants_no_contact)
    seen.housemates[who[id]] = Set.of(book.members(it.household).map(one => who[one.id]))
    for trip in it.trips { seen.trips[(who[id], trip.note)] = true }
  }

  for week, it in book.sheets {
    if it.status == :open and it.present.is_empty() { continue }
    seen.sundays[week] = (it.status, Set.of(it.present.map(id => who[id])))
  }

  for _, it in book.calls {
    seen.calls[it.note] = (it.caller.map(id => who[id]), Set.of(it.reached.map(id => who[id])))
  }

  seen
}

// Returns how many were added, changed and deleted.
fn really<K: Key + Copy, V: Equal + Copy>(was: Map<K, V>, now: Map<K, V>) -> (Int, Int, Int) {
  kept = was.count((key, _) => now.has(key))
  (now.size - kept, kept - was.count((key, it) => now.get(key) == it), was.size - kept)
}

fn counted(lines: [Text], noun: Str) -> (Int, Int, Int) {
  [added, changed, deleted] = ["add", "change", "delete"].map(
    verb => lines
      .filter(it => it.contains(noun) and it.ends_with(verb))
      .sum(it => it.cut(' ').0.to_int() else panic("a count begins with its number"))
  ) else panic("there are three verbs")
  (added, changed, deleted)
}

pub fn expect_true_counts(lines: [Text], warns: Bool, here: Book, replaced: Book) {
  (was, now) = (shown(here, here, replaced), shown(replaced, here, replaced))
  expect counted(lines, "Sunday") == really(was.sundays, now.sundays)
  expect counted(lines, "trip") == really(was.trips, now.trips)
  expect counted(lines, "call") == really(was.calls, now.calls)

  // A move is counted for whoever moved, which what's shown can't tell.
  (added, changed, deleted) = counted(lines, "friend")
  (really_added, really_changed, really_deleted) = really(was.friends, now.friends)
  rehoused = really(was.housemates, now.housemates).1
  expect (added, deleted) == (really_added, really_deleted)
  expect really_changed <= changed <= really_changed + rehoused
  expect rehoused == 0 or added + changed + deleted > 0
  expect warns == lines.any(it => it.ends_with("change") or it.ends_with("delete"))
}
