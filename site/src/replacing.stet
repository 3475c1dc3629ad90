// What replacing a book has to keep of its past combining. The rules themselves are in copies.stet.
// In each function, `here` is the book that's open and `other` is the copy.
import ./book { Book, Identity, Person, PersonId, Request }
import ./copies
import ./history { Occasion }

pub fn replace(here: Book, other: Book, brought_back: [PersonId], occasion: Occasion) -> Book {
  claim if copies.open(as_known_in(here, other), other, brought_back) returns plain {
    book.has_same_records(plain, result)
      and identical(
        (result.people, result.remembered, result.removed),
        (plain.people, plain.remembered, plain.removed),
      )
  }

  var opened = copies.open(as_known_in(here, other), other, brought_back)

  // Other devices still know this book's requests as the same ones, and the ones it took back.
  ours = history.completed(here)
  var past = history.completed(other)
  past.same = past.same.union(ours.same)
  past.askings.add_all(ours.askings)
  past.taken_back.add_all(ours.taken_back)
  past.taken_back.remove_all(past.askings)
  opened.set_history(past)
  opened.set_history(history.noted(other, opened, occasion))
  opened
}

// The copy may be from before two people were called one, or from after. This returns `here` with
// the identities that the copy has for them, so that their wishes reach them.
pub fn as_known_in(here: Book, other: Book) -> Book {
  claim if here.history.same.people.is_empty() and other.history.same.people.is_empty() {
    identical(result, here)
  }

  if here.history.same.people.is_empty() and other.history.same.people.is_empty() { return here }

  same = here.history.same.union(other.history.same)
  known = other.removed.keys() + other.people.map((_, it) => it.identity)
  in_copy = Map.of(known, it => (same.person(it), it))
  people = here.people.values()
    .map(it => Person { ..it, identity: in_copy.get(same.person(it.identity)) else it.identity })
  var remembered = here.remembered.map(it => Request {
    ..it,
    maker: in_copy.get(same.person(it.maker)) else it.maker,
  })

  // The copy may still list them as two, and then a wish is for both.
  aliases: List<Identity> = Set.of(same.people.keys() + same.people.values()).keys()
  askers = Set.of((here.askers() + other.askers()).map(it => same.person(it)))
  for maker in aliases {
    if other.lists(maker) and askers.has(same.person(maker)) {
      remembered.push(Request { maker, name: none })
    }
  }

  listed = Set.of(people.map(it => same.person(it.identity)))
  gone = Set.of(here.removed.map(it => same.person(it))).difference(listed)
  book.assembled(
    here.title,
    people: Map.of(people, it => (it.id, it)),
    sheets: here.sheets,
    calls: here.calls,
    remembered: remembered,
    removed: Set.of(here.removed.keys() + aliases).filter(it => gone.has(same.person(it))),
    history: here.history,
    next_id: here.unused_id(),
  )
}
