// Replacing a book with a copy. The copy may be older than someone's wishes, and opening it mustn't
// undo them. In each function, `here` is the book that's open and `other` is the copy, and
// `brought_back` has the copy's ids for those who were removed here and are to return.
//
// The three public functions come first. Each passes `here` through `as_known_in`, so that the
// rules below them can go by identities alone.
import time { Date }
import ./book { Book, Identity, Person, PersonId, Request, has_request }
import ./care
import ./history { Occasion }
import ./names
import ./no_contact

// Returns the book that's open afterward.
pub fn replace(here: Book, other: Book, brought_back: [PersonId], occasion: Occasion) -> Book {
  claim if keeping_wishes(as_known_in(here, other), other, brought_back) returns plain {
    book.has_same_records(plain, result)
      and identical(
        (result.people, result.remembered, result.removed),
        (plain.people, plain.remembered, plain.removed),
      )
  }

  var opened = keeping_wishes(as_known_in(here, other), other, brought_back)

  // Other devices still know this book's requests as the same ones, and the ones it took back.
  ours = history.completed(here)
  var past = history.completed(other)
  past.same = past.same.union(ours.same)
  past.askings.add_all(ours.askings)
  past.taken_back.add_all(ours.taken_back)
  past.taken_back.remove_all(past.askings)
  opened.set_history(past)
  opened.set_history(history.noted(other, opened, occasion))
  opened
}

// Returns the people in the copy who are left out unless they're brought back.
pub fn could_bring_back(here: Book, other: Book) -> List<Person> {
  removed_in(as_known_in(here, other), other)
}

// The wishes that replacing may fail to keep.
pub data Warnings { requests: List<UnmetRequest>, perhaps_removed: List<Person> }

// A request that may not reach its maker. `perhaps` is who they might be in the copy.
pub data UnmetRequest { key maker: Identity, name: Text, perhaps: Person? }

pub fn warnings(here: Book, other: Book, brought_back: [PersonId]) -> Warnings {
  known = as_known_in(here, other)
  Warnings {
    requests: unmet_requests(known, other, brought_back),
    perhaps_removed: perhaps_removed_in(known, other),
  }
}

// The copy may be from before two people were called one, or from after. This returns `here` with
// the identities that the copy has for them, so that their wishes reach them.
fn as_known_in(here: Book, other: Book) -> Book {
  claim if here.history.same.people.is_empty() and other.history.same.people.is_empty() {
    identical(result, here)
  }

  if here.history.same.people.is_empty() and other.history.same.people.is_empty() { return here }

  same = here.history.same.union(other.history.same)
  known = other.removed.keys() + other.people.map((_, it) => it.identity)
  in_copy = Map.of(known, it => (same.person(it), it))
  people = here.people.values()
    .map(it => Person { ..it, identity: in_copy.get(same.person(it.identity)) else it.identity })
  var remembered = here.remembered.map(it => Request {
    ..it,
    maker: in_copy.get(same.person(it.maker)) else it.maker,
  })

  // The copy may still list them as two, and then a wish is for both.
  aliases: List<Identity> = Set.of(same.people.keys() + same.people.values()).keys()
  askers = Set.of((here.askers() + other.askers()).map(it => same.person(it)))
  for maker in aliases {
    if other.lists(maker) and askers.has(same.person(maker)) {
      remembered.push(Request { maker, name: none })
    }
  }

  listed = Set.of(people.map(it => same.person(it.identity)))
  gone = Set.of(here.removed.map(it => same.person(it))).difference(listed)
  book.assembled(
    here.title,
    people: Map.of(people, it => (it.id, it)),
    sheets: here.sheets,
    calls: here.calls,
    remembered: remembered,
    removed: Set.of(here.removed.keys() + aliases).filter(it => gone.has(same.person(it))),
    history: here.history,
    next_id: here.unused_id(),
  )
}

// Returns the copy with this book's requests and removals kept in it.
fn keeping_wishes(here: Book, other: Book, brought_back: [PersonId]) -> Book {
  // No request is forgotten, whichever book had it, and this book's reach those who made them.
  claim every maker: Identity {
    if has_request(here, maker) or has_request(other, maker) { has_request(result, maker) }
  }

  claim every _, person in result.people {
    if has_request(here, person.identity) { person.wants_no_contact }
  }

  // Nobody who was removed comes back unless they were chosen, and nobody else is left out.
  claim every id: PersonId {
    result.people.has(id) == stays(here, other, brought_back, id)
  }

  // Nor is a removal forgotten, whichever book had it, unless that person is back.
  claim keeps_removals(here, other, result)

  // Those who stay are as the copy has them, and get no request but their own or a namesake's.
  claim every id, now in result.people {
    other.people.get(id) is some(was)
      and now == Person {
        ..was,
        wants_no_contact: was.wants_no_contact or is_owed_request(here, result, was),
      }
  }

  // Nothing else in the copy changes, except by leaving someone out.
  claim keeps_records(other, result)
  claim if every id, _ in other.people { stays(here, other, brought_back, id) } {
    book.has_same_records(other, result)
  }

  kept = without_removed(here, other, brought_back)
  opened = with_requests(here, kept)
  prove every it: Identity { opened.lists(it) == kept.lists(it) }
  prove every it: Person {
    is_owed_request(here, opened, it) == is_owed_request(here, kept, it)
  }

  opened
}

// The harm that all this is to prevent. Since the book still has the request, it holds for the next
// copy too.
pub proof fn no_copy_gets_an_asker_suggested(
  here: Book,
  other: Book,
  brought_back: [PersonId],
  asker: Identity,
  today: Date,
) {
  require has_request(here, asker)
  claim if keeping_wishes(here, other, brought_back) returns opened
      and care.review(opened, today) returns review {
    has_request(opened, asker)
      and (every suggestion in review.suggestions {
        (every it in suggestion.missed { it.person.identity != asker })
          and suggestion.caller?.person.identity != asker
      })
  }

  if keeping_wishes(here, other, brought_back) returns opened
      and care.review(opened, today) returns review {
    prove every it in review.friends { it.person.identity != asker or it.person.wants_no_contact }
  }
}

spec fn stays(here: Book, other: Book, brought_back: [PersonId], id: PersonId) -> Bool {
  other.people.get(id) is some(person)
    and (not here.removed.has(person.identity) or brought_back.has(id))
}

spec fn keeps_removals(here: Book, other: Book, opened: Book) -> Bool {
  (every it in other.removed { opened.removed.has(it) })
    and (every it in here.removed { opened.removed.has(it) or opened.lists(it) })
}

// Everyone who is still listed has the ticks and the calls that they had.
spec fn keeps_records(other: Book, opened: Book) -> Bool {
  opened.title == other.title
    and (every week, was in other.sheets {
      opened.sheets.get(week) is some(now)
        and now.status == was.status
        and (every id in was.present { now.present.has(id) or not opened.people.has(id) })
    })
    and (every number, was in other.calls {
      every id in was.reached {
        if opened.people.has(id) {
          opened.calls.get(number) is some(now)
            and now.reached.has(id)
            and (now.day, now.kind, now.note) == (was.day, was.kind, was.note)
        }
      }
    })
}

spec fn is_owed_request(here: Book, opened: Book, person: Person) -> Bool {
  has_request(here, person.identity)
    or (any _, asker in here.people {
      asker.wants_no_contact and stands_in(here, opened, person, asker.identity, asker.details.name)
    })
    or (any request in here.remembered {
      request.name is some(name) and stands_in(here, opened, person, request.maker, name)
    })
}

// `person` has the name of a maker who isn't there, and this book doesn't list them as someone
// else.
spec fn stands_in(here: Book, opened: Book, person: Person, maker: Identity, name: Str) -> Bool {
  not opened.lists(maker)
    and names.key(name) == names.key(person.details.name)
    and (every _, listed in here.people { listed.identity != person.identity })
    and (if maker is :in_sample(_) { person.identity is :in_sample(_) })
}

fn removed_in(here: Book, other: Book) -> List<Person> {
  other.people.values().filter(it => here.removed.has(it.identity))
}

fn without_removed(here: Book, other: Book, brought_back: [PersonId]) -> Book {
  claim every id: PersonId {
    result.people.get(id)
      == if stays(here, other, brought_back, id) { other.people.get(id) } else { none }
  }

  claim every maker: Identity {
    if has_request(other, maker) { has_request(result, maker) }
  }

  claim keeps_removals(here, other, result) and keeps_records(other, result)
  claim if every id, _ in other.people { stays(here, other, brought_back, id) } {
    book.has_same_records(other, result)
  }

  left_out = removed_in(here, other).map(it => it.id).filter(id => not brought_back.has(id))
  prove every id: PersonId {
    left_out.has(id) == (other.people.has(id) and not stays(here, other, brought_back, id))
  }

  prove left_out.is_empty() or left_out.has(left_out[0])
  var kept = copy other
  for at, id in left_out {
    invariant every it: PersonId {
      kept.people.get(it) == if left_out[..at].has(it) { none } else { other.people.get(it) }
    }

    invariant every maker: Identity {
      if has_request(other, maker) { has_request(kept, maker) }
    }

    invariant every it in other.removed { kept.removed.has(it) }
    invariant keeps_records(other, kept) and (at > 0 or identical(kept, other))

    kept.remove_person(id)
  }

  kept.remember_removed(here.removed.keys().filter(it => not kept.lists(it)))
  kept
}

fn with_requests(here: Book, other: Book) -> Book {
  claim book.has_same_records(other, result) and identical(result.removed, other.removed)
  claim every id: PersonId { result.people.has(id) == other.people.has(id) }
  claim every id, was in other.people {
    result.people.get(id) == Person {
      ..was,
      wants_no_contact: was.wants_no_contact or is_owed_request(here, other, was),
    }
  }

  claim every maker: Identity {
    if has_request(here, maker) or has_request(other, maker) { has_request(result, maker) }
  }

  requests = requests_in(here)
  strays = strays_from(here, other)
  askers = other.people.values().filter(
    person => requests.any(it => it.maker == person.identity)
      or strays.any(it => is_namesake(here, it, person))
  )

  prove every person in askers { is_owed_request(here, other, person) }
  prove every _, person in other.people {
    every it in strays {
      if it.name is some(name) and stands_in(here, other, person, it.maker, name) {
        askers.has(person)
      }
    }
  }

  prove every _, person in other.people {
    if is_owed_request(here, other, person) { askers.has(person) }
  }

  prove every id, person in other.people {
    askers.map(it => it.id).has(id) == is_owed_request(here, other, person)
  }

  var opened = copy other
  opened.add_requests(askers.map(it => it.id))
  opened.remember(strays.map(it => Request { ..it, name: name_to_keep(here, other, it) }))
  prove every stray in strays { has_request(opened, stray.maker) }

  prove every _, person in other.people {
    if has_request(here, person.identity) { has_request(opened, person.identity) }
  }

  opened
}

fn requests_in(here: Book) -> List<Request> {
  claim every maker: Identity {
    result.any(it => it.maker == maker) == has_request(here, maker)
  }

  claim every _, asker in here.people {
    if asker.wants_no_contact {
      result.has(Request { maker: asker.identity, name: asker.details.name })
    }
  }

  claim every request in here.remembered { result.has(request) }
  claim every request in result {
    here.remembered.has(request)
      or (any _, asker in here.people {
        asker.wants_no_contact
          and request.maker == asker.identity
          and request.name == asker.details.name
      })
  }

  askers = here.people.values().filter(it => it.wants_no_contact)
  askers.map(it => Request { maker: it.identity, name: it.details.name }) + here.remembered
}

// Returns the requests whose makers aren't in the copy.
fn strays_from(here: Book, other: Book) -> List<Request> {
  requests_in(here).filter(it => not other.lists(it.maker))
}

// Whether this person in the copy gets a stray request, in place of its maker.
fn is_namesake(here: Book, stray: Request, person: Person) -> Bool {
  stray.has_name_of(person)
    and no_contact.can_inherit(stray.maker, person.identity, here.lists(person.identity))
}

// Only replacing can part a book from someone who wasn't removed, so only here does a request come
// to be remembered with a name. It gets none if it has found its namesake already, or if the copy
// has removed its maker. Nor does one from the sample, which no real book should be warned of.
fn name_to_keep(here: Book, other: Book, stray: Request) -> Text? {
  is_passed_on = other.people.any(
    (_, it) => is_namesake(here, stray, it) and no_contact.ends_search(it.identity)
  )
  if is_passed_on or other.removed.has(stray.maker) or stray.maker is :in_sample(_) {
    none
  } else {
    stray.name
  }
}

fn unmet_requests(here: Book, other: Book, brought_back: [PersonId]) -> List<UnmetRequest> {
  // No listed person's request is lost in silence: it reaches them or a namesake, or is named here.
  claim if keeping_wishes(here, other, brought_back) returns after {
    every _, asker in here.people {
      if asker.wants_no_contact and not result.any(it => it.maker == asker.identity) {
        any _, person in after.people {
          person.wants_no_contact
            and (person.identity == asker.identity
              or stands_in(here, after, person, asker.identity, asker.details.name))
        }
      }
    }
  }

  opened = keeping_wishes(here, other, brought_back)
  strays = strays_from(here, opened)
  found = strays.filter_map(stray => as_unmet(here, opened, stray))

  prove every stray in strays {
    if stray.name is some(name) and not found.any(it => it.maker == stray.maker) {
      any _, person in opened.people { stands_in(here, opened, person, stray.maker, name) }
    }
  }

  prove every _, asker in here.people {
    every _, person in opened.people {
      if asker.wants_no_contact
          and stands_in(here, opened, person, asker.identity, asker.details.name) {
        person.wants_no_contact
      }
    }
  }

  prove every _, asker in here.people {
    if asker.wants_no_contact
        and not opened.lists(asker.identity)
        and not found.any(it => it.maker == asker.identity) {
      any _, person in opened.people {
        person.wants_no_contact
          and stands_in(here, opened, person, asker.identity, asker.details.name)
      }
    }
  }

  found
}

fn as_unmet(here: Book, opened: Book, stray: Request) -> UnmetRequest? {
  claim if result is some(unmet) {
    unmet.maker == stray.maker
  } else {
    stray.name is none or opened.people.any((_, it) => is_namesake(here, stray, it))
  }

  name = try stray.name
  if not opened.people.any((_, it) => is_namesake(here, stray, it)) {
    return UnmetRequest { maker: stray.maker, name, perhaps: opened.person_named(name) }
  }

  // A name that changed before there were identities leaves only the id to go by.
  :inferred(id, _) = stray.maker else return none
  earlier = try opened.people.get(id)
  if earlier.wants_no_contact or not is_in_doubt(here, earlier) { return none }
  UnmetRequest { maker: stray.maker, name, perhaps: earlier }
}

// Returns those who may have been removed before there were identities, which left no record.
fn perhaps_removed_in(here: Book, other: Book) -> List<Person> {
  other.people.values().filter(it => is_in_doubt(here, it) and here.is_vacant(it.id))
}

// An inferred identity that this book doesn't know may be someone whom it knew by another.
fn is_in_doubt(here: Book, person: Person) -> Bool {
  person.identity is :inferred(_, _)
    and not here.lists(person.identity)
    and not here.removed.has(person.identity)
    and not here.remembered.any(it => it.maker == person.identity)
}
