// Opening a copy in place of a book. The copy may be older than someone's wishes, and opening it
// mustn't undo them. In each function, `here` is the book that's open and `other` is the copy.
import time { Date }
import ./book { Book, Identity, Person, PersonId, Request, has_request }
import ./care
import ./spelling

// Returns the book that's open afterward. `brought_back` has ids from the copy.
pub fn open(here: Book, other: Book, brought_back: [PersonId]) -> Book {
  // No request is forgotten, whichever book had it, and this book's reach those who made them.
  claim every maker: Identity {
    if has_request(here, maker) or has_request(other, maker) { has_request(result, maker) }
  }

  claim every _, person in result.people {
    if has_request(here, person.identity) { person.wants_no_contact }
  }

  // Nobody who was removed comes back unless they were chosen, and nobody else is left out.
  claim every id: PersonId {
    result.people.has(id) == stays(here, other, brought_back, id)
  }

  // Nor is a removal forgotten, whichever book had it, unless that person is back.
  claim keeps_removals(here, other, result)

  // Those who stay are as the copy has them, and get no request but their own or a namesake's.
  claim every id, now in result.people {
    other.people.get(id) is some(was)
      and now == Person {
        ..was,
        wants_no_contact: was.wants_no_contact or is_owed_request(here, result, was),
      }
  }

  // Nothing else in the copy changes, except by leaving someone out.
  claim keeps_records(other, result)
  claim if every id, _ in other.people { stays(here, other, brought_back, id) } {
    book.has_same_records(other, result)
  }

  kept = without_removed(here, other, brought_back)
  opened = with_requests(here, kept)
  prove every it: Identity { opened.lists(it) == kept.lists(it) }
  prove every it: Person {
    is_owed_request(here, opened, it) == is_owed_request(here, kept, it)
  }

  opened
}

// The harm that all this is to prevent. Since the book still has the request, it holds for the next
// copy too.
pub proof fn no_copy_gets_an_asker_suggested(
  here: Book,
  other: Book,
  brought_back: [PersonId],
  asker: Identity,
  today: Date,
) {
  require has_request(here, asker)
  claim if open(here, other, brought_back) returns opened
      and care.review(opened, today) returns review {
    has_request(opened, asker)
      and (every suggestion in review.suggestions {
        (every it in suggestion.missed { it.person.identity != asker })
          and suggestion.caller?.person.identity != asker
      })
  }

  if open(here, other, brought_back) returns opened and care.review(opened, today) returns review {
    prove every it in review.friends { it.person.identity != asker or it.person.wants_no_contact }
  }
}

spec fn stays(here: Book, other: Book, brought_back: [PersonId], id: PersonId) -> Bool {
  other.people.get(id) is some(person)
    and (not here.removed.has(person.identity) or brought_back.has(id))
}

spec fn keeps_removals(here: Book, other: Book, opened: Book) -> Bool {
  (every it in other.removed { opened.removed.has(it) })
    and (every it in here.removed { opened.removed.has(it) or opened.lists(it) })
}

// Everyone who is still listed has the ticks and the calls that they had.
spec fn keeps_records(other: Book, opened: Book) -> Bool {
  opened.title == other.title
    and (every week, was in other.sheets {
      opened.sheets.get(week) is some(now)
        and now.status == was.status
        and (every id in was.present { now.present.has(id) or not opened.people.has(id) })
    })
    and (every number, was in other.calls {
      every id in was.reached {
        if opened.people.has(id) {
          opened.calls.get(number) is some(now)
            and now.reached.has(id)
            and (now.day, now.kind, now.note) == (was.day, was.kind, was.note)
        }
      }
    })
}

spec fn is_owed_request(here: Book, opened: Book, person: Person) -> Bool {
  has_request(here, person.identity)
    or (any _, asker in here.people {
      asker.wants_no_contact and stands_in(here, opened, person, asker.identity, asker.details.name)
    })
    or (any request in here.remembered {
      request.name is some(name) and stands_in(here, opened, person, request.maker, name)
    })
}

// `person` has the name of a maker who isn't there, and this book doesn't list them as someone
// else.
spec fn stands_in(here: Book, opened: Book, person: Person, maker: Identity, name: Str) -> Bool {
  not opened.lists(maker)
    and spelling.key(name) == spelling.key(person.details.name)
    and (every _, listed in here.people { listed.identity != person.identity })
    and (if maker is :in_sample(_) { person.identity is :in_sample(_) })
}

// Returns the people in the copy who are left out unless they're brought back.
pub fn removed_in(here: Book, other: Book) -> List<Person> {
  other.people.values().filter(it => here.removed.has(it.identity))
}

fn without_removed(here: Book, other: Book, brought_back: [PersonId]) -> Book {
  claim every id: PersonId {
    result.people.get(id)
      == if stays(here, other, brought_back, id) { other.people.get(id) } else { none }
  }

  claim every maker: Identity {
    if has_request(other, maker) { has_request(result, maker) }
  }

  claim keeps_removals(here, other, result) and keeps_records(other, result)
  claim if every id, _ in other.people { stays(here, other, brought_back, id) } {
    book.has_same_records(other, result)
  }

  left_out = removed_in(here, other).map(it => it.id).filter(id => not brought_back.has(id))
  prove every id: PersonId {
    left_out.has(id) == (other.people.has(id) and not stays(here, other, brought_back, id))
  }

  prove left_out.is_empty() or left_out.has(left_out[0])
  var kept = copy other
  for at, id in left_out {
    invariant every it: PersonId {
      kept.people.get(it) == if left_out[..at].has(it) { none } else { other.people.get(it) }
    }

    invariant every maker: Identity {
      if has_request(other, maker) { has_request(kept, maker) }
    }

    invariant every it in other.removed { kept.removed.has(it) }
    invariant keeps_records(other, kept) and (at > 0 or identical(kept, other))

    kept.remove_person(id)
  }

  kept.remember_removed(here.removed.keys().filter(it => not kept.lists(it)))
  kept
}

fn with_requests(here: Book, other: Book) -> Book {
  claim book.has_same_records(other, result) and identical(result.removed, other.removed)
  claim every id: PersonId { result.people.has(id) == other.people.has(id) }
  claim every id, was in other.people {
    result.people.get(id) == Person {
      ..was,
      wants_no_contact: was.wants_no_contact or is_owed_request(here, other, was),
    }
  }

  claim every maker: Identity {
    if has_request(here, maker) or has_request(other, maker) { has_request(result, maker) }
  }

  requests = requests_in(here)
  strays = strays_from(here, other)
  askers = other.people.values().filter(
    person => requests.any(it => it.maker == person.identity)
      or strays.any(it => is_namesake(here, it, person))
  )

  prove every person in askers { is_owed_request(here, other, person) }
  prove every _, person in other.people {
    every it in strays {
      if it.name is some(name) and stands_in(here, other, person, it.maker, name) {
        askers.has(person)
      }
    }
  }

  prove every _, person in other.people {
    if is_owed_request(here, other, person) { askers.has(person) }
  }

  prove every id, person in other.people {
    askers.map(it => it.id).has(id) == is_owed_request(here, other, person)
  }

  var opened = copy other
  opened.add_requests(askers.map(it => it.id))
  opened.remember(strays.map(it => Request { ..it, name: name_to_keep(here, other, it) }))
  prove every stray in strays { has_request(opened, stray.maker) }

  prove every _, person in other.people {
    if has_request(here, person.identity) { has_request(opened, person.identity) }
  }

  opened
}

fn requests_in(here: Book) -> List<Request> {
  claim every maker: Identity {
    result.any(it => it.maker == maker) == has_request(here, maker)
  }

  claim every _, asker in here.people {
    if asker.wants_no_contact {
      result.has(Request { maker: asker.identity, name: asker.details.name })
    }
  }

  claim every request in here.remembered { result.has(request) }
  claim every request in result {
    here.remembered.has(request)
      or (any _, asker in here.people {
        asker.wants_no_contact
          and request.maker == asker.identity
          and request.name == asker.details.name
      })
  }

  askers = here.people.values().filter(it => it.wants_no_contact)
  askers.map(it => Request { maker: it.identity, name: it.details.name }) + here.remembered
}

// Returns the requests whose makers aren't in the copy.
fn strays_from(here: Book, other: Book) -> List<Request> {
  requests_in(here).filter(it => not other.lists(it.maker))
}

// Whether this person in the copy gets a stray request, in place of its maker.
fn is_namesake(here: Book, stray: Request, person: Person) -> Bool {
  stray.has_name_of(person)
    and not here.lists(person.identity)
    and (stray.maker is not :in_sample(_) or person.identity is :in_sample(_))
}

// A real request keeps its name until it finds a real namesake, whose own it then is to take back.
fn name_to_keep(here: Book, other: Book, stray: Request) -> Text? {
  is_passed_on =
    other.people.any((_, it) => is_namesake(here, stray, it) and it.identity is not :in_sample(_))
  if is_passed_on or other.removed.has(stray.maker) or stray.maker is :in_sample(_) {
    none
  } else {
    stray.name
  }
}

// A request that may not reach its maker. `perhaps` is who they might be in the copy.
pub data Warning { key maker: Identity, name: Text, perhaps: Person? }

pub fn warnings(here: Book, other: Book, brought_back: [PersonId]) -> List<Warning> {
  // No listed person's request is lost in silence: it reaches them or a namesake, or is named here.
  claim if open(here, other, brought_back) returns after {
    every _, asker in here.people {
      if asker.wants_no_contact and not result.any(it => it.maker == asker.identity) {
        any _, person in after.people {
          person.wants_no_contact
            and (person.identity == asker.identity
              or stands_in(here, after, person, asker.identity, asker.details.name))
        }
      }
    }
  }

  opened = open(here, other, brought_back)
  strays = strays_from(here, opened)
  found = strays.filter_map(stray => warning_about(here, opened, stray))

  prove every stray in strays {
    if stray.name is some(name) and not found.any(it => it.maker == stray.maker) {
      any _, person in opened.people { stands_in(here, opened, person, stray.maker, name) }
    }
  }

  prove every _, asker in here.people {
    every _, person in opened.people {
      if asker.wants_no_contact
          and stands_in(here, opened, person, asker.identity, asker.details.name) {
        person.wants_no_contact
      }
    }
  }

  prove every _, asker in here.people {
    if asker.wants_no_contact
        and not opened.lists(asker.identity)
        and not found.any(it => it.maker == asker.identity) {
      any _, person in opened.people {
        person.wants_no_contact
          and stands_in(here, opened, person, asker.identity, asker.details.name)
      }
    }
  }

  found
}

fn warning_about(here: Book, opened: Book, stray: Request) -> Warning? {
  claim if result is some(warning) {
    warning.maker == stray.maker
  } else {
    stray.name is none or opened.people.any((_, it) => is_namesake(here, stray, it))
  }

  name = try stray.name
  if not opened.people.any((_, it) => is_namesake(here, stray, it)) {
    return Warning { maker: stray.maker, name, perhaps: opened.person_named(name) }
  }

  // A name that changed before there were identities leaves only the id to go by.
  :inferred(id, _) = stray.maker else return none
  earlier = try opened.people.get(id)
  if earlier.wants_no_contact or not is_in_doubt(here, earlier) { return none }
  Warning { maker: stray.maker, name, perhaps: earlier }
}

// Returns those who may have been removed before there were identities, which left no record.
pub fn perhaps_removed_in(here: Book, other: Book) -> List<Person> {
  other.people.values().filter(it => is_in_doubt(here, it) and here.is_vacant(it.id))
}

// An inferred identity that this book doesn't know may be someone whom it knew by another.
fn is_in_doubt(here: Book, person: Person) -> Bool {
  person.identity is :inferred(_, _)
    and not here.lists(person.identity)
    and not here.removed.has(person.identity)
    and not here.remembered.any(it => it.maker == person.identity)
}
