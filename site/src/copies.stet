// Opening a copy in place of a book. The copy may be older than someone's wishes, and opening it
// mustn't undo them. In each function, `here` is the book that's open and `other` is the copy.
import ./book { Book, Identity, Person, PersonId, Request, has_request }

// Returns the book that's open afterward. `brought_back` has ids from the copy.
pub fn open(here: Book, other: Book, brought_back: [PersonId]) -> Book {
  with_requests(here, without_removed(here, other, brought_back))
}

// Returns the people in the copy who are left out unless they're brought back.
pub fn removed_in(here: Book, other: Book) -> List<Person> {
  other.people.values().filter(it => here.removed.has(it.identity))
}

fn without_removed(here: Book, other: Book, brought_back: [PersonId]) -> Book {
  var kept = copy other
  for person in removed_in(here, other) {
    if not brought_back.has(person.id) { kept.remove_person(person.id) }
  }

  kept.remember_removed(here.removed.keys().filter(it => not kept.lists(it)))
  kept
}

fn with_requests(here: Book, other: Book) -> Book {
  // No request is forgotten, whichever book had it, and each reaches the person who made it.
  claim every maker: Identity {
    if has_request(here, maker) or has_request(other, maker) { has_request(result, maker) }
  }

  requests = requests_in(here)
  strays = strays_from(here, other)
  askers = other.people.values().filter(
    person => requests.any(it => it.maker == person.identity)
      or strays.any(it => is_namesake(here, it, person))
  )

  var opened = copy other
  opened.add_requests(askers.map(it => it.id))
  opened.remember(strays.map(it => Request { ..it, name: name_to_keep(here, other, it) }))
  opened
}

fn requests_in(here: Book) -> List<Request> {
  askers = here.people.values().filter(it => it.wants_no_contact)
  askers.map(it => Request { maker: it.identity, name: it.details.name }) + here.remembered
}

// Returns the requests whose makers aren't in the copy.
fn strays_from(here: Book, other: Book) -> List<Request> {
  requests_in(here).filter(it => not other.lists(it.maker))
}

// Whether this person in the copy gets a stray request, in place of its maker.
fn is_namesake(here: Book, stray: Request, person: Person) -> Bool {
  stray.has_name_of(person)
    and not here.lists(person.identity)
    and (stray.maker is not :in_sample(_) or person.identity is :in_sample(_))
}

// A real request keeps its name until it finds a real namesake, whose own it then is to take back.
fn name_to_keep(here: Book, other: Book, stray: Request) -> Text? {
  is_passed_on =
    other.people.any((_, it) => is_namesake(here, stray, it) and it.identity is not :in_sample(_))
  if is_passed_on or other.removed.has(stray.maker) or stray.maker is :in_sample(_) {
    none
  } else {
    stray.name
  }
}

// A request that may not reach its maker. `perhaps` is who they might be in the copy.
pub data Warning { key maker: Identity, name: Text, perhaps: Person? }

pub fn warnings(here: Book, other: Book, brought_back: [PersonId]) -> List<Warning> {
  opened = open(here, other, brought_back)
  strays_from(here, opened).filter_map(stray => {
    name = try stray.name
    if not opened.people.any((_, it) => is_namesake(here, stray, it)) {
      return Warning { maker: stray.maker, name, perhaps: opened.person_named(name) }
    }

    // A name that changed before there were identities leaves only the id to go by.
    :inferred(id, _) = stray.maker else return none
    earlier = try opened.people.get(id)
    if earlier.wants_no_contact or not is_in_doubt(here, earlier) { return none }
    Warning { maker: stray.maker, name, perhaps: earlier }
  })
}

// Returns those who may have been removed before there were identities, which left no record.
pub fn perhaps_removed_in(here: Book, other: Book) -> List<Person> {
  other.people.values().filter(it => is_in_doubt(here, it) and here.is_vacant(it.id))
}

// An inferred identity that this book doesn't know may be someone whom it knew by another.
fn is_in_doubt(here: Book, person: Person) -> Bool {
  person.identity is :inferred(_, _)
    and not here.lists(person.identity)
    and not here.removed.has(person.identity)
    and not here.remembered.any(it => it.maker == person.identity)
}
