// Opening a copy in place of a book. The copy may be older than someone's wishes, and opening it
// mustn't undo them. In each function, `here` is the book that's open and `other` is the copy.
import ./book { Book, Identity, Person, Request, has_request }

// Returns the book that's open afterward.
pub fn open(here: Book, other: Book) -> Book {
  // No request is forgotten, whichever book had it, and each reaches the person who made it.
  claim every maker: Identity {
    if has_request(here, maker) or has_request(other, maker) { has_request(result, maker) }
  }

  requests = requests_in(here)
  strays = strays_from(here, other)
  askers = other.people.values().filter(
    person => requests.any(it => it.maker == person.identity)
      or strays.any(it => is_namesake(here, it, person))
  )

  var opened = copy other
  opened.add_requests(askers.map(it => it.id))
  opened.remember(strays.map(it => Request { ..it, name: name_to_keep(here, other, it) }))
  opened
}

fn requests_in(here: Book) -> List<Request> {
  askers = here.people.values().filter(it => it.wants_no_contact)
  askers.map(it => Request { maker: it.identity, name: it.details.name }) + here.remembered
}

// Returns the requests whose makers aren't in the copy.
fn strays_from(here: Book, other: Book) -> List<Request> {
  requests_in(here).filter(it => not other.lists(it.maker))
}

// Whether this person in the copy gets a stray request, in place of its maker.
fn is_namesake(here: Book, stray: Request, person: Person) -> Bool {
  stray.has_name_of(person)
    and not here.lists(person.identity)
    and (stray.maker is not :in_sample(_) or person.identity is :in_sample(_))
}

// A real request keeps its name until it finds a real namesake, whose own it then is to take back.
fn name_to_keep(here: Book, other: Book, stray: Request) -> Text? {
  is_passed_on =
    other.people.any((_, it) => is_namesake(here, stray, it) and it.identity is not :in_sample(_))
  if is_passed_on or stray.maker is :in_sample(_) { none } else { stray.name }
}

// A request that may not reach its maker. `perhaps` is who they might be in the copy.
pub data Warning { key maker: Identity, name: Text, perhaps: Person? }

pub fn warnings(here: Book, other: Book) -> List<Warning> {
  opened = open(here, other)
  strays_from(here, other).filter_map(stray => {
    name = try stray.name
    if not other.people.any((_, it) => is_namesake(here, stray, it)) {
      return Warning { maker: stray.maker, name, perhaps: other.person_named(name) }
    }

    // A name that changed before there were identities leaves only the id to go by.
    :inferred(id, _) = stray.maker else return none
    earlier = try opened.people.get(id)
    if earlier.wants_no_contact or not is_in_doubt(here, earlier) { return none }
    Warning { maker: stray.maker, name, perhaps: earlier }
  })
}

// Someone from before there were identities may be a person whom this book knew by another.
fn is_in_doubt(here: Book, person: Person) -> Bool {
  person.identity is :inferred(_, _) and not here.lists(person.identity)
}
