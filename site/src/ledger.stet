// A book in the terms that all its copies share, with no device's ids in it. Two books are combined
// as ledgers, and the result is written back as a book.
import time { Date }
import ./book {
  Book, Call, CallKind, Details, Identity, Person, PersonId, Request, Sheet, Trip, has_request,
}
import ./calendar { Week }
import ./history { Asking, Dated, History, Home, Origin, PersonStamps, SheetStamps }
import ./names
import ./renumbering { Ids }
import ./sameness { Sameness }

// Something that either stands or has been undone.
pub type Record =
  | tick(Week, Identity)
  | trip(Identity, fingerprint: Int)
  | call(Origin)
  | cancellation(Week)
  | finish(Week)

// Returns whose tick or trip this is.
pub fn Record.person(self) -> Identity? {
  match self {
    :tick(_, identity) | :trip(identity, _) => identity
    else => none
  }
}

// Returns the same tick or trip for another person.
pub fn Record.for_person(self, identity: Identity) -> Record {
  match self {
    :tick(week, _) => :tick(week, identity)
    :trip(_, fingerprint) => :trip(identity, fingerprint)
    else => self
  }
}

pub fn Record.given(self, same: Sameness) -> Record {
  if self is :call(origin) { return :call(same.call(origin)) }
  @for_person(same.person(@person() else return self))
}

pub data Named { key identity: Identity, name: Text }

pub data Profile {
  name: Dated<Text>,
  phone: Dated<Text>,
  is_on_committee: Dated<Bool>,
  home: Dated<Home>,
}

pub data SharedCall {
  reached: List<Identity>,
  caller: Identity?,
  day: Date,
  kind: CallKind,
  note: Text,
}

pub fn SharedCall.given(self, same: Sameness) -> SharedCall {
  SharedCall {
    ..self,
    reached: Set.of(@reached.map(it => same.person(it))).keys(),
    caller: @caller.map(it => same.person(it)),
  }
}

pub fn SharedCall.without(self, removed: Set<Identity>) -> SharedCall {
  SharedCall {
    ..self,
    reached: @reached.filter(it => not removed.has(it)),
    caller: if @caller is some(it) and removed.has(it) { none } else { @caller },
  }
}

// `askings` says whose each request is. `remembered` has the names of the askers who aren't listed,
// as a book's does. no_contact.stet has more.
pub data Requests {
  askings: Map<Asking, Identity>,
  taken_back: Set<Asking>,
  remembered: Map<Identity, Text?>,
}

// All that goes by its latest change. `trips` and `calls` have the contents of the records of those
// kinds.
pub data Entries {
  title: Dated<Text>,
  people: Map<Identity, Profile>,
  records: Map<Record, Dated<Bool>>,
  trips: Map<Int, Trip>,
  calls: Map<Origin, SharedCall>,
}

// Each part is merged by a rule of its own.
pub data Ledger { entries: Entries, requests: Requests, removed: Set<Identity>, same: Sameness }

pub fn Entries.has(self, record: Record) -> Bool { @records.get(record)?.value == true }

pub fn Ledger.name_of(self, identity: Identity) -> Text? {
  if @entries.people.get(identity) is some(profile) { return profile.name.value }
  @requests.remembered.get(identity) else none
}

pub fn Entries.person_named(self, name: Str) -> Identity? {
  wanted = names.key(name)
  @people.keys().first_where(it => names.key(@people[it].name.value) == wanted)
}

pub fn Requests.has_request(self, maker: Identity) -> Bool { @askings.any((_, it) => it == maker) }

// Each request in the book is among these, made by someone who `same` says is that person.
pub spec fn has_requests_of(requests: Requests, book: Book, same: Sameness) -> Bool {
  every maker: Identity {
    if has_request(book, maker) {
      any it, _ in requests.askings { same.person(it.maker) == same.person(maker) }
    }
  }
}

pub fn of(book: Book) -> Ledger {
  claim has_requests_of(result.requests, book, book.history.same)
  claim every it in result.requests.taken_back { book.history.taken_back.has(it) }

  past = history.completed(book)
  people = book.people.values()
  trips = people.flat_map(it => it.trips)
  entries = Entries {
    title: Dated { value: book.title, at: past.title },
    people: Map.of(people, it => (it.identity, profile_of(it, past))),
    records: records_of(book, past),
    trips: Map.of(trips, it => (history.trip_fingerprint(it), it)),
    calls: Map.of_pairs(book.calls.map((id, call) => (past.origins[id], shared(call, book)))),
  }

  requests = Requests {
    askings: Map.of(past.askings.keys(), it => (it, it.maker)),
    taken_back: past.taken_back,
    remembered: Map.of(book.remembered, it => (it.maker, it.name)),
  }

  Ledger { entries, requests, removed: book.removed, same: past.same }
}

fn profile_of(person: Person, past: History) -> Profile {
  stamps = past.people.get(person.id) else PersonStamps {}
  Profile {
    name: Dated { value: person.details.name, at: stamps.name },
    phone: Dated { value: person.details.phone, at: stamps.phone },
    is_on_committee: Dated { value: person.details.is_on_committee, at: stamps.committee },
    home: Dated { value: past.homes[person.household], at: stamps.household },
  }
}

fn shared(call: Call, book: Book) -> SharedCall {
  SharedCall {
    reached: call.reached.filter_map(id => book.people.get(id)?.identity),
    caller: if call.caller is some(id) { book.people.get(id)?.identity } else { none },
    day: call.day,
    kind: call.kind,
    note: call.note,
  }
}

fn records_of(book: Book, past: History) -> Map<Record, Dated<Bool>> {
  var records = Map<Record, Dated<Bool>>()
  for week, sheet in book.sheets {
    stamps = past.sheets.get(week) else SheetStamps {}
    is_canceled = sheet.status == :canceled
    records[:cancellation(week)] = Dated { value: is_canceled, at: stamps.cancellation }
    records[:finish(week)] = Dated { value: stamps.is_finished(sheet), at: stamps.finish }
    for id, person in book.people {
      tick = Dated { value: sheet.present.has(id), at: stamps.ticks.get(id) else 0 }
      if tick.value or tick.at != 0 { records[:tick(week, person.identity)] = tick }
    }
  }

  for id, person in book.people {
    stamps = past.people.get(id) else PersonStamps {}
    standing = person.trips.map(trip => history.trip_fingerprint(trip))
    for trip in standing + stamps.trips.keys() {
      records[:trip(person.identity, trip)] = Dated {
        value: standing.has(trip),
        at: stamps.trips.get(trip) else 0,
      }
    }
  }

  for origin, call in past.calls { records[:call(origin)] = call }
  for id, _ in book.calls {
    origin = past.origins[id]
    records[:call(origin)] = Dated { value: true, at: past.calls.get(origin)?.at else 0 }
  }

  records
}

// Returns the ledger as a book for the device that has `here`.
pub fn Ledger.to_book(self, here: Book) -> Book {
  claim identical(result.history.same, @same)
  claim every _, it in result.people { it.wants_no_contact == @requests.has_request(it.identity) }

  ids = renumbering.for_ledger(self, here)
  book.assembled(
    @entries.title.value,
    people: @people_with(ids),
    sheets: @entries.sheets_with(ids),
    calls: Map.of_pairs(ids.calls.map((origin, id) => (id, @entries.calls[origin].with_ids(ids)))),
    remembered: @requests.remembered.map((maker, name) => Request { maker, name }),
    removed: @removed,
    history: @history_with(ids),
    next_id: ids.next,
  )
}

fn Ledger.people_with(self, ids: Ids) -> Map<PersonId, Person> {
  var trips = Map<Identity, List<Trip>>()
  for record, state in @entries.records {
    if state.value and record is :trip(traveler, fingerprint) {
      trips.get_or_insert(traveler, []).push(@entries.trips[fingerprint])
    }
  }

  people = @entries.people.map((identity, profile) => Person {
    id: ids.people[identity],
    identity,
    household: ids.homes[profile.home.value],
    details: Details {
      name: profile.name.value,
      phone: profile.phone.value,
      is_on_committee: profile.is_on_committee.value,
    },
    wants_no_contact: @requests.has_request(identity),
    trips: trips.get(identity) else [],
  })

  Map.of(people, it => (it.id, it))
}

fn Entries.sheets_with(self, ids: Ids) -> Map<Week, Sheet> {
  var sheets = Map<Week, Sheet>()
  for record, state in @records {
    match record {
      :tick(week, identity) if state.value =>
        _ = sheets.get_or_insert(week, Sheet {}).present.add(ids.people[identity])
      :finish(week) => sheets.get_or_insert(week, Sheet {}).status = @status(week)
      else => {}
    }
  }

  sheets
}

fn Entries.status(self, week: Week) -> book.Status {
  if @has(:cancellation(week)) { return :canceled }
  if @has(:finish(week)) { :finished } else { :open }
}

fn SharedCall.with_ids(self, ids: Ids) -> Call {
  Call {
    reached: @reached.map(it => ids.people[it]),
    caller: @caller.map(it => ids.people[it]),
    day: @day,
    kind: @kind,
    note: @note,
  }
}

fn Ledger.history_with(self, ids: Ids) -> History {
  var past = History {
    title: @entries.title.at,
    origins: Map.of_pairs(ids.calls.map((origin, id) => (id, origin))),
    homes: Map.of_pairs(ids.homes.map((home, id) => (id, home))),
    askings: Set.of(@requests.askings.keys()),
    taken_back: @requests.taken_back,
    same: @same,
  }

  for identity, profile in @entries.people {
    past.people[ids.people[identity]] = PersonStamps {
      name: profile.name.at,
      phone: profile.phone.at,
      committee: profile.is_on_committee.at,
      household: profile.home.at,
    }
  }

  for record, state in @entries.records {
    if record is :finish(week) and state.value and @entries.has(:cancellation(week)) {
      past.sheets.get_or_insert(week, SheetStamps {}).hides_finish = true
    }

    if state.at == 0 { continue }
    match record {
      :tick(week, identity) =>
        past.sheets.get_or_insert(week, SheetStamps {}).ticks[ids.people[identity]] = state.at
      :trip(identity, fingerprint) =>
        past.people[ids.people[identity]].trips[fingerprint] = state.at
      :call(origin) => past.calls[origin] = state
      :cancellation(week) => past.sheets.get_or_insert(week, SheetStamps {}).cancellation = state.at
      :finish(week) => past.sheets.get_or_insert(week, SheetStamps {}).finish = state.at
    }
  }

  past.people.retain((_, stamps) => stamps != PersonStamps {})
  past
}
