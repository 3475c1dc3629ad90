// The attendance book: who is listed, who came each Sunday, and who has called whom. It holds only
// what someone wrote down. Rhythms and suggestions are worked out from it each time.
import clock { random_id }
import fnv
import json { Json }
import time { Date }
import unicode
import ./calendar { Week }
import ./history { History }
import ./names
import ./no_contact { Removal }

pub type PersonId = distinct Int
pub type HouseholdId = distinct Int
pub type CallId = distinct Int

// Travel that was announced. It includes both of its days.
pub data Trip { from: Date, to: Date, note: Text = "" } where from <= to

// What's typed into the form for a person.
pub data Details { name: Text, phone: Text = "", is_on_committee: Bool = false }

// Who someone is in every copy of their book. An id can't tell that, since two devices give out
// the same ones. Someone who was saved before there were identities has one that's inferred.
pub type Identity = given(Int) | in_sample(Int) | inferred(id: PersonId, name_check: u16)

pub fn new_identity(is_in_sample: Bool = false) -> Identity {
  number = random_id(1 << 53)
  if is_in_sample { :in_sample(number) } else { :given(number) }
}

pub data Person {
  key id: PersonId,
  identity: Identity,
  household: HouseholdId,
  details: Details,
  wants_no_contact: Bool,
  trips: List<Trip> = [],
}

pub Person is Json {
  version = 2

  // Each device has to infer the same identity by itself. That outlasts a removal, so its check is
  // far too short to give the name back. Saved books hold these checks, so this can't follow
  // `names.key`.
  fn upgrade(take old: PersonV1) -> Person {
    name_check = u16.wrap(fnv.hash_32(unicode.name_key(old.details.name)))
    Person {
      id: old.id,
      // Only the sample has negative households.
      identity: if Int(old.household) < 0 {
        :in_sample(Int(old.id))
      } else {
        :inferred(old.id, name_check)
      },
      household: old.household,
      details: old.details,
      wants_no_contact: old.wants_no_contact,
      trips: old.trips,
    }
  }
}

data PersonV1 {
  key id: PersonId,
  household: HouseholdId,
  details: Details,
  wants_no_contact: Bool,
  trips: List<Trip> = [],
}

pub PersonV1 is Json

// A sheet stays open while people are being ticked off, so that one which is left half done counts
// against nobody.
pub type Status = open | finished | canceled

// One Sunday's page. A Sunday that nobody recorded has none.
pub data Sheet { status: Status = :open, present: Set<PersonId> = Set() }

// After a call, the household is left in peace for `rest_days` before it's suggested again.
pub table CallKind | label: Str              | rest_days: Int {
  spoke            | "Spoke with them"       | 42
  visited          | "Visited"               | 42
  wrote            | "Sent a card or a note" | 21
  left_message     | "Left a message"        | 7
}

// A call is kept by the people it was for, so its history follows them if they move. `caller` is
// none if that was someone who isn't in the book.
pub data Call {
  reached: List<PersonId>,
  caller: PersonId?,
  day: Date,
  kind: CallKind,
  note: Text = "",
}

// The request of someone who isn't listed. no_contact.stet says how it goes with the other shapes
// that a request has, and for how long it has a name.
pub data Request { key maker: Identity, name: Text? }

pub type Book {
  pub readonly title: Text,
  pub readonly people: Map<PersonId, Person>,
  pub readonly sheets: Map<Week, Sheet>,
  pub readonly calls: Map<CallId, Call>,
  // The requests of people who aren't in the book now, in case a copy brings them back.
  pub readonly remembered: List<Request> = [],
  // Those who were removed and haven't been brought back.
  pub readonly removed: Set<Identity> = Set(),
  pub readonly history: History = History {},
  next_id: Size,
}
  // An id is never used twice, so a newcomer can't inherit someone else's record.
  claim every id, person in @people { person.id == id and Int(id) < @next_id }
  claim every id, _ in @calls { Int(id) < @next_id }
  claim every method { @next_id >= old @next_id }
  // A request for no contact outlasts every other change, including any that's added later. The
  // two exceptions each claim that they touch one person's only, and the page asks before either.
  claim every method except [set_no_contact, remove_person] { keeps_requests(old self, self) }
  // Even once its maker has been removed, it's remembered until it's taken back.
  claim every method except [set_no_contact] {
    every maker: Identity {
      if has_request(old self, maker) { has_request(self, maker) }
    }
  }
  // No change forgets that someone was removed.
  claim every method {
    every identity in old @removed { @removed.has(identity) }
  }
  // No other kind of change can make an absence, by losing a trip, a tick or a cancellation.
  claim every method except [remove_trip, remove_person] {
    every id, was in old @people {
      @people.get(id) is some(now) and (every trip in was.trips { now.trips.has(trip) })
    }
  }
  claim every method except [tick, set_status, remove_person] { identical(@sheets, old @sheets) }
  claim every method except [record_call, remove_call, remove_person] {
    identical(@calls, old @calls)
  }
  // Nor can one hide a friend, with a request or a trip that they never made, or split their home.
  claim every method except [
    change_person,
    set_no_contact,
    add_requests,
    add_trip,
    remove_trip,
    remove_person,
  ] {
    every id, was in old @people { @people.get(id) == was }
  }

pub Book is Json { is_saved = true }

// Everyone who had asked not to be contacted is still in the book, and so is their request.
pub spec fn keeps_requests(was: Book, now: Book) -> Bool {
  every id, person in was.people {
    if person.wants_no_contact { now.people.get(id)?.wants_no_contact == true }
  }
}

// The book has this person's request, whether or not it lists them.
pub spec fn has_request(book: Book, maker: Identity) -> Bool {
  (any _, person in book.people { person.identity == maker and person.wants_no_contact })
    or (any request in book.remembered { request.maker == maker })
}

// The two books differ only in their people, and in what they remember of others.
pub spec fn has_same_records(was: Book, now: Book) -> Bool {
  identical(
    (now.title, now.sheets, now.calls, now.next_id),
    (was.title, was.sheets, was.calls, was.next_id),
  )
}

pub fn Book.new(title: Str) -> Book {
  Book { title, people: Map(), sheets: Map(), calls: Map(), next_id: 1 }
}

// Puts a book together from its parts, as combining does.
pub fn assembled(
  title: Str,
  take people: Map<PersonId, Person>,
  take sheets: Map<Week, Sheet>,
  take calls: Map<CallId, Call>,
  take remembered: List<Request>,
  take removed: Set<Identity>,
  take history: History,
  next_id: Size,
) -> Book {
  require people.all((id, person) => person.id == id and Int(id) < next_id)
  require calls.all((id, _) => Int(id) < next_id)

  Book { title, people, sheets, calls, remembered, removed, history, next_id }
}

// Neither this id nor any later one has been given out.
pub fn Book.unused_id(self) -> Size { @next_id }

pub fn Book.rename(edit self, title: Str) { @title = title }

pub fn Book.set_history(edit self, take history: History) {
  claim identical(self, Book { ..old self, history })

  @history = history
}

pub fn Person.is_traveling(self, day: Date) -> Bool {
  @trips.any(trip => trip.from <= day <= trip.to)
}

// Returns the last day of the travel that they're on, if they're traveling that day.
pub fn Person.back_after(self, day: Date) -> Date? {
  @trips.filter(trip => trip.from <= day <= trip.to).map(trip => trip.to).max()
}

pub fn Book.people_named(self, name: Str) -> List<Person> {
  wanted = names.key(name)
  @people.values().filter(person => names.key(person.details.name) == wanted)
}

pub fn Book.person_named(self, name: Str) -> Person? { @people_named(name).first() }

pub fn Book.lists(self, identity: Identity) -> Bool {
  // The claims about copies rest on this.
  claim result == (any _, person in @people { person.identity == identity })

  @people.any((_, person) => person.identity == identity)
}

// Returns everyone whose request the book has, whether or not it lists them.
pub fn Book.askers(self) -> List<Identity> {
  claim every maker: Identity { result.has(maker) == has_request(self, maker) }

  listed = @people.values().filter(it => it.wants_no_contact)
  listed.map(it => it.identity) + @remembered.map(it => it.maker)
}

pub fn Request.has_name_of(self, person: Person) -> Bool {
  @name is some(name) and names.key(name) == names.key(person.details.name)
}

pub fn Book.members(self, household: HouseholdId) -> List<Person> {
  @people.values().filter(person => person.household == household)
}

fn Book.new_id(edit self) -> Int {
  @next_id += 1
  @next_id - 1
}

// With no `household`, the person gets one of their own.
pub fn Book.add_person(
  edit self,
  identity: Identity,
  details: Details,
  household: HouseholdId? = none,
) -> PersonId {
  claim every id, person in old @people { @people.get(id) == person }

  id = PersonId(@new_id())
  home = household else HouseholdId(@new_id())
  @people[id] = Person { id, identity, household: home, details, wants_no_contact: false }
  id
}

pub fn Book.change_person(edit self, id: PersonId, details: Details, household: HouseholdId?) {
  // Nothing else changes, so a new name or a move never cancels a request not to be contacted.
  claim every other, was in old @people {
    @people.get(other) is some(now)
      and now
        == if other == id {
          Person { ..was, details, household: household else now.household }
        } else {
          was
        }
  }

  home = household else HouseholdId(@new_id())
  if edit @people.get(id) is some(person) {
    person.details = details
    person.household = home
  }
}

pub fn Book.set_no_contact(edit self, id: PersonId, wants_no_contact: Bool) {
  claim if @people.get(id) is some(person) { person.wants_no_contact == wants_no_contact }
  claim every other, person in old @people {
    @people.get(other) == if other == id { Person { ..person, wants_no_contact } } else { person }
  }

  if edit @people.get(id) is some(person) { person.wants_no_contact = wants_no_contact }
}

// Writes down that each of these people has asked not to be contacted.
pub fn Book.add_requests(edit self, askers: [PersonId]) {
  claim every id, person in old @people {
    @people.get(id)
      == Person { ..person, wants_no_contact: person.wants_no_contact or askers.has(id) }
  }

  for _, edit person in @people {
    if askers.has(person.id) { person.wants_no_contact = true }
  }
}

// Remembers these requests, each in place of any other by the same person.
pub fn Book.remember(edit self, requests: [Request]) {
  claim identical(self, Book { ..old self, remembered: @remembered })
  claim every request in requests { @remembered.has(request) }

  @remembered.retain(earlier => not requests.any(it => it.maker == earlier.maker))
  @remembered.extend(requests)
}

// Remembers that these people were removed, and takes their names off their requests.
pub fn Book.remember_removed(edit self, identities: [Identity]) {
  claim identical(self, Book { ..old self, remembered: @remembered, removed: @removed })
  claim every it: Identity {
    @removed.has(it) == ((old @removed).has(it) or identities.has(it))
  }

  @removed.extend(identities)
  erase_names(edit @remembered, Removal(identities: Set.of(identities)))
}

fn erase_names(edit requests: List<Request>, removal: Removal) {
  for edit request in requests {
    if removal.erases(request.maker, request.name) { request.name = none }
  }
}

// Whether this book has given out this id, and doesn't list anyone by it.
pub fn Book.is_vacant(self, id: PersonId) -> Bool { Int(id) < @next_id and not @people.has(id) }

// Nothing about anyone has changed, except whether this person has this trip.
spec fn changes_one_trip(was: Book, now: Book, id: PersonId, trip: Trip) -> Bool {
  every other, before in was.people {
    now.people.get(other) is some(after)
      and after == Person { ..before, trips: after.trips }
      and (every it in after.trips { before.trips.has(it) or (other == id and it == trip) })
  }
}

pub fn Book.add_trip(edit self, id: PersonId, trip: Trip) {
  claim if @people.get(id) is some(person) { person.trips.has(trip) }
  claim changes_one_trip(old self, self, id, trip)

  if edit @people.get(id) is some(person) and not person.trips.has(trip) { person.trips.push(trip) }
}

pub fn Book.remove_trip(edit self, id: PersonId, trip: Trip) {
  claim every other, was in old @people {
    @people.get(other) is some(now)
      and (every it in was.trips { now.trips.has(it) == (other != id or it != trip) })
  }

  claim changes_one_trip(old self, self, id, trip)

  if edit @people.get(id) is some(person) { person.trips.retain(other => other != trip) }
}

// For someone who no longer agrees to be listed. Their attendance and the calls that were only
// for them go too, and the calls that they made no longer name them. The book remembers the
// removal and any request, but not their name.
pub fn Book.remove_person(edit self, id: PersonId) {
  claim not @people.has(id)
  claim every it: Identity {
    @removed.has(it) == ((old @removed).has(it) or (old @people).get(id)?.identity == it)
  }

  claim every other: PersonId {
    other == id or @people.get(other) == (old @people).get(other)
  }

  claim every _, sheet in @sheets { not sheet.present.has(id) }
  claim every _, call in @calls { call.caller != id and not call.reached.has(id) }

  // It makes nobody else absent.
  claim every week, was in old @sheets {
    @sheets.get(week) is some(now)
      and now.status == was.status
      and (every other in was.present { other == id or now.present.has(other) })
  }

  // A call that was for anyone else is still there for them.
  claim every number, was in old @calls {
    every other in was.reached {
      other == id
        or (@calls.get(number) is some(now)
          and now.reached.has(other)
          and (now.day, now.kind, now.note) == (was.day, was.kind, was.note)
          and (was.caller == id or now.caller == was.caller))
    }
  }

  if @people.get(id) is some(person) {
    @removed.add(person.identity)
    erase_names(edit @remembered, Removal(called: [person.details.name]))
    if person.wants_no_contact {
      @remembered.push(Request { maker: person.identity, name: none })
    }
  }

  @people.retain((other, _) => other != id)
  for _, edit sheet in @sheets { _ = sheet.present.swap_remove(id) }
  for _, edit call in @calls {
    call.reached.retain(other => other != id)
    if call.caller == id { call.caller = none }
  }

  @calls.retain((_, call) => not call.reached.is_empty())
}

pub fn Book.sheet(self, week: Week) -> Sheet { @sheets.get(week) else Sheet {} }

pub fn Book.latest_finished(self, now: Week) -> Week? {
  @sheets.keys().filter(week => week <= now and @sheet(week).status == :finished).max()
}

// Only someone who is listed can be ticked off. Taking the last tick off a sheet opens it again.
pub fn Book.tick(edit self, week: Week, id: PersonId, is_present: Bool) {
  spec was = (old @sheets).get(week) else Sheet {}
  claim every other: Week {
    other == week or identical(@sheets.get(other), (old @sheets).get(other))
  }

  claim if @people.has(id) { @sheet(week).present.has(id) == is_present }
  claim every other: PersonId {
    other == id or @sheet(week).present.has(other) == was.present.has(other)
  }

  // A tick never finishes a sheet, or brings back a meeting that was canceled.
  claim @sheet(week).status == was.status
    or (was.status == :finished
      and @sheet(week).status == :open
      and @sheet(week).present.is_empty())

  if not @people.has(id) { return }
  edit sheet = @sheets.get_or_insert(week, Sheet {})
  if is_present { _ = sheet.present.add(id) } else { _ = sheet.present.swap_remove(id) }
  if sheet.present.is_empty() and sheet.status == :finished { sheet.status = :open }
}

// A sheet with no ticks can't be finished, since that would make the whole meeting absent.
pub fn Book.set_status(edit self, week: Week, status: Status) {
  spec was = (old @sheets).get(week) else Sheet {}
  claim every other: Week {
    other == week or identical(@sheets.get(other), (old @sheets).get(other))
  }

  claim identical(@sheet(week).present, was.present)
  claim @sheet(week).status
    == if status == :finished and was.present.is_empty() { was.status } else { status }

  edit sheet = @sheets.get_or_insert(week, Sheet {})
  if status != :finished or not sheet.present.is_empty() { sheet.status = status }
}

// Anyone who was removed while the call was being written down is left out of it.
pub fn Book.record_call(edit self, take call: Call) -> ignorable CallId? {
  claim (result is not none) == call.reached.any(id => @people.has(id))
  claim if result is some(id) {
    @calls.get(id) is some(kept)
      and (kept.day, kept.kind, kept.note) == (call.day, call.kind, call.note)
      and (if call.caller is some(caller) and @people.has(caller) { kept.caller == caller })
      and kept.reached == call.reached.filter(it => @people.has(it))
  }

  claim every id, earlier in old @calls { @calls.get(id) == earlier }

  call.reached.retain(id => @people.has(id))
  if call.caller is some(id) and not @people.has(id) { call.caller = none }
  if call.reached.is_empty() { return none }
  id = CallId(@new_id())
  @calls[id] = call
  id
}

pub fn Book.remove_call(edit self, id: CallId) {
  claim every other, call in old @calls {
    @calls.get(other) == if other == id { none } else { some(call) }
  }

  @calls.retain((other, _) => other != id)
}

// Says that a call was recorded to undo the deletion of another, so other devices see one call.
pub fn Book.mark_as_same_call(edit self, again: CallId, deleted: CallId) {
  if @history.origins.swap_remove(deleted) is some(origin) { @history.origins[again] = origin }
}

pub fn Book.lives_in(self, id: PersonId, household: HouseholdId) -> Bool {
  @people.get(id)?.household == household
}

// Returns the calls that were for anyone in a household, in the order they were written down.
pub fn Book.calls_to(self, household: HouseholdId) -> List<Call> {
  @calls.values().filter(call => call.reached.any(id => @lives_in(id, household)))
}
