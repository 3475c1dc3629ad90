// What a book remembers about its own changes, so that it can be combined with another device's.
// It has times, numbers and fingerprints, and never any words.
import clock { random_id }
import fnv
import ./book { Book, Call, CallId, HouseholdId, Identity, Person, PersonId, Sheet, Trip }
import ./calendar { Week }
import ./sameness { Sameness }

// When something last changed, in milliseconds since 1970. It's 0 if no change was ever noted.
pub type Stamp = Int

pub data Dated<T> { value: T, at: Stamp = 0 }

// Dates a change that replaces the one made at `replaced`.
pub fn stamp_after(replaced: Stamp, clock_time: Stamp) -> Stamp {
  // It beats that one however wrong the clock is, and otherwise goes by the clock.
  claim result > replaced
  claim result == clock_time or (clock_time <= replaced and result == replaced + 1)

  max(clock_time, replaced + 1)
}

// One change by hand. Its `number` sets it apart from any other, even one at the same time.
pub data Occasion { time: Stamp, number: Int }

pub fn Occasion.now() -> Occasion {
  Occasion { time: Clock.now().ms(), number: 1 + random_id(1 << 52) }
}

// Ids differ from one device to the next, and these three don't. Each has an `older` kind for what
// was written down before changes were noted, which every device works out for itself.
pub type Origin = noted(Int) | older(fingerprint: Int)

pub type Home = noted(Int) | older(id: HouseholdId, member: Identity, is_founder: Bool)

// One time that someone asked not to be contacted. An older request has the number 0.
// no_contact.stet says what these are for.
pub data Asking { maker: Identity, number: Int }

// `trips` is by fingerprint, and includes those that were deleted.
pub data PersonStamps {
  name: Stamp = 0,
  phone: Stamp = 0,
  committee: Stamp = 0,
  household: Stamp = 0,
  trips: Map<Int, Stamp> = Map(),
}

// `ticks` includes those that were taken off. A cancellation `hides_finish` if the sheet would
// otherwise be finished.
pub data SheetStamps {
  ticks: Map<PersonId, Stamp> = Map(),
  cancellation: Stamp = 0,
  finish: Stamp = 0,
  hides_finish: Bool = false,
}

pub data History {
  title: Stamp = 0,
  people: Map<PersonId, PersonStamps> = Map(),
  sheets: Map<Week, SheetStamps> = Map(),
  // A call's value is false once it has been deleted.
  calls: Map<Origin, Dated<Bool>> = Map(),
  origins: Map<CallId, Origin> = Map(),
  homes: Map<HouseholdId, Home> = Map(),
  askings: Set<Asking> = Set(),
  taken_back: Set<Asking> = Set(),
  same: Sameness = Sameness {},
}

pub fn trip_fingerprint(trip: Trip) -> Int { fingerprint("{trip.from} {trip.to} {trip.note}") }

fn fingerprint(text: Str) -> Int { Int(fnv.hash_64(text) >> 16) }

pub fn SheetStamps.is_finished(self, sheet: Sheet) -> Bool {
  sheet.status == :finished or (sheet.status == :canceled and @hides_finish)
}

// Returns a book's history, with an entry for each older household, call and request.
pub fn completed(book: Book) -> History {
  claim identical(result.same, book.history.same)
  claim every it in result.taken_back { book.history.taken_back.has(it) }
  claim every maker: Identity {
    if book.askers().has(maker) {
      any it in result.askings { result.same.person(it.maker) == result.same.person(maker) }
    }
  }

  var history = copy book.history
  for _, person in book.people {
    if not history.homes.has(person.household) {
      history.homes[person.household] = older_home(book, person)
    }
  }

  var used = Set.of(history.origins.values())
  for id, call in book.calls {
    if history.origins.has(id) { continue }

    // Calls that are alike within one book are still different calls.
    var number = call_fingerprint(book, call)
    while not used.add(:older(number)) { number += 1 }
    history.origins[id] = :older(number)
  }

  for maker in book.askers() {
    if history.askings_of(maker).is_empty() { history.ask(Asking { maker, number: 0 }) }
  }

  history
}

// Two devices may have given the same id to different households, so this names a member too.
fn older_home(book: Book, first_member: Person) -> Home {
  id = first_member.household
  if book.people.get(PersonId(Int(id) - 1)) is some(founder) and founder.household == id {
    :older(id, founder.identity, true)
  } else {
    :older(id, first_member.identity, false)
  }
}

fn call_fingerprint(book: Book, call: Call) -> Int {
  reached = call.reached.map(id => identity_text(book, id)).sorted().join(" ")
  caller = call.caller.map(id => identity_text(book, id)) else ""
  fingerprint("{reached} by {caller} {call.day} {call.kind.name} {call.note}")
}

fn identity_text(book: Book, id: PersonId) -> Text {
  person = book.people.get(id) else return "nobody"
  match person.identity {
    :given(number) => "given:{number}"
    :in_sample(number) => "sample:{number}"
    :inferred(first_id, name_check) => "inferred:{first_id}:{name_check}"
  }
}

fn History.askings_of(self, maker: Identity) -> Set<Asking> {
  @askings.filter(it => @same.person(it.maker) == @same.person(maker))
}

fn History.ask(edit self, asking: Asking) {
  @askings.add(asking)
  @taken_back.swap_remove(asking)
}

// Notes how `now` differs from `was`. It has to have the history of `was`, completed.
pub fn noted(was: Book, now: Book, occasion: Occasion) -> History {
  var history = copy now.history
  if now.title != was.title { history.title = stamp_after(history.title, occasion.time) }

  for id, person in now.people {
    before = was.people.get(id) else Person { ..person, wants_no_contact: false, trips: [] }
    if person != before { history.note_person(before, person, occasion) }
    if not history.homes.has(person.household) {
      history.homes[person.household] = :noted(occasion.number + Int(person.household))
    }
  }

  for week, sheet in now.sheets {
    if was.sheets.get(week) != sheet {
      history.sheets.get_or_insert(week, SheetStamps {}).note(was.sheet(week), sheet, occasion.time)
    }
  }

  history.note_calls(was, now, occasion)

  // A removal deletes no tick or trip in another book, since its person may yet be kept there.
  for id in was.people.keys().filter(it => not now.people.has(it)) {
    history.people.swap_remove(id)
    for _, edit stamps in history.sheets { stamps.ticks.swap_remove(id) }
  }

  history
}

fn History.note_person(edit self, was: Person, now: Person, occasion: Occasion) {
  time = occasion.time
  edit stamps = @people.get_or_insert(now.id, PersonStamps {})
  if now.details.name != was.details.name { stamps.name = stamp_after(stamps.name, time) }
  if now.details.phone != was.details.phone { stamps.phone = stamp_after(stamps.phone, time) }
  if now.details.is_on_committee != was.details.is_on_committee {
    stamps.committee = stamp_after(stamps.committee, time)
  }

  if now.household != was.household { stamps.household = stamp_after(stamps.household, time) }
  for trip in was.trips + now.trips {
    if was.trips.has(trip) != now.trips.has(trip) {
      restamp(edit stamps.trips, trip_fingerprint(trip), time)
    }
  }

  // A request that was carried into a copy is already known.
  if now.wants_no_contact and @askings_of(now.identity).is_empty() {
    @ask(Asking { maker: now.identity, number: occasion.number })
  } else if was.wants_no_contact and not now.wants_no_contact {
    ended = @askings_of(now.identity)
    @askings.remove_all(ended)
    @taken_back.add_all(ended)
  }
}

fn restamp<K: Key + Copy + Owned>(edit stamps: Map<K, Stamp>, key: K, time: Stamp) {
  stamps[key] = stamp_after(stamps.get(key) else 0, time)
}

fn SheetStamps.note(edit self, was: Sheet, now: Sheet, time: Stamp) {
  for id in was.present.difference(now.present) { restamp(edit @ticks, id, time) }
  for id in now.present.difference(was.present) { restamp(edit @ticks, id, time) }
  if (was.status == :canceled) != (now.status == :canceled) {
    @cancellation = stamp_after(@cancellation, time)
  }

  was_finished = @is_finished(was)
  @hides_finish = was_finished and now.status == :canceled
  if @is_finished(now) == was_finished { return }

  // A sheet also opens when its last tick goes, or it was held after all. Nobody marked it as
  // unfinished then, so that beats only the finish that it replaced.
  is_marked = now.status == :finished or (was.status == :finished and was.present == now.present)
  @finish = if is_marked { stamp_after(@finish, time) } else { @finish + 1 }
}

fn History.note_calls(edit self, was: Book, now: Book, occasion: Occasion) {
  for id, _ in now.calls {
    if not was.calls.has(id) {
      _ = @origins.get_or_insert(id, :noted(occasion.number + Int(id)))
      @note_call(id, true, occasion.time)
    }
  }

  // A call that went with the people it was for wasn't deleted.
  for id, call in was.calls {
    if not now.calls.has(id) and call.reached.any(it => now.people.has(it)) {
      @note_call(id, false, occasion.time)
    }
  }
}

fn History.note_call(edit self, id: CallId, stands: Bool, time: Stamp) {
  origin = @origins.get(id) else panic("a complete history has every call")
  @calls[origin] = Dated { value: stands, at: stamp_after(@calls.get(origin)?.at else 0, time) }
}

// Makes a change by hand, and notes what it did.
pub fn change<R: Owned>(
  edit book: Book,
  occasion: Occasion,
  make_change: pure fn(edit Book) -> R,
) -> R {
  book.set_history(completed(book))
  was = copy book
  answer = make_change(edit book)
  book.set_history(noted(was, book, occasion))
  answer
}
