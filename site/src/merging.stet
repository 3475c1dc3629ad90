// Which version wins where two ledgers differ. `ours` is this book's, and `theirs` is the copy's.
import ./book { Identity }
import ./calendar { Week }
import ./history { Dated, Origin }
import ./ledger { Ledger, Profile, Record, SharedCall, Wishes }
import ./requests
import ./sameness { Sameness }

// This leaves the wishes as ours, since those never go by the clock.
pub fn merge(ours: Ledger, theirs: Ledger) -> Ledger {
  var merged = copy ours
  merged.title = later(ours.title, theirs.title)
  for identity, profile in theirs.people {
    edit known = merged.people.get_or_insert(identity, profile)
    known.name = later(known.name, profile.name)
    known.phone = later(known.phone, profile.phone)
    known.is_on_committee = later(known.is_on_committee, profile.is_on_committee)
    known.home = later(known.home, profile.home)
  }

  for record, state in theirs.records { add_record(edit merged.records, record, state) }
  for origin, call in theirs.calls { add_call(edit merged.calls, origin, call) }
  for fingerprint, trip in theirs.trips { _ = merged.trips.get_or_insert(fingerprint, trip) }
  merged
}

// Where neither is later, ours wins, and counts as the later from then on.
fn later<T: Equal + Copy + Owned>(ours: Dated<T>, theirs: Dated<T>) -> Dated<T> {
  if theirs.at > ours.at { theirs } else { over(ours, theirs) }
}

// Returns `winner`, dated just late enough to beat `loser` on every device.
pub fn over<T: Equal + Copy + Owned>(winner: Dated<T>, loser: Dated<T>) -> Dated<T> {
  least = if winner.value == loser.value { loser.at } else { loser.at + 1 }
  Dated { value: winner.value, at: max(winner.at, least) }
}

// Where neither is later, the record stays.
fn add_record(edit records: Map<Record, Dated<Bool>>, record: Record, theirs: Dated<Bool>) {
  edit ours = records.get_or_insert(record, theirs)
  if theirs.at > ours.at or (theirs.at == ours.at and theirs.value) { ours = theirs }
}

// Two versions of a call differ only where one book has removed someone who was in it.
fn add_call(edit calls: Map<Origin, SharedCall>, origin: Origin, theirs: SharedCall) {
  edit ours = calls.get_or_insert(origin, theirs)
  everyone = if theirs.reached.size > ours.reached.size {
    theirs.reached + ours.reached
  } else {
    ours.reached + theirs.reached
  }

  ours.reached = Set.of(everyone).keys()
  if theirs.caller is not none { ours.caller = theirs.caller }
}

// Returns a ledger with just one of each person, household and call that `same` says are one. It
// dates nothing afresh, so a device that has called two people one always has the last word on
// them.
pub fn collapsed(whole: Ledger, same: Sameness) -> Ledger {
  var people = Map<Identity, Profile>()
  for identity, profile in whole.people {
    home = Dated { ..profile.home, value: same.home(profile.home.value) }
    edit known = people.get_or_insert(same.person(identity), Profile { ..profile, home })
    if profile.name.at > known.name.at { known.name = profile.name }
    if profile.phone.at > known.phone.at { known.phone = profile.phone }
    if profile.is_on_committee.at > known.is_on_committee.at {
      known.is_on_committee = profile.is_on_committee
    }

    if home.at > known.home.at { known.home = home }
  }

  var records = Map<Record, Dated<Bool>>()
  for record, state in whole.records { add_record(edit records, record.given(same), state) }
  var calls = Map<Origin, SharedCall>()
  for origin, call in whole.calls { add_call(edit calls, same.call(origin), call.given(same)) }
  wishes = collapsed_wishes(whole.wishes, same, people)
  Ledger {
    title: whole.title,
    people,
    records,
    trips: copy whole.trips,
    calls,
    wishes,
    same: copy same,
  }
}

// A book that has removed one of the two, and lists the other, hasn't removed that person.
fn collapsed_wishes(wishes: Wishes, same: Sameness, people: Map<Identity, Profile>) -> Wishes {
  var absent_askers = Map<Identity, Text?>()
  for maker, name in wishes.absent_askers {
    requests.add_name(edit absent_askers, same.person(maker), name)
  }

  Wishes {
    askings: Map.of(wishes.askings.keys(), it => (it, same.person(it.maker))),
    taken_back: copy wishes.taken_back,
    absent_askers,
    removed: Set.of(wishes.removed.map(it => same.person(it))).filter(it => not people.has(it)),
  }
}

// A finished sheet with no ticks would make the whole meeting absent.
pub fn open_empty_sheets(edit ledger: Ledger) {
  var attended = Set<Week>()
  for record, state in ledger.records {
    if state.value and record is :tick(week, _) { attended.add(week) }
  }

  for record, edit state in ledger.records {
    if state.value and record is :finish(week) and not attended.has(week) {
      state = Dated { value: false, at: state.at + 1 }
    }
  }
}
