// Which version wins where two ledgers differ. `ours` is this book's, and `theirs` is the copy's.
import ./book { Identity }
import ./calendar { Week }
import ./history { Dated }
import ./ledger { Ledger, Profile, Record, SharedCall }

// This leaves the wishes as ours, since those never go by the clock.
pub fn merge(ours: Ledger, theirs: Ledger) -> Ledger {
  var merged = copy ours
  merged.title = later(ours.title, theirs.title)
  for identity, profile in theirs.people { add_profile(edit merged.people, identity, profile) }
  for record, state in theirs.records { add_record(edit merged.records, record, state) }
  for origin, call in theirs.calls { add_call(edit merged.calls, origin, call) }
  for fingerprint, trip in theirs.trips { _ = merged.trips.get_or_insert(fingerprint, trip) }
  merged
}

fn add_profile(edit people: Map<Identity, Profile>, identity: Identity, theirs: Profile) {
  edit ours = people.get_or_insert(identity, theirs)
  ours.name = later(ours.name, theirs.name)
  ours.phone = later(ours.phone, theirs.phone)
  ours.is_on_committee = later(ours.is_on_committee, theirs.is_on_committee)
  ours.home = later(ours.home, theirs.home)
}

// Where neither is later, ours wins, and counts as the later from then on.
fn later<T: Equal + Copy + Owned>(ours: Dated<T>, theirs: Dated<T>) -> Dated<T> {
  if theirs.at > ours.at { theirs } else { over(ours, theirs) }
}

// Returns `winner`, dated just late enough to beat `loser` on every device.
pub fn over<T: Equal + Copy + Owned>(winner: Dated<T>, loser: Dated<T>) -> Dated<T> {
  least = if winner.value == loser.value { loser.at } else { loser.at + 1 }
  Dated { value: winner.value, at: max(winner.at, least) }
}

// Where neither is later, the record stays.
fn add_record(edit records: Map<Record, Dated<Bool>>, record: Record, theirs: Dated<Bool>) {
  edit ours = records.get_or_insert(record, theirs)
  if theirs.at > ours.at or (theirs.at == ours.at and theirs.value) { ours = theirs }
}

// Two versions of a call differ only where one book has removed someone who was in it.
fn add_call(
  edit calls: Map<history.Origin, SharedCall>,
  origin: history.Origin,
  theirs: SharedCall,
) {
  edit ours = calls.get_or_insert(origin, theirs)
  everyone = if theirs.reached.size > ours.reached.size {
    theirs.reached + ours.reached
  } else {
    ours.reached + theirs.reached
  }

  ours.reached = Set.of(everyone).keys()
  if ours.caller is none { ours.caller = theirs.caller }
}

// A finished sheet with no ticks would make the whole meeting absent.
pub fn open_empty_sheets(edit ledger: Ledger) {
  var attended = Set<Week>()
  for record, state in ledger.records {
    if state.value and record is :tick(week, _) { attended.add(week) }
  }

  for record, edit state in ledger.records {
    if state.value and record is :finish(week) and not attended.has(week) {
      state = Dated { value: false, at: state.at + 1 }
    }
  }
}
