// Which version wins where two ledgers' entries differ. `ours` is this book's, and `theirs` is the
// copy's.
import ./book { Identity }
import ./calendar { Week }
import ./history { Asking, Dated, Origin }
import ./ledger { Entries, Ledger, Profile, Record, Requests, SharedCall }
import ./requests
import ./sameness { Sameness }

pub fn merge(ours: Entries, theirs: Entries) -> Entries {
  claim is_merge_of(result, ours, theirs)

  // Nothing that stands in either is lost, unless the other has undone it since.
  claim every record: Record {
    if (ours.has(record) or theirs.has(record)) and not result.has(record) {
      is_undone_later(record, ours, theirs) or is_undone_later(record, theirs, ours)
    }
  }

  // A call is still for everyone whom either has it for.
  claim keeps_calls(ours.calls, result.calls) and keeps_calls(theirs.calls, result.calls)
  claim every fingerprint: Int {
    result.trips.has(fingerprint) == (ours.trips.has(fingerprint) or theirs.trips.has(fingerprint))
  }

  var merged = copy ours
  merged.title = later(ours.title, theirs.title)
  for identity, profile in theirs.people {
    invariant every it: Identity {
      is_winning_profile(
        merged.people.get(it),
        ours.people.get(it),
        if _rest.has(it) { none } else { theirs.people.get(it) },
      )
    }

    edit known = merged.people.get_or_insert(identity, profile)
    known.name = later(known.name, profile.name)
    known.phone = later(known.phone, profile.phone)
    known.is_on_committee = later(known.is_on_committee, profile.is_on_committee)
    known.home = later(known.home, profile.home)
  }

  for record, state in theirs.records {
    invariant every it: Record {
      merged.records.get(it) == winning_record(
        ours.records.get(it),
        if _rest.has(it) { none } else { theirs.records.get(it) },
      )
    }

    add_record(edit merged.records, record, state)
  }

  for origin, call in theirs.calls {
    invariant keeps_calls(ours.calls, merged.calls)
    invariant every it, was in theirs.calls {
      _rest.has(it) or keeps_call(was, merged.calls.get(it))
    }

    add_call(edit merged.calls, origin, call)
  }

  for fingerprint, trip in theirs.trips { _ = merged.trips.get_or_insert(fingerprint, trip) }
  merged
}

spec fn is_undone_later(record: Record, holder: Entries, other: Entries) -> Bool {
  other.records.get(record) is some(undone)
    and not undone.value
    and holder.records.get(record) is some(held)
    and held.at < undone.at
}

spec fn keeps_calls(was: Map<Origin, SharedCall>, now: Map<Origin, SharedCall>) -> Bool {
  every origin, call in was { keeps_call(call, now.get(origin)) }
}

spec fn keeps_call(was: SharedCall, now: SharedCall?) -> Bool {
  now is some(kept) and (every it in was.reached { kept.reached.has(it) })
}

// It has what either has, and the later version of what both have.
spec fn is_merge_of(merged: Entries, ours: Entries, theirs: Entries) -> Bool {
  is_winner(merged.title, ours.title, theirs.title)
    and (every it: Identity {
      is_winning_profile(merged.people.get(it), ours.people.get(it), theirs.people.get(it))
    })
    and (every it: Record {
      merged.records.get(it) == winning_record(ours.records.get(it), theirs.records.get(it))
    })
}

spec fn winning_record(ours: Dated<Bool>?, theirs: Dated<Bool>?) -> Dated<Bool>? {
  (some(here), some(there)) = (ours, theirs) else return if ours is none { theirs } else { ours }
  if here.at == there.at {
    return Dated { value: here.value or there.value, at: here.at }
  }

  if here.at > there.at { here } else { there }
}

spec fn is_winning_profile(merged: Profile?, ours: Profile?, theirs: Profile?) -> Bool {
  (some(here), some(there)) = (ours, theirs) else {
    return merged == if ours is none { theirs } else { ours }
  }

  merged is some(it)
    and is_winner(it.name, here.name, there.name)
    and is_winner(it.phone, here.phone, there.phone)
    and is_winner(it.is_on_committee, here.is_on_committee, there.is_on_committee)
    and is_winner(it.home, here.home, there.home)
}

spec fn is_winner<T: Equal + Copy + Owned>(
  merged: Dated<T>,
  ours: Dated<T>,
  theirs: Dated<T>,
) -> Bool {
  if ours.at == theirs.at and ours.value != theirs.value {
    return merged.value == ours.value and merged.at == ours.at + 1
  }

  merged == if ours.at >= theirs.at { ours } else { theirs }
}

// If I combine a copy and its device then combines mine, both have the same, and combining either
// copy again changes nothing.
pub proof fn an_exchange_settles(ours: Entries, theirs: Entries) {
  claim if merge(ours, theirs) returns mine and merge(theirs, mine) returns yours {
    agree(mine, yours)
      and (if merge(mine, theirs) returns again { agree(again, mine) })
      and (if merge(mine, yours) returns again { agree(again, mine) })
      and (if merge(yours, mine) returns again { agree(again, yours) })
      and (if merge(yours, theirs) returns again { agree(again, yours) })
  }
}

spec fn agree(one: Entries, other: Entries) -> Bool {
  one.title == other.title
    and (every it: Identity { one.people.get(it) == other.people.get(it) })
    and (every it: Record { one.records.get(it) == other.records.get(it) })
}

// Where neither is later, ours wins, and counts as the later from then on.
fn later<T: Equal + Copy + Owned>(ours: Dated<T>, theirs: Dated<T>) -> Dated<T> {
  if theirs.at > ours.at { theirs } else { over(ours, theirs) }
}

// Returns `winner`, dated just late enough to beat `loser` on every device.
pub fn over<T: Equal + Copy + Owned>(winner: Dated<T>, loser: Dated<T>) -> Dated<T> {
  least = if winner.value == loser.value { loser.at } else { loser.at + 1 }
  Dated { value: winner.value, at: max(winner.at, least) }
}

// Where neither is later, the record stays.
fn add_record(edit records: Map<Record, Dated<Bool>>, record: Record, theirs: Dated<Bool>) {
  edit ours = records.get_or_insert(record, theirs)
  if theirs.at > ours.at or (theirs.at == ours.at and theirs.value) { ours = theirs }
}

// Two versions of a call differ only where one book has removed someone who was in it.
fn add_call(edit calls: Map<Origin, SharedCall>, origin: Origin, theirs: SharedCall) {
  claim keeps_calls(old calls, calls) and keeps_call(theirs, calls.get(origin))

  edit ours = calls.get_or_insert(origin, theirs)
  everyone = if theirs.reached.size > ours.reached.size {
    theirs.reached + ours.reached
  } else {
    ours.reached + theirs.reached
  }

  ours.reached = Set.of(everyone).keys()
  if theirs.caller is not none { ours.caller = theirs.caller }
}

// Returns a ledger with just one of each person, household and call that `same` says are one. It
// dates nothing afresh, so a device that has called two people one always has the last word on
// them.
pub fn collapsed(whole: Ledger, same: Sameness) -> Ledger {
  claim identical(result.same, same) and is_collapsed(result)
  claim identical(result.requests.taken_back, whole.requests.taken_back)
  claim every it: Asking {
    result.requests.askings.has(it) == whole.requests.askings.has(it)
  }

  entries = collapsed_entries(whole.entries, same)

  // A book that has removed one of the two, and lists the other, hasn't removed that person.
  removed =
    Set.of(whole.removed.map(it => same.person(it))).filter(it => not entries.people.has(it))
  Ledger { entries, requests: collapsed_requests(whole.requests, same), removed, same: copy same }
}

pub fn collapsed_entries(whole: Entries, same: Sameness) -> Entries {
  var people = Map<Identity, Profile>()
  for identity, profile in whole.people {
    home = Dated { ..profile.home, value: same.home(profile.home.value) }
    edit known = people.get_or_insert(same.person(identity), Profile { ..profile, home })
    if profile.name.at > known.name.at { known.name = profile.name }
    if profile.phone.at > known.phone.at { known.phone = profile.phone }
    if profile.is_on_committee.at > known.is_on_committee.at {
      known.is_on_committee = profile.is_on_committee
    }

    if home.at > known.home.at { known.home = home }
  }

  var records = Map<Record, Dated<Bool>>()
  for record, state in whole.records { add_record(edit records, record.given(same), state) }
  var calls = Map<Origin, SharedCall>()
  for origin, call in whole.calls { add_call(edit calls, same.call(origin), call.given(same)) }
  Entries { title: whole.title, people, records, trips: copy whole.trips, calls }
}

pub spec fn is_collapsed(ledger: Ledger) -> Bool {
  every asking, whose in ledger.requests.askings { whose == ledger.same.person(asking.maker) }
}

fn collapsed_requests(whole: Requests, same: Sameness) -> Requests {
  var remembered = Map<Identity, Text?>()
  for maker, name in whole.remembered {
    requests.add_name(edit remembered, same.person(maker), name)
  }

  Requests {
    askings: Map.of(whole.askings.keys(), it => (it, same.person(it.maker))),
    taken_back: copy whole.taken_back,
    remembered,
  }
}

// A finished sheet with no ticks would make the whole meeting absent.
pub fn open_empty_sheets(edit entries: Entries) {
  claim identical(entries, Entries { ..old entries, records: entries.records })
  claim every record: Record {
    record is :finish(_) or entries.records.get(record) == (old entries).records.get(record)
  }

  claim every week: Week {
    entries.has(:finish(week))
      == ((old entries).has(:finish(week)) and any it: Identity { entries.has(:tick(week, it)) })
  }

  var attended = Set<Week>()
  for record, state in entries.records {
    invariant every week in attended {
      any it: Identity { entries.has(:tick(week, it)) }
    }

    invariant every it, was in entries.records {
      if was.value and it is :tick(week, _) { _rest.has(it) or attended.has(week) }
    }

    if state.value and record is :tick(week, _) { attended.add(week) }
  }

  prove every week: Week {
    attended.has(week) == (any it: Identity { entries.has(:tick(week, it)) })
  }

  for record, edit state in entries.records {
    if state.value and record is :finish(week) and not attended.has(week) {
      state = Dated { value: false, at: state.at + 1 }
    }
  }
}
