// Each device works out for itself what its older households and calls are known by, from the
// people in them. Where two books had already drifted apart, this finds the ones that are the same.
import ./history { Origin }
import ./ledger { Ledger, SharedCall }
import ./sameness { Sameness }

// Two households are one if they had the same id and a member in common, unless they were begun by
// different people.
pub fn join_homes(edit same: Sameness, ours: Ledger, theirs: Ledger) {
  claim identical(same.people, (old same).people)

  for identity, profile in ours.entries.people {
    here = profile.home
    there = theirs.entries.people.get(identity)?.home else continue
    if here.at == 0
        and there.at == 0
        and here.value is :older(id, _, has_founder)
        and there.value is :older(their_id, _, has_their_founder)
        and id == their_id
        and not (has_founder and has_their_founder) {
      sameness.join(edit same.homes, here.value, there.value)
    }
  }
}

// Two calls are one if they're alike, apart from anyone whom one of the books has removed.
pub fn join_calls(edit same: Sameness, ours: Ledger, theirs: Ledger) {
  claim identical(same.people, (old same).people)

  removed_here = Set.of(ours.removed.map(it => same.person(it)))
  removed_there = Set.of(theirs.removed.map(it => same.person(it)))
  var waiting = unknown_to(ours, theirs, same)
  for (origin, call) in unknown_to(theirs, ours, same) {
    at = waiting.find_where(
      ((_, other)) => could_have_one_caller(call, other)
        and are_alike(call.without(removed_there), other.without(removed_here))
    ) else continue
    sameness.join(edit same.calls, origin, waiting.remove(at).0)
  }
}

// Returns the older calls that only `holder` has.
fn unknown_to(other: Ledger, holder: Ledger, same: Sameness) -> List<(Origin, SharedCall)> {
  holder.entries.calls
    .filter((origin, _) => origin is :older(_) and not other.entries.records.has(:call(origin)))
    .map((origin, call) => (origin, call.given(same)))
}

fn could_have_one_caller(ours: SharedCall, theirs: SharedCall) -> Bool {
  ours.caller is none or theirs.caller is none or ours.caller == theirs.caller
}

fn are_alike(ours: SharedCall, theirs: SharedCall) -> Bool {
  (ours.day, ours.kind, ours.caller) == (theirs.day, theirs.kind, theirs.caller)
    and ours.note == theirs.note
    and not ours.reached.is_empty()
    and Set.of(ours.reached) == Set.of(theirs.reached)
}
