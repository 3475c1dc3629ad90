// Leaving out of a combined ledger those who were removed from either book.
import ./book { Identity }
import ./ledger { Ledger, Record }
import ./no_contact { Removal }

// Returns everyone who was removed from either book, unless one still has them and they're `kept`.
pub fn left_out(ours: Ledger, theirs: Ledger, kept: [Identity]) -> Set<Identity> {
  claim every it: Identity {
    result.has(it)
      == ((ours.removed.has(it) or theirs.removed.has(it))
        and not (kept.has(it) and (ours.entries.people.has(it) or theirs.entries.people.has(it))))
  }

  (copy ours.removed).union(theirs.removed).filter(
    it => not (kept.has(it) and (ours.entries.people.has(it) or theirs.entries.people.has(it)))
  )
}

// Does what removing them by hand would. None of it counts as deleted, since another device may yet
// keep them.
pub fn leave_out(edit merged: Ledger, removed: Set<Identity>) {
  // They go, with their ticks and trips and their part in calls, and nothing of anyone else's does.
  claim every it: Identity {
    merged.entries.people.get(it)
      == if removed.has(it) { none } else { (old merged).entries.people.get(it) }
  }

  claim every record: Record {
    merged.entries.records.get(record)
      == if record.person() is some(it) and removed.has(it) {
        none
      } else {
        (old merged).entries.records.get(record)
      }
  }

  claim every origin, was in (old merged).entries.calls {
    every it in was.reached {
      (merged.entries.calls.get(origin) is some(now) and now.reached.has(it)) == not removed.has(it)
    }
  }

  claim identical(
    (merged.requests.askings, merged.same),
    ((old merged).requests.askings, (old merged).same),
  )

  their_names = removed.filter_map(it => merged.entries.people.get(it)?.name.value)
  removal = Removal(identities: removed, called: their_names)
  for maker, edit name in merged.requests.remembered {
    if removal.erases(maker, name) { name = none }
  }

  merged.removed = removed
  merged.entries.people.retain((identity, _) => not removed.has(identity))
  merged.entries.records.retain(
    (record, _) => not (record.person() is some(it) and removed.has(it))
  )

  for _, edit call in merged.entries.calls { call = call.without(removed) }
  merged.entries.calls.retain((_, call) => not call.reached.is_empty())
}
