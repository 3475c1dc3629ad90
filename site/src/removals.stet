// Leaving out of a combined ledger those who were removed from either book.
import ./book { Identity }
import ./ledger { Ledger, Record }
import ./no_contact { Removal }

// Returns everyone who was removed from either book, unless one still has them and they're `kept`.
pub fn left_out(ours: Ledger, theirs: Ledger, kept: [Identity]) -> Set<Identity> {
  claim every it: Identity {
    result.has(it)
      == ((ours.wishes.removed.has(it) or theirs.wishes.removed.has(it))
        and not (kept.has(it) and (ours.people.has(it) or theirs.people.has(it))))
  }

  (copy ours.wishes.removed).union(theirs.wishes.removed)
    .filter(it => not (kept.has(it) and (ours.people.has(it) or theirs.people.has(it))))
}

// Does what removing them by hand would. None of it counts as deleted, since another device may yet
// keep them.
pub fn leave_out(edit merged: Ledger, removed: Set<Identity>) {
  // They go, with their ticks and trips and their part in calls, and nothing of anyone else's does.
  claim every it: Identity {
    merged.people.get(it) == if removed.has(it) { none } else { (old merged).people.get(it) }
  }

  claim every record: Record {
    merged.records.get(record)
      == if record.person() is some(it) and removed.has(it) {
        none
      } else {
        (old merged).records.get(record)
      }
  }

  claim every origin, was in (old merged).calls {
    every it in was.reached {
      (merged.calls.get(origin) is some(now) and now.reached.has(it)) == not removed.has(it)
    }
  }

  claim identical(
    (merged.wishes.askings, merged.same),
    ((old merged).wishes.askings, (old merged).same),
  )

  names = removed.filter_map(it => merged.people.get(it)?.name.value)
  removal = Removal(identities: removed, names: names)
  for maker, edit name in merged.wishes.remembered {
    if removal.erases(maker, name) { name = none }
  }

  merged.wishes.removed = removed
  merged.people.retain((identity, _) => not removed.has(identity))
  merged.records.retain((record, _) => not (record.person() is some(it) and removed.has(it)))

  for _, edit call in merged.calls { call = call.without(removed) }
  merged.calls.retain((_, call) => not call.reached.is_empty())
}
