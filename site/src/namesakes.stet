// Two people who would have one name in a combined book.
import ./book { Identity }
import ./history { Dated, Stamp }
import ./ledger { Entries, Named, Profile }
import ./merging { over }
import ./names
import ./sameness { Sameness }

// `first` has the name in this book. `second` may be in it too, under `second_name_here`.
pub data Clash { first: Named, second: Named, second_name_here: Text? }

pub type Pair = (Identity, Identity)
pub type Choice = one_person | rename_first(Text) | rename_second(Text)

pub fn Clash.pair(self) -> Pair { (@first.identity, @second.identity) }

pub fn clashes(merged: Entries, ours: Entries, left_out: Set<Identity>) -> List<Clash> {
  var by_name = Map<Text, List<Named>>()
  for identity, profile in merged.people {
    if left_out.has(identity) { continue }
    name = profile.name.value
    by_name.get_or_insert(names.key(name), []).push(Named { identity, name })
  }

  var found = List<Clash>()
  for name, people in by_name {
    if people.size == 1 { continue }
    ordered = people.sorted_by(it => names.key(name_in(ours, it) else "") != name)
    for second in ordered[1..] {
      found.push(Clash { first: ordered[0], second, second_name_here: name_in(ours, second) })
    }
  }

  found
}

fn name_in(ours: Entries, person: Named) -> Text? { ours.people.get(person.identity)?.name.value }

// People who are called one are only made to agree here. Collapsing by `same` then leaves just one.
pub fn settle(
  edit merged: Entries,
  edit same: Sameness,
  found: [Clash],
  choices: Map<Pair, Choice>,
  now: Stamp,
) {
  claim sameness.keeps_together(old same, same)

  for clash in found {
    invariant sameness.keeps_together(old same, same)

    (first, second) = clash.pair()
    choice = choices.get((first, second)) else continue
    match choice {
      :one_person => make_one(edit merged, edit same, first, second)
      :rename_first(name) => rename(edit merged.people[first], name, now)
      :rename_second(name) => rename(edit merged.people[second], name, now)
    }
  }
}

fn rename(edit profile: Profile, name: Str, now: Stamp) {
  profile.name = Dated { value: name, at: history.stamp_after(profile.name.at, now) }
}

fn make_one(edit merged: Entries, edit same: Sameness, first: Identity, second: Identity) {
  (ours, theirs) = (merged.people[first], merged.people[second])
  same.join_people(first, second)
  sameness.join(edit same.homes, ours.home.value, theirs.home.value)
  one = Profile {
    name: over(ours.name, theirs.name),
    phone: if ours.phone.value.is_empty() {
      over(theirs.phone, ours.phone)
    } else {
      over(ours.phone, theirs.phone)
    },
    is_on_committee: over(ours.is_on_committee, theirs.is_on_committee),
    home: Dated { ..ours.home, at: max(ours.home.at, theirs.home.at) },
  }

  merged.people[first] = one
  merged.people[second] = one

  // A tick or a trip that was deleted for one of them wasn't deleted for the other.
  own = merged.records.filter((it, _) => it.person() == first or it.person() == second)
  for record, state in own.filter((_, it) => it.value) {
    twin = record.for_person(if record.person() == first { second } else { first })
    if own.get(twin) is some(other) { merged.records[record] = over(state, other) }
  }
}
