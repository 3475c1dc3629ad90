// The people, households and older calls that began as two, and were found in combining to be one.
import ./book { Identity }
import ./history { Home, Origin }

// Each map leads straight to the one that stands for all the others.
pub data Sameness {
  people: Map<Identity, Identity> = Map(),
  homes: Map<Home, Home> = Map(),
  calls: Map<Origin, Origin> = Map(),
}

pub fn Sameness.person(self, identity: Identity) -> Identity { @people.get(identity) else identity }

pub fn Sameness.home(self, home: Home) -> Home { @homes.get(home) else home }

pub fn Sameness.call(self, origin: Origin) -> Origin { @calls.get(origin) else origin }

// People who were one are still one.
pub spec fn keeps_together(was: Sameness, now: Sameness) -> Bool {
  every one: Identity {
    every other: Identity {
      was.person(one) != was.person(other) or now.person(one) == now.person(other)
    }
  }
}

// Returns all that either knows.
pub fn Sameness.union(self, other: Sameness) -> Sameness {
  claim keeps_together(self, result) and keeps_together(other, result)

  var both = copy self
  for alias, identity in other.people {
    invariant keeps_together(self, both)
    invariant every it, whom in other.people {
      _rest.has(it) or both.person(it) == both.person(whom)
    }

    both.join_people(identity, alias)
  }

  for alias, home in other.homes { join(edit both.homes, home, alias) }
  for alias, origin in other.calls { join(edit both.calls, origin, alias) }
  both
}

pub fn Sameness.join_people(edit self, first: Identity, second: Identity) {
  spec was = old self
  claim every it: Identity {
    @person(it)
      == if was.person(it) == was.person(second) { was.person(first) } else { was.person(it) }
  }

  join(edit @people, first, second)
}

pub fn join<K: Key + Copy + Owned>(edit aliases: Map<K, K>, first: K, second: K) {
  kept: K = aliases.get(first) else first
  alias: K = aliases.get(second) else second
  if kept == alias { return }
  for _, edit target in aliases {
    if target == alias { target = copy kept }
  }

  _ = aliases.get_or_insert(alias, kept)
}
