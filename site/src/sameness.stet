// The people, households and older calls that began as two, and were found in combining to be one.
import ./book { Identity }
import ./history { Home, Origin }

// Each map leads straight to the one that stands for all the others.
pub data Sameness {
  people: Map<Identity, Identity> = Map(),
  homes: Map<Home, Home> = Map(),
  calls: Map<Origin, Origin> = Map(),
}

pub fn Sameness.person(self, identity: Identity) -> Identity { @people.get(identity) else identity }

pub fn Sameness.home(self, home: Home) -> Home { @homes.get(home) else home }

pub fn Sameness.call(self, origin: Origin) -> Origin { @calls.get(origin) else origin }

// Returns all that either knows.
pub fn Sameness.union(self, other: Sameness) -> Sameness {
  var both = copy self
  for alias, identity in other.people { join(edit both.people, identity, alias) }
  for alias, home in other.homes { join(edit both.homes, home, alias) }
  for alias, origin in other.calls { join(edit both.calls, origin, alias) }
  both
}

pub fn join<K: Key + Copy + Owned>(edit aliases: Map<K, K>, first: K, second: K) {
  kept: K = aliases.get(first) else first
  alias: K = aliases.get(second) else second
  if kept == alias { return }
  for _, edit target in aliases {
    if target == alias { target = copy kept }
  }

  aliases[alias] = kept
}
