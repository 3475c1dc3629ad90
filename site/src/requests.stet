// What becomes of requests for no contact when two ledgers are combined. No clock has a say in it.
// `ours` is this book's, and `theirs` is the copy's. no_contact.stet says how requests are kept.
import ./book { Identity }
import ./history { Asking }
import ./ledger { Ledger, Requests }
import ./no_contact
import ./sameness { Sameness }

// Whether the copy took back this book's request, and no other of theirs holds.
pub fn is_taken_back(ours: Requests, theirs: Requests, maker: Identity) -> Bool {
  ours.has_request(maker) and not standing(ours, theirs).any((_, it) => it == maker)
}

fn standing(ours: Requests, theirs: Requests) -> Map<Asking, Identity> {
  claim every it: Asking {
    result.get(it)
      == if ours.taken_back.has(it) or theirs.taken_back.has(it) {
        none
      } else if ours.askings.has(it) {
        ours.askings.get(it)
      } else {
        theirs.askings.get(it)
      }
  }

  var askings = copy ours.askings
  for asking, maker in theirs.askings {
    invariant every it: Asking {
      askings.get(it)
        == if ours.askings.has(it) or _rest.has(it) {
          ours.askings.get(it)
        } else {
          theirs.askings.get(it)
        }
    }

    _ = askings.get_or_insert(asking, maker)
  }

  askings.filter((it, _) => not ours.taken_back.has(it) and not theirs.taken_back.has(it))
}

// `confirmed` are those who I say have taken their request back.
pub fn merge(ours: Requests, theirs: Requests, confirmed: [Identity]) -> Requests {
  // This book's request never goes without a yes.
  claim every maker: Identity {
    if ours.has_request(maker) and not confirmed.has(maker) { result.has_request(maker) }
  }

  // A request that neither book has taken back holds, and one that this book took back doesn't.
  claim every asking: Asking {
    if not ours.taken_back.has(asking) and not theirs.taken_back.has(asking) {
      result.askings.has(asking) == (ours.askings.has(asking) or theirs.askings.has(asking))
    }
  }

  claim every asking, maker in theirs.askings {
    if not ours.taken_back.has(asking) and not theirs.taken_back.has(asking) {
      result.askings.get(asking) == (ours.askings.get(asking) else maker)
    }
  }

  claim every asking in ours.taken_back {
    ours.askings.has(asking) or not result.askings.has(asking)
  }

  var merged = copy ours
  held = standing(ours, theirs)
  merged.askings = copy held
  merged.taken_back.add_all(theirs.taken_back)
  for asking, maker in ours.askings {
    invariant every it, whose in held { merged.askings.get(it) == whose }
    invariant every it, _ in merged.askings { held.has(it) or ours.askings.has(it) }
    invariant every it, whose in ours.askings {
      _rest.has(it)
        or not is_taken_back(ours, theirs, whose)
        or confirmed.has(whose)
        or merged.askings.get(it) == whose
    }

    if is_taken_back(ours, theirs, maker) and not confirmed.has(maker) {
      merged.askings[asking] = maker
      merged.taken_back.swap_remove(asking)
    }
  }

  for maker, name in theirs.remembered { add_name(edit merged.remembered, maker, name) }
  merged
}

// A name that either book has let go stays gone. Of two names, every device picks the same one.
pub fn add_name(edit names: Map<Identity, Text?>, maker: Identity, theirs: Text?) {
  edit ours = names.get_or_insert(maker, theirs)
  if theirs is none or (ours is some(kept) and theirs is some(other) and other < kept) {
    ours = theirs
  }
}

// Gives the request of an asker who is absent or left out to a namesake who can inherit it. Who can
// is as in replacing. The rest differs because both books' people stay here, so either's request
// can find one, and because the askings are what say who has asked.
pub fn pass_to_namesakes(edit merged: Ledger, ours: Ledger, theirs: Ledger) {
  claim identical(merged, Ledger { ..old merged, requests: merged.requests })
  claim every it, whose in (old merged).requests.askings {
    merged.requests.askings.get(it) == whose
  }

  for maker in Set.of(merged.requests.askings.values())
      .filter(it => not merged.entries.people.has(it)) {
    // The combined book keeps no name for someone who was removed, but one of the two may have it.
    names: List<Text?> = if merged.removed.has(maker) {
      [ours.name_of(maker), theirs.name_of(maker)]
    } else {
      [merged.name_of(maker)]
    }

    for namesake in names.filter_map(it => merged.entries.person_named(try it)) {
      if is_owed(ours, maker, namesake) or is_owed(theirs, maker, namesake) {
        pass_on(edit merged.requests, maker, namesake, merged.same)
      }
    }
  }
}

fn is_owed(side: Ledger, maker: Identity, namesake: Identity) -> Bool {
  side.requests.has_request(maker)
    and no_contact.can_inherit(maker, namesake, side.entries.people.has(namesake))
}

// Every device gives the same request, so that taking it back once is enough, even if the namesake
// has since been called one with someone else.
fn pass_on(edit requests: Requests, maker: Identity, namesake: Identity, same: Sameness) {
  claim every it, whose in (old requests).askings { requests.askings.get(it) == whose }

  for asking in requests.askings.filter((_, it) => it == maker).keys() {
    number = asking.number + 1
    if not requests.taken_back.any(
      it => it.number == number and same.person(it.maker) == namesake
    ) {
      _ = requests.askings.get_or_insert(Asking { maker: namesake, number }, namesake)
    }
  }

  if no_contact.ends_search(namesake) { requests.remembered[maker] = none }
}

// Remembers each asker who isn't listed, and nobody else.
pub fn remember_absent(edit merged: Ledger) {
  absent = merged.requests.askings.values().filter(it => not merged.entries.people.has(it))
  merged.requests.remembered =
    Map.of(absent, it => (it, merged.requests.remembered.get(it) else none))
}
