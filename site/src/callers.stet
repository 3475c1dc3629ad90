// Chooses the member of the care committee who might get in touch with a household.
import time { Date }
import ./book { Book, Call, HouseholdId, Person, PersonId }
import ./friend { Friend }

// `last_in_touch` is the day of their latest call to the household.
pub data Caller { person: Person, last_in_touch: Date? }

// Nobody is asked to call their own home, or to call while they're away or missed themselves.
pub fn can_call(friend: Friend, household: HouseholdId) -> Bool {
  // Every other member of the committee is free to call, and nobody outside it is asked.
  claim result
    == (friend.person.details.is_on_committee
      and not friend.person.wants_no_contact
      and friend.person.household != household
      and friend.standing is not :missed | :called | :traveling | :in_season | :no_contact)

  person = friend.person
  person.details.is_on_committee
    and not person.wants_no_contact
    and person.household != household
    and friend.standing is :in_rhythm | :learning
}

pub spec fn has_been_in_touch(book: Book, caller: PersonId, household: HouseholdId) -> Bool {
  any _, call in book.calls {
    call.caller == caller
      and (any id in call.reached { book.people.get(id)?.household == household })
  }
}

spec fn is_call_by(caller: PersonId, call: Call, book: Book, household: HouseholdId) -> Bool {
  call.caller == caller and (any id in call.reached { book.people.get(id)?.household == household })
}

// If there's a `day`, they did call the household on it.
spec fn called_on(day: Date?, book: Book, caller: PersonId, household: HouseholdId) -> Bool {
  day is none or any call in book.calls.values() {
    is_call_by(caller, call, book, household) and call.day == day
  }
}

// They haven't called the household after `day`, or at all if that's none.
spec fn has_no_call_after(
  day: Date?,
  book: Book,
  caller: PersonId,
  household: HouseholdId,
) -> Bool {
  every call in book.calls.values() {
    if is_call_by(caller, call, book, household) { day is some(latest) and call.day <= latest }
  }
}

// Whoever can call and has been in touch before is preferred to anyone who hasn't, and nobody who
// can call has been in touch more recently.
pub spec fn is_good_choice(
  choice: Caller?,
  book: Book,
  friends: [Friend],
  household: HouseholdId,
) -> Bool {
  caller = choice else return every friend in friends { not can_call(friend, household) }
  (any friend in friends {
    friend.person == caller.person and can_call(friend, household)
  })
    and (every friend in friends {
      if can_call(friend, household) and has_been_in_touch(book, friend.person.id, household) {
        has_been_in_touch(book, caller.person.id, household)
      }
    })
    and called_on(caller.last_in_touch, book, caller.person.id, household)
    and (every friend in friends {
      if can_call(friend, household) {
        has_no_call_after(caller.last_in_touch, book, friend.person.id, household)
      }
    })
}

// Picks whoever was in touch most recently. If nobody was, it shares out the work, going first by
// how often each is in `already_asked`, and then by how many calls they have made.
pub fn choose(
  book: Book,
  friends: [Friend],
  household: HouseholdId,
  already_asked: [PersonId],
) -> Caller? {
  claim is_good_choice(result, book, friends, household)

  callers = friends.filter(friend => can_call(friend, household)).map(friend => Caller {
    person: friend.person,
    last_in_touch: last_in_touch(book, friend.person.id, household),
  })

  known = callers.filter(caller => caller.last_in_touch is not none)
  if not known.is_empty() {
    return known.max_by(caller => caller.last_in_touch?.day_number() else 0)
  }

  callers.min_by(caller => workload(book, caller.person.id, already_asked))
}

fn last_in_touch(book: Book, caller: PersonId, household: HouseholdId) -> Date? {
  claim (result is not none) == has_been_in_touch(book, caller, household)
  claim called_on(result, book, caller, household)
  claim has_no_call_after(result, book, caller, household)

  book.calls_to(household).filter(call => call.caller == caller).map(call => call.day).max()
}

fn workload(book: Book, caller: PersonId, already_asked: [PersonId]) -> (Int, Int) {
  (already_asked.count(id => id == caller), book.calls.count((_, call) => call.caller == caller))
}
