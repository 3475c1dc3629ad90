// The care committee's list of households that might welcome a call.
import time { Date }
import ./book { Book, HouseholdId, PersonId }
import ./calendar
import ./callers { Caller }
import ./friend { Friend }

// `missed` has only the members who have been missed, and not the whole household.
pub data Suggestion { key household: HouseholdId, missed: List<Friend>, caller: Caller? }

pub data Review { friends: List<Friend>, suggestions: List<Suggestion> }

// Everything that the page says about people comes from here.
pub fn review(book: Book, today: Date) -> Review {
  claim result.friends.map(it => it.person) == book.people.values()
  claim every it in result.friends { friend.is_true_to_book(it, book, today) }
  claim is_fair_list(result.suggestions, book, result.friends)

  // Someone who has asked not to be contacted is never suggested, to be called or to call.
  claim every suggestion in result.suggestions {
    (every it in suggestion.missed { not it.person.wants_no_contact })
      and (if suggestion.caller is some(caller) { not caller.person.wants_no_contact })
  }

  // Canceled meetings, unrecorded weeks and announced travel never put anyone on the list.
  claim every suggestion in result.suggestions {
    every it in suggestion.missed { is_really_missed(it, book, today) }
  }

  friends = everyone(book, today)
  Review { friends, suggestions: suggest(book, friends) }
}

spec fn is_really_missed(it: Friend, book: Book, today: Date) -> Bool {
  not it.person.wants_no_contact
    and not it.person.is_traveling(today)
    and friend.are_real_absences(it.missed, book, it.person, calendar.week_of(today))
}

spec fn is_fair_list(list: [Suggestion], book: Book, friends: [Friend]) -> Bool {
  // A household appears only once.
  (every later in 0..list.size {
    every earlier in 0..later { list[earlier].household != list[later].household }
  })
    // Everyone who is missed is on it.
    and (every it in friends {
      if it.standing == :missed {
        any suggestion in list { suggestion.missed.has(it) }
      }
    })
    and (every suggestion in list { is_fair(suggestion, book, friends) })
}

spec fn is_fair(suggestion: Suggestion, book: Book, friends: [Friend]) -> Bool {
  not suggestion.missed.is_empty()
    and (every it in suggestion.missed {
      friends.has(it) and it.standing == :missed and it.person.household == suggestion.household
    })
    and callers.is_good_choice(suggestion.caller, book, friends, suggestion.household)
}

fn everyone(book: Book, today: Date) -> List<Friend> {
  claim result.map(it => it.person) == book.people.values()
  claim every it in result { friend.is_true_to_book(it, book, today) }
  claim every it in result {
    if it.standing == :missed { is_really_missed(it, book, today) }
  }

  book.people.values().map(person => Friend(book, person, today))
}

fn suggest(book: Book, friends: [Friend]) -> List<Suggestion> {
  claim is_fair_list(result, book, friends)

  missed = friends.filter(it => it.standing == :missed).sorted_by(urgency)
  var suggestions = List<Suggestion>(), asked = List<PersonId>()
  for at, next in missed {
    invariant every suggestion in suggestions { is_fair(suggestion, book, friends) }
    invariant every suggestion in suggestions {
      every it in missed {
        it.person.household != suggestion.household or suggestion.missed.has(it)
      }
    }

    invariant every it in missed[..at] {
      any suggestion in suggestions { suggestion.household == it.person.household }
    }

    household = next.person.household
    if suggestions.any(suggestion => suggestion.household == household) { continue }
    caller = callers.choose(book, friends, household, asked)
    if caller is some(chosen) { asked.push(chosen.person.id) }
    members = missed.filter(it => it.person.household == household)
    suggestions.push(Suggestion { household, missed: members, caller })
  }

  suggestions
}

// Those who haven't had a call since they were last seen come first. After that, it goes by how far
// an absence has run past what's unusual for that person, and not by its length.
fn urgency(missed: Friend) -> (Bool, Int) {
  limit = missed.rhythm?.unusual_after() else 1
  (missed.rests_until is not none, -100 * missed.missed.size / limit)
}
