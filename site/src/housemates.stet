// Chooses the housemate whose number is offered for those who have none of their own.
import time { Date }
import extra/text_order
import ./attendance { was_present }
import ./book { Book, Person }
import ./calendar { Week }
import ./care
import ./friend { Friend }

// `people` live together. They're those on a card, or the one whose page it is.
pub fn to_try(people: [Person], friends: [Friend]) -> Person? {
  claim (result is not none)
    == (need_a_number(people) and (any it in friends { could_be_tried(it.person, people) }))

  claim if result is some(offered) {
    any it in friends {
      it.person == offered
        and could_be_tried(offered, people)
        and (every other in friends {
          if could_be_tried(other.person, people) { is_as_likely(it, other) }
        })
    }
  }

  home = try people.first()?.household
  if people.any(it => it.wants_no_contact or has_number(it)) { return none }
  candidates = friends.filter(
    it => it.person.household == home and has_number(it.person) and not it.person.wants_no_contact
  )
  likeliest(candidates)?.person
}

fn likeliest(candidates: [Friend]) -> Friend? {
  claim (result is none) == candidates.is_empty()
  claim if result is some(it) {
    candidates.has(it) and (every other in candidates { is_as_likely(it, other) })
  }

  candidates.min_by(preference)
}

fn has_number(person: Person) -> Bool { not person.details.phone.is_empty() }

// Whoever came most recently is the likeliest to be about. Anyone who has never come is last.
fn preference(housemate: Friend) -> (Bool, Int, Text) {
  name = text_order.sort_key(housemate.name())
  if housemate.last_seen() is some(day) {
    (false, -day.day_number(), name)
  } else {
    (true, 0, name)
  }
}

spec fn need_a_number(people: [Person]) -> Bool {
  not people.is_empty()
    and (every it in people { it.details.phone == "" and not it.wants_no_contact })
}

spec fn could_be_tried(it: Person, people: [Person]) -> Bool {
  it.household == people.first()?.household and it.details.phone != "" and not it.wants_no_contact
}

// `it` came later than `other`, or they tie and `other` isn't earlier in the alphabet.
spec fn is_as_likely(it: Friend, other: Friend) -> Bool {
  if it.last_seen() == other.last_seen() {
    return text_order.sort_key(it.name()) <= text_order.sort_key(other.name())
  }

  ours = it.last_seen() else return false
  theirs = other.last_seen() else return true
  ours > theirs
}

// A caller must never be sent to the wrong home, or to trouble someone who asked to be left alone.
pub proof fn an_offer_does_no_harm(book: Book, today: Date, people: [Person]) {
  require every it in people { it.household == people[0].household }
  claim if care.review(book, today) returns review
      and to_try(people, review.friends) is some(offered) {
    book.people.get(offered.id) == offered
      and not offered.wants_no_contact
      and (every it in people {
        it != offered and it.household == offered.household and not it.wants_no_contact
      })
  }
}

// By the book's own sheets, nobody who could have been offered has come since the one who was.
pub proof fn an_offer_is_of_who_came_last(
  book: Book,
  today: Date,
  people: [Person],
  other: Person,
  week: Week,
) {
  require book.people.values().has(other) and could_be_tried(other, people)
  require week <= calendar.week_of(today) and was_present(book, other, week)
  claim if care.review(book, today) returns review
      and to_try(people, review.friends) is some(offered) {
    any since in week..=calendar.week_of(today) { was_present(book, offered, since) }
  }

  if care.review(book, today) returns review {
    prove any it in review.friends { it.person == other }
    prove every it in review.friends {
      every rival in review.friends {
        if rival.person == other and is_as_likely(it, rival) {
          any since in week..=calendar.week_of(today) { was_present(book, it.person, since) }
        }
      }
    } by {
      came_since(it, rival, book, today, week)
    }
  }
}

proof fn came_since(it: Friend, other: Friend, book: Book, today: Date, week: Week) {
  require friend.is_true_to_book(it, book, today) and friend.is_true_to_book(other, book, today)
  require is_as_likely(it, other)
  require week <= calendar.week_of(today) and was_present(book, other.person, week)
  claim any since in week..=calendar.week_of(today) { was_present(book, it.person, since) }

  prove other.last_seen() is some(day) and calendar.sunday(week) <= day
  prove it.last_seen() is some(day) and calendar.sunday(week) <= day
}
