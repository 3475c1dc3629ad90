// Chooses the housemate whose number is offered for those who have none of their own.
import extra/text_order
import ./book { Person }
import ./friend { Friend }

// `people` live together. They're those on a card, or the one whose page it is.
pub fn to_try(people: [Person], friends: [Friend]) -> Person? {
  home = try people.first()?.household
  if people.any(it => it.wants_no_contact or has_number(it)) { return none }
  friends
    .filter(it => it.person.household == home)
    .filter(it => has_number(it.person) and not it.person.wants_no_contact)
    .min_by(preference)?.person
}

fn has_number(person: Person) -> Bool { not person.details.phone.is_empty() }

// Whoever came most recently is the likeliest to be about. Anyone who has never come is last.
fn preference(housemate: Friend) -> (Bool, Int, Text) {
  name = text_order.sort_key(housemate.name())
  if housemate.last_seen() is some(day) {
    (false, -day.day_number(), name)
  } else {
    (true, 0, name)
  }
}
