// The book's people by household, in the order of a directory.
import locale
import ./book { HouseholdId, Person }
import ./names

pub data Household { key id: HouseholdId, members: List<Person> }

// Each household is filed under the last name of whoever was listed first in it.
pub fn of(people: [Person]) -> List<Household> {
  var homes = Map<HouseholdId, List<Person>>()
  for person in people { homes.get_or_insert(person.household, []).push(person) }
  var found = homes.map((id, members) => Household { id, members })
  locale.sort_by(edit found, home => names.filing_name(home.members[0].details.name))
  found
}

pub fn Household.title(self) -> Text { names.together(@members.map(it => it.details.name)) }
