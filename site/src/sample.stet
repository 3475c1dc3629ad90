// An invented meeting with three years of Sundays, for a first visit to look around in. It's dated
// back from today, so it tells the same stories whenever it's opened.
import random
import time { Date }
import ./book { Book, Call, CallKind, Details, HouseholdId, PersonId, Trip }
import ./calendar { Week }
import ./history

const weeks_kept = 160

// These count back from the latest Sunday.
const canceled_weeks = [3, 49, 57, 104]
const unrecorded_weeks = [9, 26, 27, 71, 118]

type Habit = weekly | fortnightly | monthly | winters_away | summers_away | newcomer

// People with the same `home` live together. `gone` is how many Sundays ago they last came, if
// they have stopped.
table Member | full_name: Str       | home: Int | habit: Habit  | gone: Int | is_on_committee: Bool {
  ruth       | "Ruth Pemberton"     | 1         | :weekly       | 7         | false
  amos       | "Amos Pemberton"     | 1         | :weekly       | 7         | false
  theo       | "Theo Okafor"        | 2         | :monthly      | 16        | false
  june       | "June Satterthwaite" | 3         | :weekly       | 4         | false
  carl       | "Carl Satterthwaite" | 3         | :weekly       | 0         | false
  walter     | "Walter Brinton"     | 4         | :weekly       | 8         | false
  gil        | "Gil Hartman"        | 5         | :weekly       | 40        | false
  priya      | "Priya Raman"        | 6         | :weekly       | 5         | false
  owen       | "Owen Tull"          | 7         | :weekly       | 0         | false
  hannah     | "Hannah Yarnall"     | 8         | :weekly       | 0         | true
  peter      | "Peter Yarnall"      | 8         | :fortnightly  | 0         | false
  marcus     | "Marcus Bell"        | 9         | :weekly       | 0         | true
  denise     | "Denise Bell"        | 9         | :weekly       | 0         | false
  ivy        | "Ivy Bell"           | 9         | :fortnightly  | 0         | false
  lucia      | "Lucía Ferrer"       | 10        | :weekly       | 0         | true
  edith      | "Edith Sharpless"    | 11        | :winters_away | 0         | false
  howard     | "Howard Sharpless"   | 11        | :winters_away | 0         | false
  miriam     | "Miriam Cope"        | 12        | :summers_away | 0         | false
  sam        | "Sam Whitacre"       | 13        | :monthly      | 0         | false
  noor       | "Noor Haddad"        | 14        | :newcomer     | 0         | false
  ben        | "Ben Lindqvist"      | 15        | :weekly       | 0         | false
  tomas      | "Tomás Lindqvist"    | 15        | :weekly       | 0         | false
  alice      | "Alice Moon"         | 16        | :weekly       | 0         | false
  grace      | "Grace Kim"          | 17        | :weekly       | 0         | false
  daniel     | "Daniel Kim"         | 17        | :monthly      | 0         | false
  isaac      | "Isaac Darlington"   | 18        | :weekly       | 0         | false
  phoebe     | "Phoebe Darlington"  | 18        | :weekly       | 0         | false
  rosa       | "Rosa Evans"         | 19        | :fortnightly  | 0         | false
  eli        | "Eli Newlin"         | 20        | :weekly       | 0         | false
  martha     | "Martha Taylor"      | 21        | :weekly       | 0         | false
  jo         | "Jo Abbott"          | 22        | :monthly      | 0         | false
  wendell    | "Wendell Gray"       | 23        | :weekly       | 0         | false
}

pub fn meeting(today: Date) -> Book {
  var book = Book("Willow Run Friends Meeting")
  now = max(calendar.week_of(today), weeks_kept)
  for member in Member.all { add_member(edit book, member, now) }
  for ago in 0..weeks_kept {
    if canceled_weeks.has(ago) {
      book.set_status(now - ago, :canceled)
    } else if not unrecorded_weeks.has(ago) {
      book.set_status(now - ago, :finished)
    }
  }

  book.set_no_contact(id_of(book, :gil), true)
  book.add_trip(id_of(book, :priya), Trip {
    from: calendar.sunday(now - 4),
    to: calendar.sunday(now + 3),
    note: "With her mother in Chennai",
  })

  add_calls(edit book, now)
  book.set_history(history.completed(book))
  book
}

fn id_of(book: Book, member: Member) -> PersonId {
  book.person_named(member.full_name)?.id else panic("every member was added")
}

fn add_member(edit book: Book, member: Member, now: Week) {
  details = Details {
    name: member.full_name,
    phone: "(610) 555-01{(3 * Int(member) + 2).zero_pad(2)}",
    is_on_committee: member.is_on_committee,
  }

  // The book's own ids count up from 1, so it never makes a negative one.
  id = book.add_person(:in_sample(Int(member) + 1), details, household: HouseholdId(-member.home))
  var luck = random.new(member.home), has_skipped = false
  for ago in member.gone..weeks_kept {
    has_skipped = ago > member.gone and not has_skipped and luck.below(12) == 0
    was_recorded = not canceled_weeks.has(ago) and not unrecorded_weeks.has(ago)
    is_kept_home = has_skipped and member.habit == :weekly
    if was_recorded and not is_kept_home and is_due(member, ago, calendar.sunday(now - ago)) {
      book.tick(now - ago, id, true)
    }
  }
}

fn is_due(member: Member, ago: Int, day: Date) -> Bool {
  // Owen has just come back after being ill.
  if member == :owen and 1 <= ago <= 8 { return false }
  match member.habit {
    :weekly => true
    :fortnightly => (ago + member.home) % 2 == 0
    :monthly => (ago + member.home) % 4 == 2
    :winters_away => 4 <= day.month <= 11
    :summers_away => not (6 <= day.month <= 9)
    :newcomer => ago is 0 | 2
  }
}

fn add_calls(edit book: Book, now: Week) {
  calls: List<(List<Member>, Member, Int, CallKind, Text)> = [
    ([:theo], :marcus, 83, :wrote, "A card for the new baby."),
    ([:ruth, :amos], :hannah, 44, :visited, "Brought soup after Amos’s knee surgery."),
    ([:gil], :lucia, 35, :spoke, "He is well, and would rather we didn’t call again."),
    ([:owen], :marcus, 5, :spoke, "Getting over pneumonia. Would welcome a ride."),
    ([:walter], :lucia, 2, :spoke, "Not driving just now. Misses everyone."),
  ]

  for (members, caller, ago, kind, note) in calls {
    book.record_call(Call {
      reached: members.map(member => id_of(book, member)),
      caller: id_of(book, caller),
      day: Date.from_day_number(calendar.sunday(now - ago).day_number() + 3),
      kind,
      note,
    })
  }
}
