// Helpers for tests in which several devices keep one book, without the page.
import json
import ./book { Book, Call, Details, Person, PersonId, new_identity }
import ./calendar
import ./combining { Answers, ToAsk }
import ./helpers { first_book, today }
import ./history { Occasion }
import ./replacing

pub const last_sunday = calendar.week_of(today)

pub fn two_devices() -> (Book, Book) {
  meeting = first_book()
  (meeting, meeting)
}

// Makes a change by hand, when the device's clock shows this minute.
pub fn change(edit book: Book, minute: Int, make_change: pure fn(edit Book)) {
  history.change(edit book, Occasion { ..Occasion.now(), time: minute * 60_000 }, make_change)
}

pub fn person(book: Book, name: Str) -> Person {
  book.person_named(name) else panic("{name} isn't in the book")
}

pub fn id(book: Book, name: Str) -> PersonId { person(book, name).id }

pub fn set_details(edit book: Book, minute: Int, name: Str, details: Details) {
  known = person(book, name)
  change(edit book, minute, it => it.change_person(known.id, details, known.household))
}

pub fn move(edit book: Book, minute: Int, name: Str, in_with: Str?) {
  known = person(book, name)
  home = in_with.map(it => person(book, it).household)
  change(edit book, minute, it => it.change_person(known.id, known.details, home))
}

pub fn add_friend(edit book: Book, minute: Int, name: Str, lives_with: Str? = none) {
  identity = new_identity()
  home = lives_with.map(it => person(book, it).household)
  change(edit book, minute, it => _ = it.add_person(identity, Details { name }, household: home))
}

pub fn set_request(edit book: Book, minute: Int, name: Str, is_wanted: Bool) {
  change(edit book, minute, it => it.set_no_contact(id(it, name), is_wanted))
}

pub fn tick(edit book: Book, minute: Int, name: Str, ago: Int, is_present: Bool = true) {
  change(edit book, minute, it => it.tick(last_sunday - ago, id(it, name), is_present))
}

pub fn talk_with(book: Book, names: [Str], caller: Str? = none) -> Call {
  reached = names.map(name => id(book, name))
  Call { reached, caller: caller.map(name => id(book, name)), day: today, kind: :spoke }
}

pub fn visits(book: Book, name: Str) -> Int {
  book.sheets.count((_, sheet) => sheet.present.has(id(book, name)))
}

// Returns each household's names.
pub fn homes(book: Book) -> List<Text> {
  homes = Set.of(book.people.values().map(it => it.household))
  homes.map(home => book.members(home).map(it => it.details.name).sorted().join(" + ")).sorted()
}

// Returns all that a book shows, in words that don't depend on its ids or its order.
pub fn records(book: Book) -> List<Text> {
  var lines: List<Text> = [book.title] + homes(book)
  for _, it in book.people {
    lines.push(
      "{it.details.name} {it.details.phone} {it.details.is_on_committee} {it.wants_no_contact}"
    )
    lines.extend(it.trips.map(trip => "{it.details.name} {trip.from} {trip.to} {trip.note}"))
  }

  for week, sheet in book.sheets {
    lines.push("{week} {sheet.status.name} {names(book, sheet.present.keys())}")
  }

  for _, it in book.calls {
    caller = it.caller.map(one => names(book, [one])) else "someone"
    lines.push("{names(book, it.reached)} by {caller} {it.day} {it.kind.name} {it.note}")
  }

  lines.sorted()
}

fn names(book: Book, ids: [PersonId]) -> Text {
  ids.map(it => book.people[it].details.name).sorted().join(", ")
}

// Returns what replacing gave before books had a history, when it carried none into the copy.
pub fn replaced_as_older(here: Book, other: Book) -> Book {
  var opened = replacing.replace(here, other, [], Occasion.now())
  opened.set_history(other.history)
  opened
}

pub fn to_ask(
  here: Book,
  other: Book,
  answers: Answers = Answers {},
  brought_back: [PersonId] = [],
) -> ToAsk {
  combining.plan(here, other, brought_back, answers, 0).to_ask
}

pub fn combine(
  edit here: Book,
  other: Book,
  answers: Answers = Answers {},
  brought_back: [PersonId] = [],
) {
  file = json.decode<Book>(json.encode(other))
  here =
    combining.combine(here, file, brought_back, answers, 0) else panic("the books can be combined")
}

// Each combines the other's copy. They then have to agree, and to have nothing more to give.
pub fn exchange(edit first: Book, edit second: Book, answers: Answers = Answers {}) {
  sent = copy second
  combine(edit first, sent, answers: answers)
  combine(edit second, first, answers: answers)
  expect records(first) == records(second)
  for file in [sent, first, second] {
    for before in [first, second] {
      var again = copy before
      combine(edit again, file, answers: answers)
      expect again == before
    }
  }
}
