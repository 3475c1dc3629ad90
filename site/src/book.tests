import json
import ./helpers { old_book }

test "people share a household only when that's asked for" {
  var book = Book("Test")
  ann = book.add_person(new_identity(), Details { name: "Ann" })
  home = (book.people.get(ann) else panic("Ann was added")).household
  ben = book.add_person(new_identity(), Details { name: "Ben" }, household: home)
  _ = book.add_person(new_identity(), Details { name: "Cy" })
  expect book.members(home).map(person => person.id) == [ann, ben]

  book.change_person(ben, Details { name: "Ben" }, none)
  expect book.members(home).map(person => person.id) == [ann]
}

test "a name is found however it's capitalized" {
  var book = Book("Test")
  id = book.add_person(new_identity(), Details { name: "Inés Ortega" })
  expect book.person_named("INÉS ortega")?.id == id
  expect book.person_named("Inés") is none
}

test "a sheet with nobody on it is never finished" {
  var book = Book("Test")
  ann = book.add_person(new_identity(), Details { name: "Ann" })
  book.set_status(7, :finished)
  expect book.sheet(7).status == :open

  book.tick(7, ann, true)
  book.set_status(7, :finished)
  expect book.sheet(7).status == :finished

  book.tick(7, ann, false)
  expect book.sheet(7).status == :open
}

test "someone who has been removed can't be ticked off" {
  var book = Book("Test")
  ann = book.add_person(new_identity(), Details { name: "Ann" })
  book.tick(7, ann, true)
  book.remove_person(ann)
  book.tick(8, ann, true)
  expect book.sheet(7).present.is_empty() and book.sheet(8).present.is_empty()
}

test "a book reads back as it was saved, unless it would use an id twice" {
  var book = Book("Test")
  ann = book.add_person(new_identity(), Details { name: "Ann" })
  book.add_trip(ann, Trip { from: calendar.sunday(5), to: calendar.sunday(6) })
  book.tick(7, ann, true)
  saved = json.encode(book)
  expect json.try_decode<Book>(saved) == book
  expect json.try_decode<Book>(saved.replace(`"next_id":3`, `"next_id":1`)) is none
}

test "a book with a trip that ends before it begins isn't read" {
  var book = Book("Test")
  ann = book.add_person(new_identity(), Details { name: "Ann" })
  book.add_trip(ann, Trip { from: calendar.sunday(5), to: calendar.sunday(6) })
  saved = json.encode(book)
  for (week, is_read) in [(5, true), (4, false)] {
    changed = saved.replace("{calendar.sunday(6)}", "{calendar.sunday(week)}")
    expect (json.try_decode<Book>(changed) is not none) == is_read
  }
}

test "a call follows the person it was for when they move" {
  var book = Book("Test")
  ann = book.add_person(new_identity(), Details { name: "Ann" }, household: HouseholdId(100))
  book.record_call(Call { reached: [ann], caller: none, day: calendar.sunday(5), kind: :spoke })
  book.change_person(ann, Details { name: "Ann" }, HouseholdId(200))
  expect book.calls_to(HouseholdId(100)).is_empty()
  expect book.calls_to(HouseholdId(200)).size == 1
}

test "removing someone keeps the calls that were for other people" {
  var book = Book("Test")
  ann = book.add_person(new_identity(), Details { name: "Ann" })
  ben = book.add_person(new_identity(), Details { name: "Ben" })
  call = Call { reached: [ben], caller: none, day: calendar.sunday(5), kind: :spoke }
  book.record_call(Call { ..call, reached: [ann] })
  book.record_call(Call { ..call, reached: [ann, ben] })
  book.record_call(Call { ..call, caller: ann })
  book.remove_person(ann)
  book.record_call(Call { ..call, reached: [ann] })
  expect book.calls.values() == [call, call]
}

test "a book whose next call would overwrite an earlier one isn't read" {
  var book = Book("Test")
  ann = book.add_person(new_identity(), Details { name: "Ann" })
  book.record_call(Call { reached: [ann], caller: none, day: calendar.sunday(5), kind: :spoke })
  saved = json.encode(book)
  expect json.try_decode<Book>(saved) == book
  expect json.try_decode<Book>(saved.replace(`"next_id":4`, `"next_id":3`)) is none
}

test "two old copies agree on who is who, and tell apart those who were added separately" {
  here = json.decode<Book>(old_book(["Cora", "Gil", "Dee"])).people.values()
  there = json.decode<Book>(old_book(["Cora", "GIL", "Eve"])).people.values()
  expect [0, 1, 2].map(at => here[at].identity == there[at].identity) == [true, true, false]
}

test "someone from an old book is still the same person once they're renamed and saved" {
  var book = json.decode<Book>(old_book(["Cora", "Gil"]))
  gil = book.people.values()[1]
  book.change_person(gil.id, Details { name: "Gilbert" }, none)
  expect json.decode<Book>(json.encode(book)).person_named("Gilbert")?.identity == gil.identity
}

test "the sample's people are known as its own in an old copy too" {
  saved = old_book(["Ruth Pemberton"]).replace(`"household":2`, `"household":-1`)
  expect json.decode<Book>(saved).people.values()[0].identity == :in_sample(1)
}
