import ./book { Details, Trip, new_identity }
import ./helpers { read_marks }

test "only a finished sheet that someone isn't on makes them absent" {
  var book = Book("Test")
  ann = book.add_person(new_identity(), Details { name: "Ann" })
  ben = book.add_person(new_identity(), Details { name: "Ben" })
  for week in [10, 11, 12, 14, 15, 16, 17, 18] { book.tick(week, ben, true) }
  for week in [10, 11, 15, 16, 17, 18] { book.set_status(week, :finished) }
  book.set_status(12, :canceled)
  for week in [10, 12, 16] { book.tick(week, ann, true) }

  // The trip begins and ends on a Sunday, and she turns up in the middle of it.
  book.add_trip(ann, Trip { from: calendar.sunday(15), to: calendar.sunday(17) })
  person = book.people.get(ann) else panic("Ann was added")
  expect first_week(book, 19) == 10
  expect marks(book, person, 10, 19) == read_marks("x.c?? txt .?")
}

test "a gap needs a visit on each side" {
  expect gaps(read_marks("..xx.cx..")) == [Gap { from: 3, to: 3 }, Gap { from: 4, to: 6 }]
  expect gaps(read_marks("..x..")).is_empty()
}
