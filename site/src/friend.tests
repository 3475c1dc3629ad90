import ./book { CallKind, PersonId, Trip }
import ./helpers { add, call, days_ago, small_meeting, today }

fn friend_in(book: Book, id: PersonId) -> Friend {
  Friend(book, book.people.get(id) else panic("nobody has this id"), today)
}

test "the same three absences are unusual for one person, and not for another" {
  var book = small_meeting()
  lines = ["xxxxxxxxxxxx...", "x...x...x...x...", "xxxxxxxxxxxx..", "xx...", ""]
  var found = List<Standing>()
  for line in lines {
    id = add(edit book, "Ann", line)
    found.push(friend_in(book, id).standing)
  }

  expect found == [:missed, :in_rhythm, :in_rhythm, :learning, :learning]
}

test "nobody is missed while they're traveling, but earlier absences still count afterward" {
  var book = small_meeting()
  ann = add(edit book, "Ann", "xxxxxx.....")
  book.add_trip(ann, Trip { from: days_ago(9), to: days_ago(1) })
  expect friend_in(book, ann).standing == :missed
  book.add_trip(ann, Trip { from: today, to: today })
  expect friend_in(book, ann).standing == :traveling
}

test "each kind of call gives its own rest" {
  for (kind, days) in [(CallKind.spoke, 42), (:visited, 42), (:wrote, 21), (:left_message, 7)] {
    var book = small_meeting()
    ann = add(edit book, "Ann", "xxxxxx..........")
    call(edit book, ann, days, kind: kind)
    expect friend_in(book, ann).standing == :missed
    call(edit book, ann, days - 1, kind: kind)
    expect friend_in(book, ann).standing == :called
    expect friend_in(book, ann).rests_until == days_ago(-1)
  }
}

test "a call from before this absence, or dated in the future, gives no rest" {
  var book = small_meeting()
  ann = add(edit book, "Ann", "xxxxxx...")
  call(edit book, ann, 22)
  call(edit book, ann, -5000)
  expect friend_in(book, ann).last_seen() == days_ago(22)
  expect friend_in(book, ann).standing == :missed
}

test "a call for one member rests the whole household" {
  var book = small_meeting()
  ann = add(edit book, "Ann", "xxxxxx...", home: 1)
  ben = add(edit book, "Ben", "xxxxxx......", home: 1)
  call(edit book, ben, 10)
  expect friend_in(book, ann).standing == :called
}

test "someone is away for the season once they have gone, and not before" {
  var book = Book("Test")
  winters = ("x".repeat(36) + ".".repeat(16)).repeat(2) + "x".repeat(36)
  _ = add(edit book, "Cora", "x".repeat(160))
  ann = add(edit book, "Ann", winters + "......")
  ben = add(edit book, "Ben", winters + "xxxxxx")
  expect [ann, ben].map(id => friend_in(book, id).standing) == [Standing.in_season, :in_rhythm]
}

test "a return is noticed for three Sundays, and only after an unusual absence" {
  var book = small_meeting()
  var found = List<Bool>()
  for line in ["xxxxxx...x", "xxxxxx...xxx", "xxxxxx...xxxx", "xxxxxx..x"] {
    id = add(edit book, "Ann", line)
    found.push(friend_in(book, id).has_just_returned())
  }

  expect found == [true, true, false, false]
}
