import ./book { Book, Details, PersonId, Trip }
import ./calendar
import ./care
import ./helpers { add, days_ago, set_phone, small_meeting, today }

const this_week = calendar.week_of(today)

// Adds someone with a number to Gil's home.
fn add_housemate(edit book: Book, name: Str, line: Str) -> ignorable PersonId {
  id = add(edit book, name, line, home: 1)
  set_phone(edit book, id, "555-01{id}")
  id
}

fn with_gil() -> (Book, PersonId) {
  var book = small_meeting()
  gil = add(edit book, "Gil", "xxxx.....", home: 1)
  (book, gil)
}

fn offered(book: Book, ids: [PersonId]) -> Text? {
  people = ids.filter_map(id => book.people.get(id))
  to_try(people, care.review(book, today).friends)?.details.name
}

expect offered(small_meeting(), []) is none

test "a tie goes by the whole name, whatever its capitals or accents" {
  (first, second) = each(
    ("Ann Reed", "Ben Hartman"),
    ("ann Reed", "Ben Hartman"),
    ("Ann de Wit", "Ann Reed"),
    ("Ann Reed", "Anna Bell"),
    ("Émile Roy", "Fay Roy"),
    ("Eli Roy", "Émile Roy"),
  )
  line = each("xxx", "")
  var (book, gil) = with_gil()
  for name in each([first, second], [second, first]) { add_housemate(edit book, name, line) }
  expect offered(book, [gil]) == first
}

test "one visit long ago beats none, and a later visit beats many earlier ones" {
  var (book, gil) = with_gil()
  for (name, line) in [("Ann", ""), ("Ben", "x" + ".".repeat(19)), ("Cy", "xxxx."), ("Dee", "x")] {
    add_housemate(edit book, name, line)
    expect offered(book, [gil]) == name
  }
}

test "a tick on an unfinished sheet is a visit, but not on a canceled Sunday or one to come" {
  var (book, gil) = with_gil()
  add_housemate(edit book, "Ann", "xx.")
  ben = add_housemate(edit book, "Ben", "xx.")
  book.tick(this_week + 1, ben, true)
  expect offered(book, [gil]) == "Ann"

  book.set_status(this_week, :open)
  book.tick(this_week, ben, true)
  expect offered(book, [gil]) == "Ben"
  book.set_status(this_week, :canceled)
  expect offered(book, [gil]) == "Ann"
}

test "someone who asked for no contact is passed over, and has nobody offered for them" {
  var (book, gil) = with_gil()
  (ann, ben) = (add_housemate(edit book, "Ann", "xxx"), add_housemate(edit book, "Ben", ""))
  for id in [ann, ben] { set_phone(edit book, id, "555-0101") }
  book.set_no_contact(ann, true)
  expect offered(book, [gil]) == "Ben"
  book.set_no_contact(ben, true)
  expect offered(book, [gil]) is none

  book.set_no_contact(ann, false)
  expect offered(book, [gil]) == "Ann"
  book.set_no_contact(gil, true)
  expect offered(book, [gil]) is none
}

// These are in the order of the alphabet, which isn't that of their bytes or their last names.
const names = ["ann Reed", "Ben Hartman", "Émile Cole", "Fay Abbott", "gil Moss"]

// `came` has the last five Sundays, oldest first.
data Resident {
  came: [Bool; 5],
  has_number: Bool,
  lives_next_door: Bool,
  has_asked: Bool,
  is_traveling: Bool,
}

// Goes back a Sunday at a time, and then to those who never came, trying each name in turn.
fn slowly_offered(residents: [Resident], those: [Int]) -> Text? {
  if those.any(at => residents[at].has_number or residents[at].has_asked) { return none }
  for sunday in reverse -1..5 {
    for at, it in residents {
      if those.has(at) or it.lives_next_door != residents[those[0]].lives_next_door { continue }
      if it.has_number and not it.has_asked and (sunday < 0 or it.came[sunday]) {
        return "{names[at]}"
      }
    }
  }

  none
}

test "each page and each card offers what a slow model does" (residents: [Resident; 5]) {
  var book = small_meeting(), ids = List.filled(5, PersonId(0))
  for at in [3, 0, 4, 2, 1] {
    it = residents[at]
    line = it.came.map(came => if came { "x" } else { "." }).join("")
    ids[at] = add(edit book, names[at], line, home: if it.lives_next_door { 2 } else { 1 })
    if it.has_number { set_phone(edit book, ids[at], "555-010{at}") }
    if it.is_traveling {
      book.add_trip(ids[at], Trip { from: days_ago(8), to: days_ago(-9) })
    }

    book.set_no_contact(ids[at], it.has_asked)
  }

  for at, it in residents {
    expect offered(book, [ids[at]]) == slowly_offered(residents, [at])
    for other in 0..at {
      if residents[other].lives_next_door != it.lives_next_door { continue }
      expect offered(book, [ids[at], ids[other]]) == slowly_offered(residents, [at, other])
    }
  }
}
