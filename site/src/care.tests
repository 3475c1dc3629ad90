import ./book { Trip }
import ./helpers { add, call, small_meeting, today }

const always = "xxxxxxxxxx"
const gone = "xxxxxx...."

// Writes each suggestion as its people, and then its caller.
fn suggested(book: Book) -> List<Text> {
  review(book, today).suggestions.map(suggestion => {
    names = suggestion.missed.map(it => "{it.name()}").join(" & ")
    "{names}: {suggestion.caller?.person.details.name else "nobody"}"
  })
}

expect suggested(Book("Empty")).is_empty()

test "a household is listed once, with just the members who are missed" {
  var book = small_meeting()
  _ = add(edit book, "Ann", gone, home: 1)
  _ = add(edit book, "Dot", gone)
  _ = add(edit book, "Ben", gone, home: 1)
  _ = add(edit book, "Cy", always, home: 1)
  expect suggested(book) == ["Ann & Ben: nobody", "Dot: nobody"]
}

test "someone who asked for no contact isn't listed after ten years, though a housemate is" {
  var book = Book("Test")
  _ = add(edit book, "Cora", "x".repeat(530))
  ann = add(edit book, "Ann", "xxxxxx" + ".".repeat(520), home: 1)
  _ = add(edit book, "Ben", gone, home: 1)
  expect suggested(book) == ["Ann & Ben: nobody"]
  book.set_no_contact(ann, true)
  expect suggested(book) == ["Ben: nobody"]
}

test "the most unusual absence comes first, and someone who has had a call comes last" {
  var book = small_meeting()
  called = add(edit book, "Called", "xxx...............")
  _ = add(edit book, "Monthly", "x...x...x..........")
  _ = add(edit book, "Weekly", gone)
  call(edit book, called, 60)
  expect suggested(book) == ["Weekly: nobody", "Monthly: nobody", "Called: nobody"]
}

test "the caller is whoever was last in touch, as long as they're able to call" {
  var book = small_meeting()
  ann = add(edit book, "Ann", gone, home: 1)
  housemate = add(edit book, "Housemate", always, home: 1, is_on_committee: true)
  _ = add(edit book, "New", always, is_on_committee: true)
  earlier = add(edit book, "Earlier", always, is_on_committee: true)
  later = add(edit book, "Later", always, is_on_committee: true)
  call(edit book, housemate, 100, caller: later)
  call(edit book, ann, 200, caller: earlier)
  call(edit book, ann, 50, caller: housemate)
  expect suggested(book) == ["Ann: Later"]

  book.add_trip(later, Trip { from: today, to: today })
  expect suggested(book) == ["Ann: Earlier"]

  book.set_no_contact(earlier, true)
  expect suggested(book) == ["Ann: New"]
}

test "a caller who has been in touch twice is judged by their latest call" {
  var book = small_meeting()
  ann = add(edit book, "Ann", gone)
  once = add(edit book, "Once", always, is_on_committee: true)
  twice = add(edit book, "Twice", always, is_on_committee: true)
  for (caller, days) in [(twice, 100), (once, 200), (twice, 300)] {
    call(edit book, ann, days, caller: caller)
  }

  expect suggested(book) == ["Ann: Twice"]
}

test "households that nobody has called are shared out, starting with who has called least" {
  var book = small_meeting()
  busy = add(edit book, "Busy", always, is_on_committee: true)
  free = add(edit book, "Free", always, is_on_committee: true)
  call(edit book, free, 30, caller: busy)
  _ = add(edit book, "Ann", gone, is_on_committee: true)
  for name in ["Ben", "Cy"] { _ = add(edit book, name, gone) }
  expect suggested(book) == ["Ann: Free", "Ben: Busy", "Cy: Free"]
}

// Nan drifts off for 52 Sundays and then 30, with some visits between, comes back, and stops again.
fn is_nan_listed(visits: Size, missed: Size) -> Bool {
  line = "x".repeat(20)
    + ".".repeat(52)
    + "x".repeat(visits)
    + ".".repeat(30)
    + "x".repeat(20)
    + ".".repeat(missed)
  var book = Book("Test Meeting")
  _ = add(edit book, "Cora Clerk", "x".repeat(line.size))
  _ = add(edit book, "Nan", line)
  found = review(book, today)
  expect (found.friends[1].rhythm?.season is not none) == (visits >= 3)
  found.suggestions.any(it => it.missed[0].name() == "Nan")
}

test "a long lapse with a visit or two in it isn't a season" {
  visits = each(1, 2)
  expect is_nan_listed(visits, 3) and not is_nan_listed(visits, 2)
}

test "three visits within a lapse do make a season" {
  expect is_nan_listed(3, 37) and not is_nan_listed(3, 36)
}
