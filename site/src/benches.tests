import test_tabs { css }
import ./book { Book }
import ./helpers { add, open_book, small_meeting }

with test_tabs

test "the room shows the latest finished meeting, and marks only those on the list as missed" {
  var book = small_meeting()
  _ = add(edit book, "Ann Lee", "xxxx.....")
  _ = add(edit book, "Ben Ray", "xxxxxxxx.")
  _ = add(edit book, "Dot Fox", "xxxxxxx.x")
  book.set_no_contact(add(edit book, "Élan", "xxxx....."), true)
  book.set_status(calendar.week_of(helpers.today), :open)
  tab = open_book(book)
  expect tab.texts(css(".count, .day")) == ["2 gathered", "on February 21"]
  expect tab.texts(css(".seat-present")) == ["CC", "BR"]
  expect tab.texts(css(".seat-missed")) == ["AL"]
  expect tab.texts(css(".seat-empty")) == ["DF", "É"]
}

test "there's no picture until a meeting has been recorded" {
  expect open_book(Book("Empty")).count(css(".room")) == 0
}
