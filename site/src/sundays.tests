import test_tabs { css }
import ./book { Book }
import ./helpers { add, open_book }

with test_tabs

test "each Sunday shows its head count and its state, and can be turned to" {
  var book = Book("Test")
  _ = add(edit book, "Cora", "xxxx.")
  _ = add(edit book, "Ann", "x.xx.")
  now = calendar.week_of(helpers.today)
  book.set_status(now - 2, :canceled)
  book.set_status(now - 1, :open)
  tab = open_book(book, address: "/attendance")
  expect [9, 10, 11, 12, 13].map(place => tab.name_of(css(".sunday:nth-child({place})"))) == [
    "Jan 31, 2027: 2 present, finished",
    "Feb 7, 2027: 1 present, finished",
    "Feb 14, 2027: canceled",
    "Feb 21, 2027: 2 present, unfinished",
    "Feb 28, 2027: not recorded",
  ]
  expect tab.texts(css(".sunday b")) == ["2", "1", "2"]
  expect (tab.attribute(css(".sunday:nth-child(10) i"), "style") else "").contains("35%")

  tab.click("Dec 6, 2026: not recorded")
  expect tab.texts(css("h1")) == ["Sunday, December 6, 2026"]
  tab.click("Earlier Sunday")
  expect tab.name_of(css(".sunday:last-child[aria-pressed=true]")) == "Nov 29, 2026: not recorded"
}
