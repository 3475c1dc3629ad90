import test_tabs { css, open_tab }
import ./helpers { add, open_book, small_meeting }

with test_tabs

test "each friend who is away but isn't on the list has a reason" {
  tab = open_tab("/")
  expect tab.texts(css(".others h2"))
    == ["Welcome back", "Recently called", "Away, as expected", "Still learning their rhythm"]
  expect tab.texts(css(".others li > :first-child")) == [
    "Owen Tull", "Walter Brinton", "Priya Raman", "Edith Sharpless", "Howard Sharpless",
    "Noor Haddad",
  ]
  expect tab.texts(css(".others small")) == [
    "With us again on February 28",
    "Off the list until March 31",
    "Traveling until March 21",
    "Away every winter, from about December to March",
    "Away every winter, from about December to March",
    "Has come 2 times so far",
  ]
}

test "a long group says how many it has left out" {
  var book = small_meeting()
  for number in 1..=8 { _ = add(edit book, "Friend {number}", "x") }
  tab = open_book(book)
  expect tab.count(css(".others li")) == 6 and tab.is_visible("And 2 more")
}
