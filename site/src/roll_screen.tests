import test_tabs { BrowserTab, css, open_tab, wait }
import ./book { Book }
import ./helpers { add, cards, clock_near_end_of, days_ago, open_book }

with test_tabs

// Ann has missed two Sundays, and yesterday's sheet hasn't been started.
fn open_roll() -> BrowserTab {
  var book = Book("Test")
  _ = add(edit book, "Cora Clerk", "xxxxxxx.", home: 1)
  _ = add(edit book, "Ann Lee", "xxxxx...")
  _ = add(edit book, "Zoë Young", "", home: 1)
  open_book(book, address: "/attendance")
}

fn is_ann_missed(tab: BrowserTab) -> Bool {
  tab.click("Missed")
  is_missed = cards(tab) == ["Ann Lee"]
  tab.back()
  is_missed
}

test "a half-done sheet is kept, but counts against nobody until it's finished" {
  tab = open_roll()
  expect tab.texts(css("h1")) == ["Sunday, February 28, 2027"]
  expect tab.is_disabled("Finish this Sunday")
  tab.click("Cora Clerk")
  tab.reload()
  expect tab.is_checked("Cora Clerk") and tab.is_visible("1 present") and not is_ann_missed(tab)

  tab.click("Finish this Sunday")
  expect is_ann_missed(tab)
  tab.click("Mark as unfinished")
  expect not is_ann_missed(tab)
}

test "a tick that was forgotten can be added afterward" {
  tab = open_roll()
  for step in ["Cora Clerk", "Finish this Sunday", "Earlier Sunday", "Ann Lee"] { tab.click(step) }
  expect tab.texts(css("h1")) == ["Sunday, February 21, 2027"]
  expect tab.is_visible("2 present") and not is_ann_missed(tab)
  tab.click("Ann Lee")
  expect is_ann_missed(tab)
}

test "a canceled meeting isn't an absence, and canceling by mistake loses no ticks" {
  tab = open_roll()
  for step in ["Cora Clerk", "Finish this Sunday", "Mark as canceled"] { tab.click(step) }
  expect tab.is_visible("Meeting was canceled") and not is_ann_missed(tab)
  tab.click("It was held after all")
  expect tab.is_checked("Cora Clerk")
}

test "a household's names are together, and a search ignores accents" {
  tab = open_roll()
  expect tab.texts(css(".roll span")) == ["Cora Clerk", "Zoë Young", "Ann Lee"]
  tab.type("Find a name", "zoe")
  expect tab.texts(css(".roll span")) == ["Zoë Young"]
  tab.type("Find a name", "zed")
  expect tab.is_visible("Nobody by that name is listed.")
}

test "a search finds a name whichever apostrophes and spaces are typed" {
  spellings = ["Pat O'Brien", "Pat\u{a0}O’Brien", "pat  o‘brien", "Pat \u{2003}OʼBrien"]
  var book = Book("Test")
  for name in ["Ann Lee", each(spellings)] { _ = add(edit book, name, "") }
  tab = open_book(book)
  for (address, found) in [("/attendance", ".roll span"), ("/friends", ".who a")] {
    tab.visit(address)
    for typed in spellings {
      tab.type(css("input[type=search]"), typed)
      expect tab.count(css(found)) == 1 and tab.has_text(css(found), "rien")
    }
  }
}

test "a Sunday that hasn't come can't be reached" {
  tab = open_tab("/attendance?sunday=2031-01-05")
  expect tab.texts(css("h1")) == ["Sunday, February 28, 2027"] and tab.is_disabled("Later Sunday")
}

test "two tabs can tick off the same Sunday" {
  first = open_roll()
  second = open_tab("/attendance")
  first.click("Cora Clerk")
  second.click("Ann Lee")
  first.click("Zoë Young")
  expect first.is_visible("3 present") and second.is_visible("3 present")
}

test "a sheet shows who was traveling on its own Sunday" {
  tab = open_tab("/attendance?sunday=2027-01-31")
  expect tab.texts(css(".roll label:has(small) span")) == ["Priya Raman"]
  tab.click("Earlier Sunday")
  expect tab.count(css(".roll small")) == 0
}

// A page test's date can't jump, as it does when a device wakes, so midnight stands in for that.
test "once it's Sunday, a tick goes on that day's sheet and not on last week's"
    with Clock = clock_near_end_of(days_ago(-5)) {
  tab = open_roll()
  expect tab.texts(css("h1")) == ["Sunday, February 28, 2027"]
  wait(7s)
  tab.click("Ann Lee")
  expect tab.is_visible("Mar 7, 2027: 1 present, unfinished")
}
