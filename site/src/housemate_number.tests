import test_tabs { BrowserTab, css, open_tab }
import ./book { Book }
import ./devices { id }
import ./helpers {
  add, add_friend, ann, ask, edit_friend, every_sunday, gil, listed, meeting_of, on_sunday,
  open_book, remove, set_phone, take_back, until_january_24, visit_friend,
}

with test_tabs

const ben = "Ben Hartman"
const try_ann = "Try Ann Reed, who lives there: 555-0101"
const try_ben = "Try Ben Hartman, who lives there: 555-0102"

// Gil, who is missed and has no number, lives with Ann.
fn gil_at_home(ann_came: Str = every_sunday, has_ben: Bool = false) -> Book {
  var book = meeting_of([])
  set_phone(edit book, id(book, "Cora Clerk"), "555-0100")
  _ = add(edit book, gil, until_january_24, home: 1)
  set_phone(edit book, add(edit book, ann, ann_came, home: 1), "555-0101")
  if has_ben {
    set_phone(edit book, add(edit book, ben, every_sunday, home: 1), "555-0102")
  }

  book
}

// Returns each offer, and then each of someone's own numbers, and checks what their links dial.
fn numbers(tab: BrowserTab) -> List<Text> {
  for number in tab.texts(css("a[href^='tel:']")) {
    expect tab.attribute(css("a", text: number), "href")?.percent_decode() == "tel:{number}"
  }

  offers = tab.texts(css(".housemate-number"))
  expect tab.count(css(".housemate-number a[href^='tel:']")) == offers.size
  offers + tab.texts(css(".phone, .facts > a"))
}

fn on_cards(tab: BrowserTab) -> List<Text> {
  tab.visit("/")
  numbers(tab)
}

fn on_page(tab: BrowserTab, name: Str) -> List<Text> {
  visit_friend(tab, name)
  numbers(tab)
}

// Gil alone is listed, with Cora to call, and his card and his page both show just these numbers.
fn expect_for_gil(tab: BrowserTab, expected: List<Text>) {
  expect listed(tab) == [gil] and tab.texts(css(".caller strong")) == ["Cora Clerk might call"]
  expect numbers(tab) == expected
  expect on_page(tab, gil) == expected
}

test "Gil's card and his page offer Ann's number" {
  expect_for_gil(open_book(gil_at_home()), [try_ann])
}

test "the offer fits a phone, even with a long name and a long number" {
  set_time_limit(120s)
  tab = open_book(gil_at_home())
  tab.resize(360, 740)
  for is_long in [false, true] {
    if is_long {
      edit_friend(tab, ann, "Phone", "(610) 555-0101 in the daytime, or (610) 555-0199 after six")
      edit_friend(tab, ann, "Name", "Ann " + "Satterthwaite".repeat(4))
    }

    expect on_cards(tab).size == 1 and not tab.overflows_horizontally(css("html"))
    expect on_page(tab, gil).size == 1 and not tab.overflows_horizontally(css("html"))
  }
}

test "a number of his own is the only one shown, until it's cleared" {
  tab = open_book(gil_at_home())
  edit_friend(tab, gil, "Phone", "555-0109")
  expect_for_gil(tab, ["555-0109"])
  edit_friend(tab, gil, "Phone", "")
  expect_for_gil(tab, [try_ann])
}

test "the housemate who came most recently is offered, and a tie goes by alphabet" {
  tab = open_book(gil_at_home(has_ben: true))
  expect_for_gil(tab, [try_ann])
  on_sunday(tab, "28", [ann])
  expect_for_gil(tab, [try_ben])
  for day in ["21", "28"] { on_sunday(tab, day, [ben]) }
  expect_for_gil(tab, [try_ann])
}

test "a housemate who has never come is offered only if no other has a number" {
  tab = open_book(gil_at_home())
  edit_friend(tab, ann, "Phone", "")
  expect_for_gil(tab, [])

  add_friend(tab, "Dee Moss", lives_with: "Gil Hartman and Ann Reed", phone: "555-0104")
  expect_for_gil(tab, ["Try Dee Moss, who lives there: 555-0104"])
  edit_friend(tab, ann, "Phone", "555-0101")
  expect_for_gil(tab, [try_ann])
}

test "a shared card offers a number only if nobody on it has one, and then once" {
  tab = open_book(gil_at_home(ann_came: until_january_24, has_ben: true))
  expect listed(tab) == ["Gil Hartman and Ann Reed"] and on_cards(tab) == ["555-0101"]
  expect on_page(tab, gil) == [try_ben]
  edit_friend(tab, ann, "Phone", "")
  expect listed(tab) == ["Gil Hartman and Ann Reed"] and on_cards(tab) == [try_ben]
}

test "a housemate who's traveling is offered, but not one who has moved out" {
  tab = open_book(gil_at_home())
  visit_friend(tab, ann)
  tab.click("Add travel")
  tab.type("First day", "2027-03-01")
  tab.type("Last day", "2027-03-10")
  tab.click("Save the travel")
  expect tab.has_text(css(".facts"), "Traveling")
  expect_for_gil(tab, [try_ann])
  edit_friend(tab, ann, "Lives with", "Nobody else in the book")
  expect_for_gil(tab, [])
}

test "a call that's recorded from the card is only for Gil" {
  tab = open_book(gil_at_home())
  for step in ["Record a call to Gil Hartman", "Save the call"] { tab.click(step) }
  expect listed(tab).is_empty()
  expect on_page(tab, gil) == [try_ann] and tab.count(css(".call")) == 1
  expect on_page(tab, ann) == ["555-0101"] and tab.count(css(".call")) == 0
}

test "a request for no contact keeps a housemate's number off the card and the page" {
  tab = open_book(gil_at_home(has_ben: true))
  ask(tab, ann)
  expect_for_gil(tab, [try_ben])
  ask(tab, ben)
  expect_for_gil(tab, [])
  take_back(tab, ann)
  expect_for_gil(tab, [try_ann])
}

test "the page of someone who asked for no contact offers no way to call them" {
  tab = open_book(gil_at_home(has_ben: true))
  for name in [gil, ann] {
    expect on_page(tab, name).size == 1
    ask(tab, name)
    expect on_page(tab, name).is_empty()
  }
}

test "a card that's open follows what another tab does to the housemates" {
  tab = open_book(gil_at_home(has_ben: true))
  other = open_tab("/")
  expect numbers(tab) == [try_ann]
  ask(other, ann)
  expect numbers(tab) == [try_ben]
  remove(other, ben)
  expect numbers(tab).is_empty()
}
