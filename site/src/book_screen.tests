import test_tabs { BrowserTab, css, open_tab }
import ./helpers {
  add, cards, choose_file, download_copy, open_book, request, small_meeting, visit_friend,
}

with test_tabs

test "a copy opens on another device as the same book" {
  saved = download_copy(open_tab("/"))
  phone = open_tab("/", browser: "phone")
  choose_file(phone, saved)
  expect phone.has_text(css("dialog"), "It lists 32 friends")
  phone.click("Replace the book")
  expect phone.count(css(".sample")) == 0 and download_copy(phone) == saved
}

test "an older copy doesn't undo a request for no contact" {
  tab = open_tab("/")
  saved = download_copy(tab)
  visit_friend(tab, "Theo Okafor")
  tab.click(request)
  choose_file(tab, saved)
  tab.click("Replace the book")
  tab.click("Missed")
  expect cards(tab) == ["Ruth and Amos Pemberton", "June Satterthwaite"]
}

// Takes a copy, and then has Theo ask for no contact under this name. Returns with the copy chosen.
fn choose_copy_from_before(new_name: Str) -> BrowserTab {
  var book = small_meeting()
  theo = add(edit book, "theo okafor", "xxxxxx....")
  tab = open_book(book)
  saved = download_copy(tab)
  tab.visit("/friends/{theo}")
  tab.click("Change details")
  tab.type("Name", new_name)
  tab.click("Save")
  tab.click(request)
  choose_file(tab, saved)
  tab
}

test "a request is carried over to a name whose capitals have since been corrected" {
  tab = choose_copy_from_before("Theo Okafor")
  expect tab.count(css("dialog .alert")) == 0
  tab.click("Replace the book")
  tab.click("Missed")
  expect tab.texts(css("h1")) == ["There’s nobody to call just now"]
}

test "a copy keeps its own requests, and the sample's aren't warned about" {
  var book = small_meeting()
  ann = add(edit book, "Ann", "xxxxxx....")
  book.set_no_contact(ann, true)
  saved = download_copy(open_book(book))
  phone = open_tab("/", browser: "phone")
  choose_file(phone, saved)
  expect phone.count(css("dialog .alert")) == 0
  phone.click("Replace the book")
  phone.visit("/friends/{ann}")
  expect phone.is_checked(request)
}

test "a file that isn't a book, or a copy that's declined, changes nothing" {
  other = download_copy(open_tab("/", browser: "phone"))
  tab = open_book(small_meeting())
  for contents in ["", `{}`, "name,date"] {
    choose_file(tab, contents.bytes)
    expect tab.is_visible("That file isn’t a copy of a book. Nothing was changed.")
  }

  choose_file(tab, other)
  tab.click("Cancel")
  expect tab.value("Name") == "Test Meeting"
}

test "the meeting can be renamed, but not to nothing" {
  tab = open_book(small_meeting(), address: "/book")
  for name in ["Elk Meeting", " "] {
    tab.type("Name", name)
    tab.press("enter")
  }

  tab.reload()
  expect tab.value("Name") == "Elk Meeting"
  tab.click("Start a new book")
  expect tab.has_text(css("dialog"), "This erases the book of Elk Meeting.")
}

test "the page explains the rule for a newcomer's long absence, and its limits" {
  tab = open_tab("/book")
  for phrase in [
    "fewer than eight gaps",
    "at least twice their next longest, plus three",
    "slow to notice",
    "suggested early",
  ] {
    expect tab.has_text(css(".explanation"), phrase)
  }
}

test "the page explains the visits that a season takes, and the limit of that" {
  tab = open_tab("/book")
  for phrase in ["at least three times between the two", "can still make a season"] {
    expect tab.has_text(css(".explanation"), phrase)
  }
}
