import test_tabs { BrowserTab, css }
import ./book { Book }
import ./helpers { add, open_book, small_meeting }

with test_tabs

fn names(tab: BrowserTab) -> List<Text> { tab.texts(css(".who > :first-child")) }

test "everyone is listed by last name, with their rhythm and how things stand" {
  var book = small_meeting()
  _ = add(edit book, "Ann Young", "xxxxx...", is_on_committee: true)
  _ = add(edit book, "Zed Abel", "x...x...x...")
  _ = add(edit book, "New Moon", "")
  book.set_no_contact(add(edit book, "Gil Hart", "x.x.x........"), true)
  tab = open_book(book, address: "/friends")
  expect tab.is_visible("5 listed, and 1 on the care committee")
  expect names(tab) == ["Zed Abel", "Cora Clerk", "Gil Hart", "New Moon", "Ann Young"]
  expect tab.texts(css(".who small")) == [
    "About once a month",
    "Nearly every week",
    "About every other week",
    "No rhythm yet",
    "Nearly every week",
  ]
  expect tab.texts(css("tbody td:nth-child(3)"))
    == ["February 7", "February 28", "January 3", "Not yet", "February 7"]
  expect tab.texts(css("tbody .badge"))
    == ["In their rhythm", "In their rhythm", "Asked for no contact", "Still learning", "Missed"]
}

test "each person has to have agreed, and have a name of their own" {
  tab = open_book(Book("Empty"), address: "/friends")
  expect tab.is_visible("Nobody is listed yet.")
  tab.click("Add a friend")
  tab.type("Name", "  ")
  tab.click("Add to the book")
  expect tab.is_visible("Give their name.")

  tab.type("Name", " Ann   Lee ")
  tab.click("Has agreed to be listed")
  tab.click("Add to the book")
  expect tab.is_visible("Ann Lee is in the book. Is there anyone else?") and tab.is_focused("Name")

  tab.type("Name", "ann lee")
  tab.click("Add to the book")
  expect tab.is_visible("Ann Lee is already in the book. If there are two, add an initial.")

  // Ann's agreement doesn't carry over to the next person.
  tab.type("Name", "Ben Lee")
  tab.click("Add to the book")
  expect tab.is_visible("The book is only for those who have agreed. Please ask them first.")
  tab.click("Close")
  expect names(tab) == ["Ann Lee"]
}

test "a friend can join a household that's already there" {
  tab = open_book(small_meeting(), address: "/friends")
  tab.click("Add a friend")
  tab.type("Name", "Carl Clerk")
  tab.type("Lives with", "Cora Clerk")
  tab.click("Serves on the care committee")
  tab.click("Has agreed to be listed")
  tab.click("Add to the book")
  expect tab.texts(css("dialog option")) == ["Nobody else in the book", "Cora and Carl Clerk"]
  tab.click("Close")
  expect tab.is_visible("2 listed, and 1 on the care committee")
}
