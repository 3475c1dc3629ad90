import test_tabs { BrowserTab, css, open_tab }
import ./book { Book }
import ./helpers {
  add, add_friend, ask, first_book, gil, listed, open_book, request, small_meeting, visit_friend,
}

with test_tabs

test "a friend's page says what's unusual for them, and draws each year since they first came" {
  var book = small_meeting()
  ann = add(edit book, "Ann", "x.x.x.x.x.x.x..")
  tab = open_book(book, address: "/friends/{ann}")
  expect tab.texts(css(".history h2, .reason")) == [
    "Usually comes about every other week.",
    "Last with us on February 14, and has missed 2 meetings since. For them, it’s unusual to miss 5 in a row.",
  ]

  // She came on November 22 and December 6 and 20, and then four times from January 3.
  expect tab.texts(css(".year")) == ["2026", "2027"]
  expect tab.count(css(".years > :nth-child(2) .stroke-present")) == 3
  expect tab.attribute(css(".years > :nth-child(4) > :first-child"), "data-tip")
    == "Jan 3, 2027: Present"
  expect tab.count(css(".years > :nth-child(4) .stroke-present")) == 4
}

test "a newcomer who came back after a year, and then stopped, is listed after three meetings" {
  for (missed, expected) in [(2, List<Text>()), (3, ["Nan"]), (60, ["Nan"])] {
    var book = Book("Test")
    _ = add(edit book, "Cora", "x".repeat(120))
    nan = add(edit book, "Nan", "x" + ".".repeat(52) + "xxxxxxx" + ".".repeat(missed))
    tab = open_book(book)
    expect listed(tab) == expected

    tab.visit("/friends/{nan}")
    expect tab.has_text(css(".facts"), if missed < 3 { "In their rhythm" } else { "Missed" })
    expect tab.texts(css(".history h2")) == ["Usually comes nearly every week."]
    expect tab.has_text(css(".reason"), "For them, it’s unusual to miss 3 in a row.")

    // Her year away is still drawn as Sundays when she wasn't there.
    expect tab.count(css(".years .stroke-absent")) == (if missed < 3 { 52 + missed } else { 52 })
    expect tab.count(css(".years .stroke-missed")) == (if missed < 3 { 0 } else { missed })

    tab.click(request)
    expect listed(tab).is_empty()
    tab.close()
  }
}

test "a request for no contact hides their number, and is taken back only on purpose" {
  tab = open_tab("/")
  tab.click("More about Theo Okafor")
  expect tab.is_visible("(610) 555-0108") and tab.count(css(".years .stroke-missed")) == 14
  tab.click(request)
  expect not tab.is_visible("(610) 555-0108") and tab.count(css(".years .stroke-missed")) == 0

  tab.click(request)
  tab.click("Cancel")
  expect tab.is_checked(request) and not listed(tab).has("Theo Okafor")

  visit_friend(tab, "Theo Okafor")
  tab.click(request)
  tab.click("Yes, they have")
  expect listed(tab).has("Theo Okafor")
}

test "a newcomer's page says that a housemate has asked for no contact, and so does his own" {
  tab = open_book(first_book())
  add_friend(tab, "Dee Moss", lives_with: gil)
  ask(tab, gil)
  expect tab.texts(css(".reason")) == [
    "Last with us on January 24, and has missed 5 meetings since. They won’t be suggested for a call.",
  ]

  visit_friend(tab, "Dee Moss")
  expect tab.texts(css(".facts > span, .history h2, .reason")) == [
    "Still learning",
    "Lives with Gil Hartman (asked for no contact)",
    "Hasn’t come often enough yet to show a rhythm.",
    "Not ticked off yet. A rhythm takes 3 visits to learn.",
  ]
}

test "someone who moves in joins that household's place on the list" {
  tab = open_tab("/")
  visit_friend(tab, "Theo Okafor")
  tab.click("Change details")
  tab.type("Lives with", "Ruth and Amos Pemberton")
  tab.click("Save")
  expect tab.has_text(css(".facts"), "Lives with Ruth Pemberton, Amos Pemberton")

  // Saving the form again, unchanged, leaves him there.
  tab.click("Change details")
  tab.click("Save")
  expect listed(tab) == ["Ruth Pemberton, Amos Pemberton, and Theo Okafor", "June Satterthwaite"]
}

test "a form that was open in another tab doesn't undo a request for no contact" {
  (first, second) = (open_tab("/"), open_tab("/"))
  for tab in [first, second] { visit_friend(tab, "Theo Okafor") }
  first.click("Change details")
  first.type("Name", "Theodore Okafor")
  second.click(request)
  first.click("Save")
  expect first.is_checked(request) and second.texts(css("h1")) == ["Theodore Okafor"]
}

test "removing someone asks first, and then their page is gone" {
  tab = open_tab("/")
  visit_friend(tab, "Theo Okafor")
  address = tab.address()
  tab.click("Remove from the book")
  tab.click("Cancel")
  tab.click("Remove from the book")
  tab.click("Remove")
  expect tab.is_visible("31 listed, and 3 on the care committee")
  tab.visit(address)
  expect tab.is_visible("The book has no such page")
}

test "correcting a phone number doesn't split a household that was joined in another tab" {
  var book = small_meeting()
  (ann, ben) = (add(edit book, "Ann", "xxxx..."), add(edit book, "Ben", "xxxx..."))
  (first, second) = (open_book(book, address: "/friends/{ann}"), open_tab("/friends/{ben}"))
  for tab in [first, second] { tab.click("Change details") }
  second.type("Lives with", "Ann")
  second.click("Save")
  first.type("Phone", "610-555-0199")
  first.click("Save")
  expect listed(first) == ["Ann and Ben"]
}

type Field = name | phone | home | committee

fn fill_in(tab: BrowserTab, field: Field) {
  match field {
    :name => tab.type("Name", "Anne")
    :phone => tab.type("Phone", "610-555-0199")
    :home => tab.type("Lives with", "Cora Clerk")
    :committee => tab.click("Serves on the care committee")
  }
}

test "when two tabs change someone's details at once, both changes are kept" {
  set_time_limit(120s)
  (mine, theirs) = (each(Field.all), each(Field.all))
  var book = small_meeting()
  ann = add(edit book, "Ann", "xxxx")
  (first, second) = (open_book(book, address: "/friends/{ann}"), open_tab("/friends/{ann}"))
  for (tab, field) in [(first, mine), (second, theirs)] {
    tab.click("Change details")
    fill_in(tab, field)
  }

  for tab in [second, first] { tab.click("Save") }
  shown = ["Anne", "610-555-0199", "Lives with Cora Clerk", "Care committee"]
  for field in Field.all {
    expect first.has_text(css(".heading"), shown[Int(field)]) == (field == mine or field == theirs)
  }
}
