import test_tabs { css, open_tab }
import ./helpers { ann, cards, first_book, gil, listed, open_book, small_meeting, visit_friend }

with test_tabs

test "calls are listed newest first, by the day they were made" {
  tab = open_tab("/")
  visit_friend(tab, "Alice Moon")
  tab.click("Record a call")
  tab.type("When", "2027-02-01")
  tab.type("What happened", "Visited")
  tab.type("Note", " Tea and a long talk. ")
  tab.click("Save the call")
  expect tab.texts(css(".call .note")) == ["Tea and a long talk."]

  tab.click("Calls")
  expect tab.texts(css(".call strong")) == [
    "Walter Brinton",
    "Alice Moon",
    "Owen Tull",
    "Gil Hartman",
    "Ruth and Amos Pemberton",
    "Theo Okafor",
  ]
  expect tab.texts(css(".call small"))[..2]
    == ["Feb 17, 2027 · Lucía Ferrer · Spoke with them", "Feb 1, 2027 · Someone else · Visited"]
}

test "removing a call puts its household back on the list, until that's undone" {
  tab = open_tab("/calls")
  tab.click("Remove the call to Walter Brinton on Feb 17, 2027")
  tab.click("Missed")
  expect cards(tab).has("Walter Brinton")
  tab.click("Undo")
  expect not cards(tab).has("Walter Brinton")
}

test "no call is offered for someone who asked for no contact" {
  tab = open_tab("/")
  visit_friend(tab, "Gil Hartman")
  expect tab.count(css(".call")) == 1 and not tab.is_visible("Record a call")
}

test "a book with no calls says how to record one" {
  tab = open_book(small_meeting(), address: "/calls")
  expect tab.is_visible("No calls yet. Record one from the list, or from a friend’s page.")
}

test "a call from the list is the suggested caller's, and is on the page of everyone it was for" {
  tab = open_tab("/")
  tab.click("Record a call to Ruth and Amos Pemberton")
  tab.click("Save the call")
  visit_friend(tab, "Amos Pemberton")
  expect tab.texts(css(".call small"))
    == ["Mar 1, 2027 · Hannah Yarnall · Spoke with them", "Apr 29, 2026 · Hannah Yarnall · Visited"]
}

test "once the committee's only member is removed, her card is someone else's and nobody can call" {
  tab = open_book(first_book())
  helpers.remove(tab, "Cora Clerk")
  tab.click("Calls")
  expect tab.texts(css(".call strong, .call small"))
    == [gil, "Dec 1, 2026 · Someone else · Sent a card or a note"]
  expect listed(tab) == [gil, ann]
  expect tab.texts(css(".caller strong")) == List.filled(2, "No caller to suggest")
  expect tab.texts(css(".caller small"))
    == List.filled(2, "Nobody on the care committee is free to call")
}
