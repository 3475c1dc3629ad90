import test_tabs { BrowserTab, css, open_tab, wait }
import ./helpers { cards, clock_near_end_of, request, today, visit_friend }

with test_tabs

const pembertons = "Ruth and Amos Pemberton"

test "a call takes a household off the list, and Undo puts it back" {
  tab = open_tab("/")
  tab.click("Record a call to {pembertons}")
  expect tab.is_visible("If they stay away, they won’t be suggested for 6 weeks from that day.")
  tab.click("Save the call")
  expect cards(tab) == ["Theo Okafor", "June Satterthwaite"]
  expect tab.is_focused(css(".suggestions"))
  tab.click("Undo")
  expect cards(tab) == [pembertons, "Theo Okafor", "June Satterthwaite"]
}

test "after a message, they come back in a week, at the end, with whoever left it"
    with Clock = clock_near_end_of(today, left: 1m) {
  tab = open_tab("/")
  tab.click("Record a call to {pembertons}")
  tab.type("Who called", "Lucía Ferrer")
  tab.type("When", "2027-02-23")
  tab.type("What happened", "Left a message")
  expect tab.is_visible("If they stay away, they won’t be suggested for 1 week from that day.")
  tab.click("Save the call")
  expect not cards(tab).has(pembertons)

  // The page is left open past midnight.
  wait(62s)
  expect cards(tab) == ["Theo Okafor", "June Satterthwaite", pembertons]
  expect tab.texts(css(".caller strong")).last() == "Lucía Ferrer might call"
  expect tab.texts(css(".caller small")).last() == "Was last in touch on February 23"
}

test "a request for no contact outlasts the call's rest, and covers only who made it" {
  tab = open_tab("/")
  tab.click("Record a call to {pembertons}")
  tab.type("When", "2027-01-12")
  tab.click("Amos Pemberton asked not to be contacted again")
  tab.click("Save the call")
  expect not tab.is_visible("Undo")
  tab.reload()
  expect cards(tab) == ["Theo Okafor", "June Satterthwaite", "Ruth Pemberton"]
}

test "a call needs a day that has come, and a canceled form leaves nothing behind" {
  tab = open_tab("/")
  tab.click("Record a call to Theo Okafor")
  tab.type("When", "")
  tab.click("Save the call")
  expect tab.is_visible("Give the day of the call.")
  tab.type("When", "2027-03-02")
  tab.click("Theo Okafor asked not to be contacted again")
  tab.click("Save the call")
  expect tab.is_visible("That day hasn’t come yet.")

  tab.press("escape")
  tab.click("Record a call to Theo Okafor")
  expect tab.value("When") == "2027-03-01"
  expect not tab.is_checked("Theo Okafor asked not to be contacted again")
}

test "a call that's half written stays when its household leaves the list" {
  (tab, other) = (open_tab("/"), open_tab("/attendance"))
  tab.click("Record a call to Theo Okafor")
  tab.type("Note", "He would rather we didn’t call.")
  tab.click("Theo Okafor asked not to be contacted again")
  other.click("Theo Okafor")
  tab.click("Save the call")
  visit_friend(tab, "Theo Okafor")
  expect tab.is_visible("He would rather we didn’t call.")
  expect tab.is_checked(request)
}
