import json
import test_tabs { css, open_tab }
import ./book { Book, Trip }
import ./devices { id }
import ./helpers { cards, days_ago, first_book, listed, open_book, visit_friend }

with test_tabs

test "travel that's announced late takes those Sundays out of an absence" {
  tab = open_tab("/")
  visit_friend(tab, "Ruth Pemberton")
  tab.click("Add travel")
  tab.type("First day", "2027-01-17")
  tab.type("Last day", "2027-02-14")
  tab.type("Where or why", "Ohio")
  tab.click("Amos Pemberton is going too")
  tab.click("Save the travel")
  expect tab.texts(css(".trip strong, .trip small")) == ["Jan 17, 2027 to Feb 14, 2027", "Ohio"]
  expect tab.has_text(css(".reason"), "and has missed 2 meetings since")
  tab.visit("/")
  expect cards(tab) == ["Theo Okafor", "June Satterthwaite"]
}

test "travel needs both of its days, in order" {
  tab = open_tab("/")
  visit_friend(tab, "Theo Okafor")
  tab.click("Add travel")
  tab.click("Save the travel")
  expect tab.is_visible("Give both days.")
  tab.type("Last day", "2027-02-28")
  tab.click("Save the travel")
  expect tab.is_visible("The last day can’t come before the first.")
  tab.click("Cancel")
  expect tab.count(css(".trip")) == 0
}

test "removing travel makes its Sundays count, until that's undone" {
  tab = open_tab("/")
  visit_friend(tab, "Priya Raman")
  tab.click("Remove the travel from Jan 31, 2027 to Mar 21, 2027")
  expect tab.texts(css(".facts .badge")) == ["Missed"]
  tab.click("Undo")
  expect tab.texts(css(".facts .badge")) == ["Traveling"]
}

test "a double click removes just that trip, and its one notice says which" {
  set_time_limit(120s)
  var meeting = first_book()
  gil = id(meeting, "Gil Hartman")
  meeting.add_trip(gil, Trip { from: days_ago(34), to: days_ago(1) })
  meeting.add_trip(gil, Trip { from: days_ago(-61), to: days_ago(-69) })
  tab = open_book(meeting, address: "/friends/{gil}")
  (may, winter) = ("May 1, 2027 to May 9, 2027", "Jan 26, 2027 to Feb 28, 2027")

  // With a layout, the second click lands on the row that has moved up.
  expect tab.bounding_box("Remove the travel from {may}").height > 0.0
  tab.double_click("Remove the travel from {may}")
  expect tab.texts(css(".trip strong")) == [winter]
  expect tab.count("Undo") == 1 and tab.is_visible("The travel from {may} is removed.")
  tab.click("Undo")
  expect tab.texts(css(".trip strong")) == [may, winter] and listed(tab) == ["Ann Reed"]
}

test "a trip that a mended file has twice is shown once" {
  var meeting = first_book()
  gil = id(meeting, "Gil Hartman")
  for note in ["Ohio", "Iowa"] {
    meeting.add_trip(gil, Trip { from: days_ago(9), to: days_ago(1), note })
  }

  mended = json.decode<Book>(json.encode(meeting).replace("Iowa", "Ohio"))
  expect open_book(mended, address: "/friends/{gil}").texts(css(".trip small")) == ["Ohio"]
}

test "a housemate who stays home is still missed" {
  tab = open_tab("/")
  visit_friend(tab, "Ruth Pemberton")
  tab.click("Add travel")
  tab.type("Last day", "2027-03-10")
  tab.click("Save the travel")
  tab.visit("/")
  expect cards(tab).first() == "Amos Pemberton"
}
