import test_tabs { css, open_tab }
import ./helpers { visit_friend }

with test_tabs

test "travel that's announced late takes those Sundays out of an absence" {
  tab = open_tab("/")
  visit_friend(tab, "Ruth Pemberton")
  tab.click("Add travel")
  tab.type("First day", "2027-01-17")
  tab.type("Last day", "2027-02-14")
  tab.type("Where or why", "Ohio")
  tab.click("Amos Pemberton is going too")
  tab.click("Save the travel")
  expect tab.texts(css(".trip strong, .trip small")) == ["Jan 17, 2027 to Feb 14, 2027", "Ohio"]
  expect tab.has_text(css(".reason"), "and has missed 2 meetings since")
  tab.visit("/")
  expect tab.texts(css(".suggestion h2")) == ["Theo Okafor", "June Satterthwaite"]
}

test "travel needs both of its days, in order" {
  tab = open_tab("/")
  visit_friend(tab, "Theo Okafor")
  tab.click("Add travel")
  tab.click("Save the travel")
  expect tab.is_visible("Give both days.")
  tab.type("Last day", "2027-02-28")
  tab.click("Save the travel")
  expect tab.is_visible("The last day can’t come before the first.")
  tab.click("Cancel")
  expect tab.count(css(".trip")) == 0
}

test "removing travel makes its Sundays count, until that's undone" {
  tab = open_tab("/")
  visit_friend(tab, "Priya Raman")
  tab.click("Remove the travel from Jan 31, 2027 to Mar 21, 2027")
  expect tab.texts(css(".facts .badge")) == ["Missed"]
  tab.click("Undo")
  expect tab.texts(css(".facts .badge")) == ["Traveling"]
}

test "a housemate who stays home is still missed" {
  tab = open_tab("/")
  visit_friend(tab, "Ruth Pemberton")
  tab.click("Add travel")
  tab.type("Last day", "2027-03-10")
  tab.click("Save the travel")
  tab.visit("/")
  expect tab.texts(css(".suggestion h2")).first() == "Amos Pemberton"
}
