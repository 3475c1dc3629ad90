import test_tabs { css, open_tab }

with test_tabs

// This is the example in README.md.
test "a meeting starts its own book, fills in six Sundays, and makes its first call" {
  tab = open_tab("/")
  tab.click("Start your own book")
  expect tab.is_disabled("Start")
  tab.type("The meeting’s name", "Elk Meeting")
  tab.click("Start")
  expect tab.texts(css(".eyebrow, h1"))
    == ["Elk Meeting · March 1, 2027", "The book is just beginning"]
  expect tab.count(css(".sample")) == 0 and tab.count(css(".steps .done")) == 0

  tab.click("Add the friends")
  tab.click("Add a friend")
  for name in ["Ann Lee", "Ben Ray"] {
    tab.type("Name", name)
    if name == "Ben Ray" { tab.click("Serves on the care committee") }
    tab.click("Has agreed to be listed")
    tab.click("Add to the book")
  }

  tab.click("Close")
  tab.click("Missed")
  expect tab.count(css(".steps .done")) == 2
  tab.click("Take attendance for February 28")
  for weeks_ago in 0..6 {
    if weeks_ago >= 3 { tab.click("Ann Lee") }
    for step in ["Ben Ray", "Finish this Sunday", "Earlier Sunday"] { tab.click(step) }
  }

  tab.visit("/")
  expect tab.texts(css("h1, .suggestion h2, .caller strong"))
    == ["One household might welcome a call", "Ann Lee", "Ben Ray might call"]
  expect not tab.is_visible("Take attendance for February 28")
  expect tab.texts(css(".reason")) == [
    "Usually comes nearly every week. Last with us on February 7, and has missed 3 meetings since.",
  ]

  for step in ["Record a call to Ann Lee", "Save the call"] { tab.click(step) }
  expect tab.texts(css("h1")) == ["There’s nobody to call just now"]
  tab.click("Calls")
  expect tab.texts(css(".call strong, .call small"))
    == ["Ann Lee", "Mar 1, 2027 · Ben Ray · Spoke with them"]
}

test "thinking better of a new book keeps the sample" {
  tab = open_tab("/")
  tab.click("Start your own book")
  tab.type("The meeting’s name", "Elk Meeting")
  tab.press("escape")
  expect tab.count(css(".sample")) == 1 and tab.count(css(".suggestion")) == 3
}
