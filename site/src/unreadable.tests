import test_tabs { css, open_tab }
import ./helpers { choose_file, open_book, small_meeting }

with test_tabs

test "a saved book that can't be read is owned up to, and can be rescued" {
  tab = open_tab("/")
  tab.store(:unsent, "book", `{"book":`)
  tab.reload()
  tab.click("Download what was saved")
  expect tab.downloads().map(file => file.text()) == [`{"book":`]
}

test "a book that can't be read can still be rescued after a tick in the sample" {
  tab = open_tab("/attendance")
  tab.store(:unsent, "book", `{"book":`)
  tab.click("Theo Okafor")
  expect tab.is_visible("Download what was saved")
}

test "a rescued book opens as a copy, once it can be read" {
  tab = open_book(small_meeting())
  whole = tab.stored(:unsent, "book") else panic("the book was saved")
  tab.store(:unsent, "book", whole + "!")
  tab.click("Download what was saved")
  choose_file(tab, tab.downloads()[0].text().replace("!", "").bytes)
  expect tab.texts(css("dialog h2")) == ["Open this copy of Test Meeting?"]
}

type FirstChange = tick | rename | new_book | open_copy

test "no change puts a book that can't be read out of reach, in this tab or another" {
  (tab, other) = (open_tab("/book"), open_tab("/"))
  tab.store(:unsent, "book", `{"book":`)
  match each(FirstChange.all) {
    :tick => for step in ["Attendance", "Theo Okafor"] { tab.click(step) }
    :rename => {
      tab.type("Name", "Elk Meeting")
      tab.press("enter")
    }
    :new_book => {
      tab.click("Start a new book")
      tab.type("The meeting’s name", "Elk Meeting")
      tab.click("Start")
    }
    :open_copy => helpers.open_copy(tab, small_meeting())
  }

  expect tab.stored(:unsent, "book") != `{"book":`
  for it in [tab, other, open_tab("/")] {
    it.click("Download what was saved")
    expect it.downloads().last()?.text() == `{"book":`
  }
}

test "a book that was set aside is erased only after a question" {
  tab = open_tab("/attendance")
  tab.store(:unsent, "book", `{"book":`)
  for step in ["Theo Okafor", "Erase it", "Cancel"] { tab.click(step) }
  expect tab.is_visible("Download what was saved")
  for step in ["Erase it", "Erase"] { tab.click(step) }
  expect not tab.is_visible("Download what was saved") and tab.stored_keys(:unsent) == ["book"]
}
