import test_tabs { css, open_blank_tab, open_tab, wait }
import ./book { Trip }
import ./helpers {
  add, call, clock_near_end_of, days_ago, open_book, small_meeting, store_book, today,
}

with test_tabs

test "an address that isn't a screen offers the way back" {
  tab = open_tab("/nowhere")
  tab.click("Back to the list")
  expect tab.texts(css("nav [aria-current]")) == ["Missed"]
}

test "every screen fits a phone" {
  tab = open_tab("/")
  tab.resize(360, 740)
  for address in ["/", "/attendance", "/friends", "/friends/1", "/calls", "/book"] {
    tab.visit(address)
    expect not tab.overflows_horizontally(css("html"))
  }
}

test "the notice about a book that was set aside fits a phone" {
  tab = open_tab("/attendance")
  tab.resize(360, 740)
  tab.store(:unsent, "book", `{"book":`)
  tab.click("Theo Okafor")
  expect tab.is_visible("Erase it") and not tab.overflows_horizontally(css("html"))
}

test "today is the reader's own day, and not the day in UTC" {
  tab = open_blank_tab()
  tab.set_time_zone("Pacific/Honolulu")
  tab.visit("/")
  expect tab.texts(css(".eyebrow")) == ["Willow Run Friends Meeting · February 28, 2027"]
}

test "clicking and typing at random breaks nothing" {
  set_time_limit(240s)
  for address in ["/", "/attendance", "/friends/1", "/book"] {
    open_tab(address, browser: address).run_random_steps(40)
  }
}

test "whenever the date changes, the page has caught up two seconds later" {
  left = each(3s, 20s, 45s, 61s)
  with Clock = clock_near_end_of(today, left: left) {
    tab = open_tab("/")
    expect tab.texts(css(".eyebrow")) == ["Willow Run Friends Meeting · March 1, 2027"]
    wait(left + 2s)
    expect tab.texts(css(".eyebrow")) == ["Willow Run Friends Meeting · March 2, 2027"]
  }
}

test "a double click on any row's × removes that row and no other" {
  set_time_limit(240s)
  var meeting = small_meeting()
  ann = add(edit meeting, "Ann Lee", "xxxx....")
  for days in [10, 20, 30] {
    meeting.add_trip(ann, Trip { from: days_ago(days), to: days_ago(days) })
    call(edit meeting, ann, days)
  }

  tab = open_book(meeting)
  expect tab.bounding_box(css("main")).height > 0.0  // This gives the test a real layout.
  for (address, row) in [
    ("/calls", ".call"),
    ("/friends/{ann}", ".call"),
    ("/friends/{ann}", ".trip"),
  ] {
    for at in 0..3 {
      store_book(tab, meeting)
      tab.visit(address)
      var rows = tab.texts(css(row))
      tab.double_click(css("{row}:nth-child({at + 1}) button"))
      _ = rows.remove(at)
      expect tab.texts(css(row)) == rows and tab.count("Undo") == 1
    }
  }
}
