import test_tabs { css, open_blank_tab, open_tab, wait }
import ./helpers { clock_near_end_of, today }

with test_tabs

test "an address that isn't a screen offers the way back" {
  tab = open_tab("/nowhere")
  tab.click("Back to the list")
  expect tab.texts(css("nav [aria-current]")) == ["Missed"]
}

test "every screen fits a phone" {
  tab = open_tab("/")
  tab.resize(360, 740)
  for address in ["/", "/attendance", "/friends", "/friends/1", "/calls", "/book"] {
    tab.visit(address)
    expect not tab.overflows_horizontally(css("html"))
  }
}

test "the notice about a book that was set aside fits a phone" {
  tab = open_tab("/attendance")
  tab.resize(360, 740)
  tab.store(:unsent, "book", `{"book":`)
  tab.click("Theo Okafor")
  expect tab.is_visible("Erase it") and not tab.overflows_horizontally(css("html"))
}

test "today is the reader's own day, and not the day in UTC" {
  tab = open_blank_tab()
  tab.set_time_zone("Pacific/Honolulu")
  tab.visit("/")
  expect tab.texts(css(".eyebrow")) == ["Willow Run Friends Meeting · February 28, 2027"]
}

test "clicking and typing at random breaks nothing" {
  set_time_limit(240s)
  for address in ["/", "/attendance", "/friends/1", "/book"] {
    open_tab(address, browser: address).run_random_steps(40)
  }
}

test "whenever the date changes, the page has caught up two seconds later" {
  left = each(3s, 20s, 45s, 61s)
  with Clock = clock_near_end_of(today, left: left) {
    tab = open_tab("/")
    expect tab.texts(css(".eyebrow")) == ["Willow Run Friends Meeting · March 1, 2027"]
    wait(left + 2s)
    expect tab.texts(css(".eyebrow")) == ["Willow Run Friends Meeting · March 2, 2027"]
  }
}
