import test_tabs { css, open_tab }

with test_tabs

test "an address that isn't a screen offers the way back" {
  tab = open_tab("/nowhere")
  tab.click("Back to the list")
  expect tab.texts(css("nav [aria-current]")) == ["Missed"]
}

test "every screen fits a phone" {
  tab = open_tab("/")
  tab.resize(360, 740)
  for address in ["/", "/attendance", "/friends", "/friends/1", "/calls", "/book"] {
    tab.visit(address)
    expect not tab.overflows_horizontally(css("html"))
  }
}
