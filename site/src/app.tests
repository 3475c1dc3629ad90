import test_tabs { css, open_tab }

with test_tabs

test "an address that isn't a screen offers the way back" {
  tab = open_tab("/nowhere")
  tab.click("Back to the list")
  expect tab.texts(css("nav [aria-current]")) == ["Missed"]
}
