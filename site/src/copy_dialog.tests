// The dialog for a copy as a whole, with its two halves side by side.
import test_tabs { css }
import ./copy_helpers {
  exchange, looks_dangerous, no_undo, said_of_combining, said_of_replacing, tablet_and_phone,
}
import ./helpers {
  add, add_friend, ann, ask, book_on, choose_file, download_copy, gil, listed, on_sunday, press,
  remove, rename, store_book, take_back,
}

with test_tabs

test "a copy with the meeting's old name has nothing to combine, but replacing would change it" {
  tab = tablet_and_phone().0
  saved = download_copy(tab)
  tab.type("Name", "Elk Meeting")
  tab.press("enter")
  choose_file(tab, saved)
  expect said_of_combining(tab) == ["There’s nothing new in this copy."]
  expect said_of_replacing(tab) == ["The meeting’s name to change to Test Meeting", no_undo]
  expect looks_dangerous(tab)
}

test "a copy that only takes a request back counts nothing, and without a yes the request stays" {
  set_time_limit(120s)
  (tablet, phone) = tablet_and_phone()
  ask(phone, gil)
  exchange(tablet, phone)
  take_back(phone, gil)
  choose_file(tablet, download_copy(phone))
  expect said_of_combining(tablet) == [
    "There’s nothing new in this copy, apart from what’s asked here.",
    "Requests for no contact that the copy took back",
    "Yes, Gil Hartman took it back",
  ]
  expect said_of_replacing(tablet).is_empty()
  press(tablet, ["Combine the two"])
  expect tablet.is_visible("The two are combined.") and listed(tablet) == [ann]
}

test "two friends who were each given one name are asked about, and replacing would change both" {
  (tablet, phone) = tablet_and_phone()
  rename(tablet, ann, "Sam Reed")
  rename(phone, gil, "Sam Reed")
  choose_file(tablet, download_copy(phone))
  expect tablet.texts(css(".combining legend, .combining p")) == [
    "Is Sam Reed in this book the same person as Sam Reed in the copy?",
    "This book has the second as Gil Hartman.",
    "The books can’t be combined while two people would be called Sam Reed.",
  ]
  expect tablet.is_disabled("Combine the two")
  expect said_of_replacing(tablet) == ["2 friends to change", no_undo]
}

test "nothing is combined if another tab has added a namesake that this one hadn't heard of" {
  (tablet, phone) = tablet_and_phone()
  var later = book_on(tablet)
  _ = add(edit later, "Dee Moss", "")
  add_friend(phone, "Dee Moss")
  choose_file(tablet, download_copy(phone))
  store_book(tablet, later, is_heard: false)
  tablet.click("Combine the two")
  expect tablet.is_visible(
    "The book has just changed, so nothing was combined. Open the copy again."
  )
  expect book_on(tablet) == later and later.people.size == 4
}

test "bringing someone back is counted both for combining and for replacing" {
  (tablet, phone) = tablet_and_phone()
  remove(phone, gil)
  on_sunday(tablet, "28", [ann])
  choose_file(phone, download_copy(tablet))
  for half in [".combining li", ".replacing li"] {
    expect phone.texts(css(half)) == ["1 Sunday to change"]
  }

  phone.click("Bring back Gil Hartman")
  for half in [".combining li", ".replacing li"] {
    expect phone.texts(css(half)) == ["1 friend to add", "16 Sundays to change", "1 call to add"]
  }
}

test "a double click opens a copy once" {
  (button, notice) =
    each(("Combine the two", "The two are combined."), ("Replace the book", "The copy is open."))
  (tablet, phone) = tablet_and_phone()
  add_friend(phone, "Dee Moss")
  choose_file(tablet, download_copy(phone))
  tablet.double_click(button)
  expect tablet.is_visible(notice) and not tablet.screen().contains("just changed")
}
