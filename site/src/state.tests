import test_tabs { css, open_tab }
import ./book { Trip }
import ./helpers { add, call, days_ago, open_book, open_copy, small_meeting }

with test_tabs

// Each of these books gives its second person, and its one call, the same id.
fn meeting_with(name: Str) -> (Book, PersonId) {
  var meeting = small_meeting()
  id = add(edit meeting, name, "xxxxxx....")
  call(edit meeting, id, 100)
  (meeting, id)
}

test "Undo doesn't give one book's travel to someone in another" {
  var (meeting, ann) = meeting_with("Ann")
  meeting.add_trip(ann, Trip { from: days_ago(30), to: days_ago(-30) })
  tab = open_book(meeting, address: "/friends/{ann}")
  tab.click(css(".trip button"))
  open_copy(tab, meeting_with("Ben").0)
  tab.click("Undo")
  tab.click("Missed")
  expect tab.texts(css(".suggestion h2")) == ["Ben"]
}

test "agreeing to remove someone doesn't erase a person in a book that's since been opened" {
  (meeting, ann) = meeting_with("Ann")
  tab = open_book(meeting, address: "/friends/{ann}")
  tab.click("Remove from the book")
  open_copy(open_tab("/"), meeting_with("Ben").0)
  tab.click("Remove")
  tab.click("Missed")
  expect tab.texts(css(".suggestion h2")) == ["Ben"]
}
