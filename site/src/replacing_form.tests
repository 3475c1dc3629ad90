// What the dialog says that replacing the book would do.
import test_tabs { css, open_tab }
import ./book { Book }
import ./copy_helpers { looks_dangerous, no_undo, said_of_replacing }
import ./counts_model { expect_true_counts }
import ./devices { add_friend, change, id, talk_with, tick }
import ./drifting { drifted }
import ./helpers {
  book_on, choose_copy, choose_file, download_copy, first_book, open_book, store_book,
}

with test_tabs

fn with_later_work(meeting: Book) -> Book {
  var later = copy meeting
  add_friend(edit later, 1, "Dee Moss")
  tick(edit later, 2, "Gil Hartman", 0)
  change(edit later, 3, it => it.record_call(talk_with(it, ["Ann Reed"])))
  later
}

test "an old copy has nothing to combine, but replacing says what it would erase" {
  set_time_limit(120s)
  meeting = first_book()
  tab = open_book(with_later_work(meeting))
  tab.resize(320, 640)
  choose_copy(tab, meeting)
  expect tab.is_visible("There’s nothing new in this copy.")
  expect said_of_replacing(tab)
    == ["1 friend to delete", "1 Sunday to change", "1 call to delete", no_undo]
  expect looks_dangerous(tab) and not tab.overflows_horizontally(css("dialog"))

  tab.click("Cancel")
  choose_file(tab, download_copy(tab))
  expect said_of_replacing(tab).is_empty() and not looks_dangerous(tab)
}

test "a copy that only adds is counted, with no warning" {
  var meeting = first_book()
  tab = open_book(meeting)
  add_friend(edit meeting, 1, "Dee Moss")
  tick(edit meeting, 2, "Dee Moss", -1)
  choose_copy(tab, meeting)
  expect said_of_replacing(tab) == ["1 friend to add", "1 Sunday to add"]
    and not looks_dangerous(tab)
}

test "everyone is deleted by a book that was started separately, even with the same names" {
  tab = open_book(first_book())
  choose_copy(tab, first_book())
  expect said_of_replacing(tab) == [
    "3 friends to add",
    "3 friends to delete",
    "20 Sundays to change",
    "1 call to add",
    "1 call to delete",
    no_undo,
  ]
}

test "nothing is counted while the sample is open" {
  tab = open_tab("/")
  choose_copy(tab, first_book())
  expect tab.is_visible("If you replace the book") and said_of_replacing(tab).is_empty()
}

test "a request that's kept isn't counted, and nor is a removal until it's undone" {
  meeting = first_book()
  var later = copy meeting
  change(edit later, 1, it => {
    it.set_no_contact(id(it, "Ann Reed"), true)
    it.remove_person(id(it, "Gil Hartman"))
  })

  tab = open_book(later)
  choose_copy(tab, meeting)
  expect said_of_replacing(tab).is_empty()
  tab.click("Bring back Gil Hartman")
  expect said_of_replacing(tab)
    == ["1 friend to add", "15 Sundays to change", "1 call to add", no_undo]
}

test "what another tab does while the dialog is open is counted too" {
  meeting = first_book()
  tab = open_book(meeting)
  choose_copy(tab, meeting)
  store_book(tab, with_later_work(meeting))
  expect said_of_replacing(tab).has("1 friend to delete")
}

test "if this tab hadn't heard of that, it replaces nothing" {
  meeting = first_book()
  later = with_later_work(meeting)
  tab = open_book(meeting)
  choose_copy(tab, meeting)
  store_book(tab, later, is_heard: false)
  tab.click("Replace the book")
  expect tab.is_visible("The book has just changed, so it wasn’t replaced. Open the copy again.")
  choose_copy(tab, meeting)
  expect said_of_replacing(tab).has("1 friend to delete")
  expect book_on(tab) == later
}

test "the dialog counts what its button then does" {
  set_time_limit(120s)
  (here, other) = drifted(u32(each(10..20)))
  tab = open_book(here)
  choose_copy(tab, other)
  lines = said_of_replacing(tab)
  expect looks_dangerous(tab) == lines.has(no_undo)
  tab.click("Replace the book")
  expect_true_counts(lines, lines.has(no_undo), here, book_on(tab))
}
