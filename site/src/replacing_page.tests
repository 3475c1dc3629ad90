// What becomes of people's wishes when a copy replaces the book, as it's seen on the page.
import json
import test_tabs { BrowserTab, css, open_tab }
import ./book { Book, PersonId }
import ./helpers {
  add, add_friend, ask, book_on, choose_file, download_copy, has_asked, listed, meeting_of,
  old_book, open_book, open_old_book, remove, rename, request, take_back, until_january_24,
}

with test_tabs

// Returns a tab in which Gil and Ann are listed, and a copy of its book.
fn begin() -> (BrowserTab, List<u8>) {
  tab = open_book(meeting_of(["Gil Hartman", "Ann Reed"]))
  (tab, download_copy(tab))
}

// Returns the warnings that were given.
fn restore(tab: BrowserTab, file: [u8]) -> ignorable List<Text> {
  choose_file(tab, file)
  warnings = tab.texts(css("dialog .alert"))
  tab.click("Replace the book")
  warnings
}

fn warning_of(name: Str) -> Text {
  "{name} asked not to be contacted, but this copy has nobody by that name. If they’re in it under another, mark their request again on their page."
}

test "a request follows its maker through a change of name" {
  (tab, a) = begin()
  ask(tab, "Gil Hartman")
  rename(tab, "Gil Hartman", "Gilbert Hartman")
  warnings = restore(tab, a)
  expect listed(tab) == ["Ann Reed"]
  expect has_asked(tab, "Gil Hartman") and warnings.is_empty()
}

test "a son's request reaches him, and not his father, whose name he has taken" {
  tab = open_book(meeting_of(["Gil Hartman", "Ann Reed", "Gil Hartman Jr."]))
  a = download_copy(tab)
  rename(tab, "Gil Hartman", "Gil Hartman Sr.")
  rename(tab, "Gil Hartman Jr.", "Gil Hartman")
  ask(tab, "Gil Hartman")
  expect restore(tab, a).is_empty()
  expect has_asked(tab, "Gil Hartman Jr.") and not has_asked(tab, "Gil Hartman")
  expect listed(tab) == ["Gil Hartman", "Ann Reed"]
}

test "nor does it go to his father in a copy without him, and the page says so" {
  (tab, a) = begin()
  rename(tab, "Gil Hartman", "Gil Senior")
  add_friend(tab, "Gil Hartman")
  ask(tab, "Gil Hartman")
  for _ in 0..2 {
    expect restore(tab, a) == [
      "Gil Hartman asked not to be contacted. If they’re the Gil Hartman in this copy, mark their request again on their page.",
    ]
    expect listed(tab) == ["Gil Hartman", "Ann Reed"]
  }
}

test "a request outlasts a copy without its maker, here or in a fresh browser" {
  var meeting = meeting_of(["Ann Reed"])
  z = download_copy(open_book(meeting))
  _ = add(edit meeting, "Gil Hartman", until_january_24)
  var tab = open_book(meeting)
  a = download_copy(tab)
  ask(tab, "Gil Hartman")
  expect restore(tab, z) == [warning_of("Gil Hartman")]
  tab.reload()
  if each(false, true) {
    between = download_copy(tab)
    tab = open_tab("/", browser: "fresh")
    restore(tab, between)
  }

  expect restore(tab, a).is_empty()
  expect has_asked(tab, "Gil Hartman") and listed(tab) == ["Ann Reed"]
}

test "a request that was taken back isn't remembered" {
  (tab, a) = begin()
  ask(tab, "Gil Hartman")
  take_back(tab, "Gil Hartman")
  restore(tab, a)
  expect listed(tab) == ["Gil Hartman", "Ann Reed"]
}

test "the sample's Gil Hartman never gives his request to a real one" {
  a = begin().1
  tab = open_tab("/", browser: "fresh")
  others = [download_copy(tab), download_copy(open_book(meeting_of([])))]
  for file in others[..each(0..=2)] { restore(tab, file) }
  restore(tab, a)
  expect listed(tab) == ["Gil Hartman", "Ann Reed"]
}

test "starting a new book forgets everything" {
  (tab, a) = begin()
  ask(tab, "Gil Hartman")
  remove(tab, "Ann Reed")
  for step in ["The book", "Start a new book"] { tab.click(step) }
  tab.type("The meeting’s name", "Elk Meeting")
  tab.click("Erase and start")
  expect restore(tab, a).is_empty()
  expect listed(tab) == ["Gil Hartman", "Ann Reed"]
}

test "nor does someone who was added to the sample give theirs away" {
  tab = open_tab("/", browser: "fresh")
  add_friend(tab, "Ann Reed")
  ask(tab, "Ann Reed")
  restore(tab, begin().1)
  expect listed(tab) == ["Gil Hartman", "Ann Reed"]
}

test "a request waits for a namesake, even through the sample, and they can take it back" {
  tab = begin().0
  ask(tab, "Gil Hartman")
  restore(tab, download_copy(open_tab("/", browser: "fresh")))
  other = json.encode(meeting_of(["GIL HARTMAN"]))
  restore(tab, other)
  expect has_asked(tab, "GIL HARTMAN")
  take_back(tab, "GIL HARTMAN")
  for file in [json.encode(meeting_of([])), other] { expect restore(tab, file).is_empty() }
  expect listed(tab) == ["GIL HARTMAN"]
}

test "a book from before identities is followed through a new copy, made here or elsewhere" {
  saved = old_book(["Cora Clerk", "Gil Hartman", "Ann Reed"])
  tab = open_old_book(saved)
  a = download_copy(open_old_book(saved, browser: each("desk", "phone")))
  ask(tab, "Gil Hartman")
  rename(tab, "Gil Hartman", "Gilbert Hartman")
  expect restore(tab, a).is_empty() and listed(tab) == ["Ann Reed"]
}

test "someone with a curly apostrophe is still the person whom an earlier version took her for" {
  old_copy = old_book(["Cora Clerk", "Pat O’Brien"])
  var opened = json.decode<Book>(old_copy)
  opened.set_no_contact(PersonId(3), true)

  // This is the identity that's in the books that were saved then.
  expect opened.people[PersonId(3)].identity == :inferred(PersonId(3), 13_904)
  tab = open_book(opened)
  choose_file(tab, old_copy)
  expect tab.is_visible("There’s nothing new in this copy.")
  expect tab.count(css("dialog fieldset")) == 0
  tab.click("Combine the two")
  expect restore(tab, old_copy).is_empty() and has_asked(tab, "Pat O’Brien")
}

test "a copy from before identities is matched by name" {
  tab = begin().0
  ask(tab, "Gil Hartman")
  expect restore(tab, old_book(["Cora Clerk", "Ann Reed", "gil hartman"])).is_empty()
  expect listed(tab) == ["Ann Reed"]
}

test "a request that such a copy would lose is named before the book is replaced" {
  tab = open_old_book(old_book(["Cora Clerk", "Theodore Okafor"]))
  ask(tab, "Theodore Okafor")
  expect restore(tab, old_book(["Cora Clerk", "theo okafor"])) == [warning_of("Theodore Okafor")]
}

test "a request isn't lost in silence to a namesake in such a copy" {
  tab = open_old_book(old_book(["Cora Clerk", "John Cope Sr.", "John Cope"]))
  tab.visit("/friends/5")
  tab.click(request)
  expect restore(tab, old_book(["Cora Clerk", "John Cope", "John Cope Jr."])) == [
    "John Cope asked not to be contacted. If they’re the John Cope Jr. in this copy, mark their request again on their page.",
  ]
}

fn offers(tab: BrowserTab, file: [u8]) -> List<Text> {
  choose_file(tab, file)
  tab.texts(css("dialog label"))
}

fn ticks_in(tab: BrowserTab) -> Int {
  book_on(tab).sheets.values().sum(sheet => sheet.present.size)
}

test "someone who was removed stays removed, unless they're brought back with their request" {
  (tab, a) = begin()
  ask(tab, "Gil Hartman")
  remove(tab, "Gil Hartman")
  saved = download_copy(tab).lower_ascii()
  expect not saved.contains("gil") and not saved.contains("hartman")

  restore(tab, a)
  tab.click("Friends")
  expect tab.is_visible("Ann Reed") and not tab.is_visible("Gil Hartman")
  expect ticks_in(tab) == 20 + 15 and listed(tab) == ["Ann Reed"]

  expect offers(tab, a) == ["Bring back Gil Hartman"]
  for step in ["Bring back Gil Hartman", "Replace the book"] { tab.click(step) }
  expect ticks_in(tab) == 20 + 15 + 15 and has_asked(tab, "Gil Hartman")
  expect listed(tab) == ["Ann Reed"] and offers(tab, a).is_empty()
}

test "people who were added on two devices are different people" {
  (first, a) = begin()
  second = open_tab("/", browser: "phone")
  restore(second, a)
  for name in ["Dee Moss", "Flo Park"] { add_friend(first, name) }
  ask(first, "Dee Moss")
  remove(first, "Flo Park")
  added = each("Eve Stone", "dee moss")
  for name in [added, "Hal Ward"] { add_friend(second, name) }
  b = download_copy(second)

  expect offers(first, b).is_empty()
  warned: List<Text> = if added == "dee moss" { [] } else { [warning_of("Dee Moss")] }
  expect restore(first, b) == warned
  expect has_asked(first, added) == (added == "dee moss") and not has_asked(first, "Hal Ward")
}

test "a removal lasts through other copies and a fresh browser, and each is a choice of its own" {
  (tab, a) = begin()
  for name in ["Gil Hartman", "Ann Reed"] { remove(tab, name) }
  restore(tab, json.encode(meeting_of([])))
  fresh = open_tab("/", browser: "fresh")
  restore(fresh, download_copy(tab))
  expect offers(fresh, a) == ["Bring back Gil Hartman", "Bring back Ann Reed"]
  for step in ["Bring back Ann Reed", "Replace the book"] { fresh.click(step) }
  expect listed(fresh) == ["Ann Reed"]
}

test "a choice that was canceled brings nobody back the next time" {
  (tab, a) = begin()
  remove(tab, "Gil Hartman")
  choose_file(tab, a)
  for step in ["Bring back Gil Hartman", "Cancel"] { tab.click(step) }
  helpers.open_copy(tab, json.decode<Book>(a))
  expect listed(tab) == ["Ann Reed"]
}

test "wishes that another tab notes while the dialog is open are kept too" {
  (tab, a) = begin()
  choose_file(tab, a)
  other = open_tab("/")
  remove(other, "Gil Hartman")
  ask(other, "Ann Reed")
  expect tab.is_visible("Bring back Gil Hartman")
  tab.click("Replace the book")
  expect listed(tab).is_empty()
}

test "someone who was removed from the sample is named too" {
  tab = open_tab("/")
  saved = download_copy(tab)
  remove(tab, "Theo Okafor")
  expect offers(tab, saved) == ["Bring back Theo Okafor"]
}

test "someone who was removed before identities isn't brought back in silence" {
  // Ben was only added later, so he isn't taken to have been removed.
  tab = open_old_book(old_book(["Cora Clerk"], removed: 1))
  expect restore(tab, old_book(["Cora Clerk", "Ann", "Ben"])) == [
    "Ann is in this copy, but seems to have been removed from the book since. If so, remove them again, or they may be suggested.",
  ]
}

test "someone from an old book who is removed now stays out of an old copy or a new one" {
  saved = old_book(["Cora Clerk", "Gil Hartman", "Ann Reed"])
  tab = open_old_book(saved)
  a = download_copy(tab)
  remove(tab, "Gil Hartman")
  expect restore(tab, saved).is_empty() and listed(tab) == ["Ann Reed"]
  expect restore(tab, a).is_empty() and listed(tab) == ["Ann Reed"]
}

test "a rescued book knows who is who, as a downloaded one does" {
  tab = begin().0
  ask(tab, "Ann Reed")
  rescued = tab.stored(:unsent, "book") else panic("the book was saved")
  remove(tab, "Gil Hartman")
  expect offers(tab, rescued) == ["Bring back Gil Hartman"]
}
