// A tablet and a phone share one book, as it's seen on the page. Each step takes a minute.
import clock { FakeClock }
import json
import test_tabs { BrowserTab, css, open_tab, wait }
import ./copy_helpers { combine_file, exchange, said_of_combining, tablet_and_phone }
import ./devices { homes, visits }
import ./helpers {
  add_friend, ann, ask, book_on, choose_file, device, download_copy, edit_friend, first_book, gil,
  has_asked, listed, on_sunday, press, remove, rename, take_back, visit_friend,
}

with test_tabs

const nothing_new = "There’s nothing new in this copy."

fn record_talk(tab: BrowserTab) {
  visit_friend(tab, ann)
  tab.click("Record a call")
  tab.type("Note", "Hip is mending")
  press(tab, ["Save the call"])
}

fn calls_for(tab: BrowserTab, name: Str) -> Int {
  visit_friend(tab, name)
  tab.count(css(".call"))
}

fn has_missed(tab: BrowserTab, name: Str, meetings: Int) -> Bool {
  visit_friend(tab, name)
  tab.has_text(css(".reason"), "has missed {meetings} meetings")
}

test "a call from one device and a tick from the other both count, once" {
  set_time_limit(120s)
  (tablet, phone) = tablet_and_phone()
  record_talk(phone)
  on_sunday(tablet, "28", [gil])
  expect exchange(tablet, phone) == (["1 call to add"], ["1 Sunday to change"])
  for tab in [tablet, phone] {
    expect listed(tab).is_empty() and visits(book_on(tab), gil) == 16
    expect (calls_for(tab, gil), calls_for(tab, ann)) == (1, 1)
  }

  expect exchange(tablet, phone) == ([nothing_new], [nothing_new])
}

test "the very same talk, recorded on both, is two calls" {
  (tablet, phone) = tablet_and_phone()
  for tab in [phone, tablet] { record_talk(tab) }
  exchange(tablet, phone)
  expect calls_for(phone, ann) == 2
}

test "unticking and deleting travel, and a late copy undoes neither" {
  set_time_limit(120s)
  (tablet, phone) = tablet_and_phone()
  record_talk(phone)
  on_sunday(tablet, "28", [gil])
  exchange(tablet, phone)
  b = download_copy(phone)
  on_sunday(phone, "28", [gil])
  visit_friend(tablet, ann)
  press(tablet, ["Remove the call to Ann Reed on Mar 1, 2027"])
  expect exchange(tablet, phone) == (["1 Sunday to change"], ["1 call to delete"])
  for tab in [tablet, phone] {
    expect Set.of(listed(tab)) == Set.of([gil, ann].map(it => "{it}"))
    before = download_copy(tab)
    expect not before.contains("Hip is mending")
    expect combine_file(tab, b) == [nothing_new] and download_copy(tab) == before
  }
}

test "a call that's deleted and put back by Undo is still the one call" {
  (tablet, phone) = tablet_and_phone()
  delete = "Remove the call to Gil Hartman on Dec 1, 2026"
  for tab in [tablet, phone] {
    tab.visit("/calls")
    press(tab, [delete, "Undo"])
  }

  expect exchange(tablet, phone) == ([nothing_new], [nothing_new])
  expect calls_for(phone, gil) == 1
}

test "a cancellation outlasts a finish, until the meeting was held after all" {
  set_time_limit(120s)
  (tablet, phone) = tablet_and_phone()
  on_sunday(tablet, "07", ["Mark as canceled"])
  for step in ["Mark as unfinished", "Finish this Sunday"] { on_sunday(phone, "07", [step]) }
  visit_friend(phone, ann)
  phone.click("Add travel")
  phone.type("First day", "2027-02-14")
  phone.type("Last day", "2027-02-21")
  press(phone, ["Save the travel"])
  expect exchange(tablet, phone) == (["1 trip to add"], ["1 Sunday to change"])
  for tab in [tablet, phone] { expect listed(tab) == [gil] and has_missed(tab, gil, 4) }

  for step in ["It was held after all", "Finish this Sunday"] { on_sunday(phone, "07", [step]) }
  exchange(tablet, phone)
  for tab in [tablet, phone] {
    expect listed(tab) == [gil, ann] and has_missed(tab, gil, 5) and has_missed(tab, ann, 3)
  }
}

fn clock_set_back_after(time: Duration) -> FakeClock {
  var clock = FakeClock()
  clock.jump_after(time, 0s - 1h)
  clock
}

test "the later number wins, and so does one that replaces it when the clock is wrong"
    with Clock = clock_set_back_after(6m) {
  set_time_limit(120s)
  (tablet, phone) = tablet_and_phone()
  start = Clock.now()
  edit_friend(tablet, gil, "Name", "Gilbert Hartman")
  edit_friend(tablet, "Gilbert Hartman", "Phone", "555-0101")
  edit_friend(phone, gil, "Phone", "555-0102")
  exchange(tablet, phone)
  expect book_on(tablet).person_named("Gilbert Hartman")?.details.phone == "555-0102"

  wait(1m)
  edit_friend(phone, "Gilbert Hartman", "Phone", "555-0103")
  expect Clock.now() < start
  exchange(tablet, phone)
  expect book_on(tablet).person_named("Gilbert Hartman")?.details.phone == "555-0103"
}

test "new friends and a move reach both devices, and a third through either" {
  set_time_limit(120s)
  meeting = first_book()
  [tablet, phone, third] = ["tablet", "phone", "third"].map(it => device(it, meeting)) else return
  add_friend(tablet, "Dee Moss")
  on_sunday(tablet, "28", ["Dee Moss"])
  add_friend(phone, "Eve Stone")
  edit_friend(phone, ann, "Lives with", gil)
  expect exchange(tablet, phone).0 == ["1 friend to add", "1 friend to change"]
  combine_file(third, download_copy(tablet))
  for tab in [tablet, phone, third] {
    book = book_on(tab)
    expect homes(book) == ["Ann Reed + Gil Hartman", "Cora Clerk", "Dee Moss", "Eve Stone"]
    expect (visits(book, "Dee Moss"), visits(book, "Eve Stone")) == (1, 0)
    expect listed(tab) == ["Gil Hartman and Ann Reed"]
  }
}

// Returns with the phone's copy chosen on the tablet.
fn begin_with_two_dees() -> (BrowserTab, BrowserTab) {
  (tablet, phone) = tablet_and_phone()
  add_friend(tablet, "Dee Moss", lives_with: ann)
  on_sunday(tablet, "21", ["Dee Moss"])
  add_friend(phone, "dee moss", phone: "555-0104")
  on_sunday(phone, "28", ["dee moss"])
  ask(phone, "dee moss")
  choose_file(tablet, download_copy(phone))
  expect said_of_combining(tablet)
    .has("Is Dee Moss in this book the same person as dee moss in the copy?")
  expect tablet.is_disabled("Combine the two")
  (tablet, phone)
}

test "two of one name can be one person, and the other device doesn't ask" {
  set_time_limit(120s)
  (tablet, phone) = begin_with_two_dees()
  tablet.type("What to do about Dee Moss", "Yes, they’re one person")
  press(tablet, ["Combine the two"])
  expect combine_file(phone, download_copy(tablet)) == ["1 friend to change", "1 Sunday to change"]
  for tab in [tablet, phone] {
    book = book_on(tab)
    expect homes(book) == ["Ann Reed + Dee Moss", "Cora Clerk", gil]
    expect visits(book, "Dee Moss") == 2 and has_asked(tab, "Dee Moss")
    expect book.person_named("Dee Moss")?.details.phone == "555-0104"
  }
}

test "or one can be renamed, to a name that's free" {
  set_time_limit(120s)
  (tablet, phone) = begin_with_two_dees()
  tablet.type("What to do about Dee Moss", "No, rename the one in the copy")
  for name in [" ", "DEE MOSS", "ann  reed", "Dee M. Moss"] {
    tablet.type("New name for dee moss in the copy", name)
    expect tablet.is_disabled("Combine the two") == (name != "Dee M. Moss")
  }

  press(tablet, ["Combine the two"])
  expect combine_file(phone, download_copy(tablet))
    == ["1 friend to add", "1 friend to change", "1 Sunday to change"]
  for tab in [tablet, phone] {
    expect ["Dee Moss", "Dee M. Moss"].map(it => visits(book_on(tab), it)) == [1, 1]
    expect has_asked(tab, "Dee M. Moss") and not has_asked(tab, "Dee Moss")
  }
}

// Ticks someone on January 3, 10, 17 and 24.
fn tick_in_january(tab: BrowserTab, name: Str) {
  for day in ["03", "10", "17", "24"] {
    tab.visit("/attendance?sunday=2027-01-{day}")
    press(tab, [name])
  }
}

test "an asker whose apostrophe was typed in two ways is asked about, and isn't listed" {
  set_time_limit(120s)
  (tablet, phone) = tablet_and_phone()
  add_friend(tablet, "Pat O'Brien")
  ask(tablet, "Pat O'Brien")
  add_friend(phone, "Pat O’Brien")
  tick_in_january(phone, "Pat O’Brien")
  choose_file(tablet, download_copy(phone))
  expect tablet.is_disabled("Combine the two")
  tablet.type("What to do about Pat O'Brien", "Yes, they’re one person")
  press(tablet, ["Combine the two"])
  expect homes(book_on(tablet)) == [ann, "Cora Clerk", gil, "Pat O'Brien"]
  expect visits(book_on(tablet), "Pat O'Brien") == 4 and has_asked(tablet, "Pat O'Brien")
  expect listed(tablet) == [gil, ann]

  for step in ["Friends", "Add a friend", "Has agreed to be listed"] { tablet.click(step) }
  for (typed, answer) in [
    ("pat oʼbrien", "Pat O'Brien is already in the book. If there are two, add an initial."),
    ("Ann\u{a0}Reed", "Ann Reed is already in the book. If there are two, add an initial."),
    ("Ánn Reed", "Ánn Reed is in the book. Is there anyone else?"),
  ] {
    tablet.type("Name", typed)
    tablet.click("Add to the book")
    expect tablet.texts(css("dialog .alert")) == [answer]
  }
}

test "a book that already has two of one name opens, and combining asks about them" {
  set_time_limit(120s)
  var meeting = first_book()
  for name in ["Pat O'Brien", "Pat O’Brien"] { _ = helpers.add(edit meeting, name, "") }
  tab = device("tablet", meeting)

  // Until then, each can still be given a number.
  for name in ["Pat O'Brien", "Pat O’Brien"] { edit_friend(tab, name, "Phone", "555-0101") }
  expect book_on(tab).people.count((_, it) => it.details.phone == "555-0101") == 2

  choose_file(tab, download_copy(tab))
  expect tab.is_disabled("Combine the two")
  tab.type("What to do about Pat O'Brien", "Yes, they’re one person")
  press(tab, ["Combine the two"])
  expect homes(book_on(tab)) == [ann, "Cora Clerk", gil, "Pat O'Brien"]
}

test "an answer about a name still shows when its question has gone and come back" {
  (tablet, phone) = tablet_and_phone()
  remove(phone, gil)
  add_friend(phone, gil)
  choose_file(tablet, download_copy(phone))
  tablet.click("Keep Gil Hartman")
  tablet.type("What to do about Gil Hartman", "Yes, they’re one person")
  for _ in 0..2 { tablet.click("Keep Gil Hartman") }
  expect tablet.value("What to do about Gil Hartman") == "one_person"
}

test "the dialog and its questions fit a phone" {
  set_time_limit(120s)
  tablet = begin_with_two_dees().0
  tablet.resize(360, 740)
  tablet.type("What to do about Dee Moss", "No, rename the one in this book")
  expect not tablet.overflows_horizontally(css("dialog"))
}

test "a request that the copy took back stays unless I say yes" {
  set_time_limit(120s)
  (tablet, phone) = tablet_and_phone()
  ask(phone, gil)
  exchange(tablet, phone)
  expect listed(tablet) == [ann] and listed(phone) == [ann]
  take_back(tablet, gil)
  expect combine_file(tablet, download_copy(phone)) == [nothing_new] and listed(tablet).has(gil)

  yes = "Yes, Gil Hartman took it back"
  expect combine_file(phone, download_copy(tablet)).has(yes) and listed(phone) == [ann]
  combine_file(phone, download_copy(tablet), choices: [yes])
  expect listed(phone).has(gil)
}

test "a request that a take-back hadn't seen holds, with no question" {
  (tablet, phone) = tablet_and_phone()
  for tab in [phone, tablet] { ask(tab, gil) }
  take_back(tablet, gil)
  expect exchange(tablet, phone) == (["1 friend to change"], [nothing_new])
  expect has_asked(tablet, gil) and has_asked(phone, gil)
}

test "someone who was removed is named, and then is in neither book" {
  (tablet, phone) = tablet_and_phone()
  remove(phone, gil)
  (on_tablet, on_phone) = exchange(tablet, phone)
  expect on_tablet.has("Keep Gil Hartman") and on_phone == [nothing_new]
  for tab in [tablet, phone] {
    expect listed(tab) == [ann] and not download_copy(tab).contains("Hartman")
  }
}

test "or he's kept in both dialogs, with his visits and his card" {
  (tablet, phone) = tablet_and_phone()
  remove(phone, gil)
  combine_file(tablet, download_copy(phone), choices: ["Keep Gil Hartman"])
  combine_file(phone, download_copy(tablet), choices: ["Bring back Gil Hartman"])
  for tab in [tablet, phone] {
    expect visits(book_on(tab), gil) == 15 and calls_for(tab, gil) == 1
  }
}

// Returns the tablet and the phone, each with the copy that it then downloaded.
fn begin_with_gil_added_again() -> (BrowserTab, List<u8>, BrowserTab, List<u8>) {
  (tablet, phone) = tablet_and_phone()
  ask(phone, gil)
  remove(tablet, gil)
  add_friend(tablet, gil)
  tick_in_january(tablet, gil)
  (tablet, download_copy(tablet), phone, download_copy(phone))
}

test "the request of someone who was removed and added again reaches him on either device" {
  set_time_limit(120s)
  (tablet, from_tablet, phone, from_phone) = begin_with_gil_added_again()
  for (tab, file) in [(tablet, from_phone), (phone, from_tablet)] {
    combine_file(tab, file)
    expect homes(book_on(tab)) == [ann, "Cora Clerk", gil] and visits(book_on(tab), gil) == 4
    expect has_asked(tab, gil) and listed(tab) == [ann]
  }

  take_back(tablet, gil)
  combine_file(tablet, from_phone)
  expect listed(tablet).has(gil)
}

test "if he's kept instead, the dialog asks whether the two are one person" {
  set_time_limit(120s)
  (_, from_tablet, phone, _) = begin_with_gil_added_again()
  choose_file(phone, from_tablet)
  phone.click("Keep Gil Hartman")
  expect said_of_combining(phone)
    .has("Is Gil Hartman in this book the same person as Gil Hartman in the copy?")
  expect phone.is_disabled("Combine the two")
}

// The two headings have the same letters, so if both are bold their widths differ only by a pixel
// or so of kerning. A plain one is over 20 pixels narrower.
test "the questions about removals look alike, whichever book made them" {
  set_time_limit(120s)
  (tablet, phone) = tablet_and_phone()
  remove(tablet, ann)
  remove(phone, gil)
  choose_file(tablet, download_copy(phone))
  here = tablet.bounding_box(css("legend", text: "Removed from the book, but in this copy"))
  there = tablet.bounding_box(css("legend", text: "Removed from the copy, but in this book"))
  expect (here.width - there.width).abs() < 3.0 and here.x == there.x
}

test "the sample, or a book that was started separately, can be replaced but not combined" {
  is_sample = each(false, true)
  tab = if is_sample { open_tab("/") } else { tablet_and_phone().0 }
  choose_file(
    tab,
    if is_sample { download_copy(tab) } else { json.encode(first_book()).into_bytes() },
  )
  expect tab.is_disabled("Combine the two")
  expect tab.has_text(
    css(".combining"),
    if is_sample { "only the sample" } else { "nobody in common" },
  )
  tab.click("Replace the book")
  expect tab.is_visible("The copy is open.")
}

test "Cancel changes nothing, and its answers are forgotten" {
  (tablet, phone) = tablet_and_phone()
  record_talk(phone)
  remove(phone, gil)
  before = tablet.stored(:unsent, "book")
  choose_file(tablet, download_copy(phone))
  press(tablet, ["Keep Gil Hartman", "Cancel"])
  expect tablet.stored(:unsent, "book") == before
  helpers.choose_copy(tablet, book_on(phone))
  expect not tablet.is_checked("Keep Gil Hartman")
}

test "what another tab does while the dialog is open is combined too" {
  (tablet, phone) = tablet_and_phone()
  add_friend(phone, "Dee Moss")
  choose_file(tablet, download_copy(phone))
  other = open_tab("/", browser: "tablet")
  record_talk(other)
  rename(other, gil, "Dee Moss")
  expect tablet.is_disabled("Combine the two")
  rename(other, "Dee Moss", gil)
  press(tablet, ["Combine the two"])
  expect calls_for(other, ann) == 1 and book_on(other).people.size == 4
}

test "a question from before combining can't take back a request that came with the copy" {
  (tablet, phone) = tablet_and_phone()
  for tab in [tablet, phone] { ask(tab, gil) }
  tablet.click(helpers.request)
  combine_file(open_tab("/", browser: "tablet"), download_copy(phone))
  tablet.click("Yes, they have")
  expect has_asked(tablet, gil)
}

test "the page says how two people share the work" {
  tab = open_tab("/book")
  expect tab.is_visible("Share the work") and tab.has_text(css("main"), "“Combine the two”")
}
