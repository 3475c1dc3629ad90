import clock { FakeClock }
import json
import test_tabs { BrowserTab, css, open_tab, wait }
import time { Date }
import ./attendance { Mark }
import ./book { Book, Call, CallKind, Details, HouseholdId, PersonId, new_identity }
import ./calendar

// A test's clock starts on this Monday.
pub const today = Date { year: 2027, month: 3, day: 1 }

pub fn days_ago(days: Int) -> Date {
  today.plus_days(-days) else panic("that's outside the calendar")
}

// Returns a clock that starts a little before the end of a day.
pub fn clock_near_end_of(day: Date, left: Duration = 5s) -> FakeClock {
  FakeClock { ms: (day.day_number() + 1) * 24h.ms() - left.ms() }
}

// Tests write a person's Sundays as a line of letters: x for present, a dot for absent, c for
// canceled, ? for unrecorded and t for traveling. Spaces are only there to help the reader.
pub fn read_marks(line: Str) -> List<Mark> {
  line.replace(" ", "").bytes.map(letter => match letter {
    'x' => Mark.present
    '.' => Mark.absent
    'c' => Mark.canceled
    '?' => Mark.unrecorded
    't' => Mark.traveling
    else => panic("no mark has this letter")
  })
}

// Adds someone whose Sundays are `line`, which ends yesterday, and finishes those Sundays' sheets.
// A sheet needs a tick to be finished, so begin with someone who always comes.
pub fn add(
  edit book: Book,
  name: Str,
  line: Str,
  home: Int? = none,
  is_on_committee: Bool = false,
) -> PersonId {
  id = book.add_person(
    new_identity(),
    Details { name, is_on_committee },
    household: home.map(it => HouseholdId(1000 + it)),
  )
  marks = read_marks(line)
  for at, mark in marks {
    week = calendar.week_of(today) - (marks.size - 1 - at)
    book.tick(week, id, mark == :present)
    book.set_status(week, :finished)
  }

  id
}

pub const gil = "Gil Hartman"
pub const ann = "Ann Reed"

// Each of these is twenty Sundays.
pub const every_sunday = "x".repeat(20)
pub const until_january_24 = "xxxxx xxxxx xxxxx ....."

// Returns a book whose last twenty Sundays are finished, with only Cora Clerk at them.
pub fn small_meeting(has_committee: Bool = false) -> Book {
  var book = Book("Test Meeting")
  _ = add(edit book, "Cora Clerk", every_sunday, is_on_committee: has_committee)
  book
}

// Cora is on the committee, and each of these friends lives alone and has missed five Sundays.
pub fn meeting_of(names: [Str]) -> Book {
  var meeting = small_meeting(has_committee: true)
  for name in names { _ = add(edit meeting, name, until_january_24) }
  meeting
}

// Gil and Ann are listed, and Cora sent Gil a card on December 1. The book has no history, as if it
// were an older one.
pub fn first_book() -> Book {
  var meeting = meeting_of([gil, ann])
  ids = meeting.people.keys()
  call(edit meeting, ids[1], 90, caller: ids[0], kind: :wrote)
  meeting
}

pub fn set_phone(edit book: Book, id: PersonId, phone: Str) {
  person = copy book.people.get(id) else panic("they aren't in the book")
  book.change_person(id, Details { ..person.details, phone }, person.household)
}

pub fn call(
  edit book: Book,
  id: PersonId,
  days: Int,
  caller: PersonId? = none,
  kind: CallKind = :spoke,
) {
  book.record_call(Call { reached: [id], caller, day: days_ago(days), kind })
}

// Returns a book as it was saved before there were identities. Its people have the ids 1, 3, 5 and
// so on. The first came to the last six Sundays, and the others to just the first three of those.
pub fn old_book(names: [Str], removed: Size = 0) -> Text {
  ids = List.filled_by(names.size, at => 2 * at + 1)
  people = ids.map(
    id => json.fill(
      `[?,{"id":?,"household":?,"details":{"name":?,"phone":"","is_on_committee":false},"wants_no_contact":false,"trips":[]}]`,
      id,
      id,
      id + 1,
      names[id / 2],
    )
  )
  sheets = List.filled_by(
    6,
    ago => json.fill(
      `[?,{"status":"finished","present":?}]`,
      calendar.week_of(today) - ago,
      ids.filter(id => id == 1 or ago >= 3),
    ),
  )
  `{"title":"Old Meeting","people":[`
    + people.join(",")
    + `],"sheets":[`
    + sheets.join(",")
    + `],"calls":[],"next_id":`
    + "{2 * (names.size + removed) + 1}}"
}

fn store_text(tab: BrowserTab, book: Str, is_heard: Bool = true) {
  tab.store(:unsent, "book", `{"is_sample":false,"book":` + book + "}", is_heard: is_heard)
}

// Saves a book as another tab would.
pub fn store_book(tab: BrowserTab, book: Book, is_heard: Bool = true) {
  store_text(tab, json.encode(book), is_heard: is_heard)
}

// Opens the page on a book that an earlier version saved as this text.
pub fn open_old_book(text: Str, browser: Str = "desk") -> BrowserTab {
  tab = open_tab("/", browser: browser)
  store_text(tab, text)
  tab.reload()
  tab
}

// Opens a device on this book, as the version from before combining saved it.
pub fn device(name: Str, meeting: Book) -> BrowserTab {
  older = json.encode(meeting).cut_text(`,"history":`).0
  open_old_book(older + `,"next_id":` + "{meeting.unused_id()}}", browser: name)
}

// Opens the page with this book already saved in the browser.
pub fn open_book(book: Book, address: Str = "/") -> BrowserTab {
  tab = open_tab("/")
  store_book(tab, book)
  tab.visit(address)
  tab
}

pub fn visit_friend(tab: BrowserTab, name: Str) {
  tab.visit("/friends")
  tab.type(css("input[type=search]"), name)
  tab.click(name)
}

pub fn download_copy(tab: BrowserTab) -> List<u8> {
  tab.visit("/book")
  tab.click("Download a copy")
  file = tab.downloads().last() else panic("nothing was downloaded")
  expect file.name == "friends-we-have-missed-2027-03-01.json"
  file.body
}

pub fn book_on(tab: BrowserTab) -> Book { json.decode<Book>(download_copy(tab)) }

// Chooses this file as the copy to open, and the page then asks about it.
pub fn choose_file(tab: BrowserTab, contents: [u8], reloads: Bool = true) {
  if reloads { tab.visit("/book") } else { tab.click("The book") }
  tab.add_file("copy.json", "application/json", contents)
  tab.type(css("input[type=file]"), "copy.json")
}

// This doesn't reload the page, so any notice stays.
pub fn choose_copy(tab: BrowserTab, book: Book) {
  choose_file(tab, json.encode(book), reloads: false)
}

pub fn open_copy(tab: BrowserTab, book: Book) {
  choose_copy(tab, book)
  tab.click("Replace the book")
}

pub const request = "Has asked not to be contacted"

pub fn ask(tab: BrowserTab, name: Str) {
  visit_friend(tab, name)
  tab.click(request)
}

pub fn take_back(tab: BrowserTab, name: Str) {
  visit_friend(tab, name)
  for step in [request, "Yes, they have"] { tab.click(step) }
}

// Lets a minute pass first, so that a change is later than those before it.
pub fn press(tab: BrowserTab, steps: [Str]) {
  wait(1m)
  for step in steps { tab.click(step) }
}

pub fn add_friend(tab: BrowserTab, name: Str, lives_with: Str? = none, phone: Str = "") {
  for step in ["Friends", "Add a friend", "Has agreed to be listed"] { tab.click(step) }
  tab.type("Name", name)
  tab.type("Phone", phone)
  if lives_with is some(other) { tab.type("Lives with", other) }
  press(tab, ["Add to the book", "Close"])
}

pub fn edit_friend(tab: BrowserTab, name: Str, field: Str, typed: Str) {
  visit_friend(tab, name)
  tab.click("Change details")
  tab.type(field, typed)
  press(tab, ["Save"])
}

pub fn rename(tab: BrowserTab, name: Str, new_name: Str) {
  edit_friend(tab, name, "Name", new_name)
}

// `day` is in February, as in "07".
pub fn on_sunday(tab: BrowserTab, day: Str, steps: [Str]) {
  tab.visit("/attendance?sunday=2027-02-{day}")
  press(tab, steps)
}

pub fn remove(tab: BrowserTab, name: Str) {
  visit_friend(tab, name)
  for step in ["Remove from the book", "Remove"] { tab.click(step) }
}

pub fn has_asked(tab: BrowserTab, name: Str) -> Bool {
  visit_friend(tab, name)
  tab.is_checked(request)
}

// Returns the headings of the cards that are showing.
pub fn cards(tab: BrowserTab) -> List<Text> { tab.texts(css(".suggestion h2")) }

pub fn listed(tab: BrowserTab) -> List<Text> {
  tab.visit("/")
  cards(tab)
}
