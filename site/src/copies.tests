// What becomes of people's wishes when a copy is opened, as it's seen on the page.
import test_tabs { BrowserTab, css, open_tab }
import ./book { Book }
import ./helpers { add, choose_file, download_copy, open_book, visit_friend }

with test_tabs

const stopped = "xxxxx xxxxx xxxxx ....."
const request = "Has asked not to be contacted"

// Cora always comes, and each of these friends has missed the last five Sundays.
fn meeting_of(names: [Str]) -> Book {
  var meeting = Book("Test Meeting")
  _ = add(edit meeting, "Cora Clerk", "x".repeat(20), is_on_committee: true)
  for name in names { _ = add(edit meeting, name, stopped) }
  meeting
}

// Returns a tab in which Gil and Ann are listed, and a copy of its book.
fn begin() -> (BrowserTab, List<u8>) {
  tab = open_book(meeting_of(["Gil Hartman", "Ann Reed"]))
  (tab, download_copy(tab))
}

fn add_friend(tab: BrowserTab, name: Str) {
  for step in ["Friends", "Add a friend", "Has agreed to be listed"] { tab.click(step) }
  tab.type("Name", name)
  for step in ["Add to the book", "Close"] { tab.click(step) }
}

fn ask(tab: BrowserTab, name: Str) {
  visit_friend(tab, name)
  tab.click(request)
}

fn take_back(tab: BrowserTab, name: Str) {
  visit_friend(tab, name)
  for step in [request, "Yes, they have"] { tab.click(step) }
}

fn rename(tab: BrowserTab, name: Str, new_name: Str) {
  visit_friend(tab, name)
  tab.click("Change details")
  tab.type("Name", new_name)
  tab.click("Save")
}

// Returns the warnings that were given.
fn open(tab: BrowserTab, file: [u8]) -> ignorable List<Text> {
  choose_file(tab, file)
  warnings = tab.texts(css("dialog .alert"))
  tab.click("Replace the book")
  warnings
}

fn warning_of(name: Str) -> Text {
  "{name} asked not to be contacted, but this copy has nobody by that name. If they’re in it under another, mark their request again on their page."
}

fn has_request(tab: BrowserTab, name: Str) -> Bool {
  visit_friend(tab, name)
  tab.is_checked(request)
}

fn listed(tab: BrowserTab) -> List<Text> {
  tab.visit("/")
  tab.texts(css(".suggestion h2"))
}

test "a request follows its maker through a change of name" {
  (tab, a) = begin()
  ask(tab, "Gil Hartman")
  rename(tab, "Gil Hartman", "Gilbert Hartman")
  warnings = open(tab, a)
  expect listed(tab) == ["Ann Reed"]
  expect has_request(tab, "Gil Hartman") and warnings.is_empty()
}

test "a son's request reaches him, and not his father, whose name he has taken" {
  tab = open_book(meeting_of(["Gil Hartman", "Ann Reed", "Gil Hartman Jr."]))
  a = download_copy(tab)
  rename(tab, "Gil Hartman", "Gil Hartman Sr.")
  rename(tab, "Gil Hartman Jr.", "Gil Hartman")
  ask(tab, "Gil Hartman")
  expect open(tab, a).is_empty()
  expect has_request(tab, "Gil Hartman Jr.") and not has_request(tab, "Gil Hartman")
  expect listed(tab) == ["Gil Hartman", "Ann Reed"]
}

test "a request outlasts a copy without its maker, here or in a fresh browser" {
  var meeting = meeting_of(["Ann Reed"])
  z = download_copy(open_book(meeting))
  _ = add(edit meeting, "Gil Hartman", stopped)
  var tab = open_book(meeting)
  a = download_copy(tab)
  ask(tab, "Gil Hartman")
  expect open(tab, z) == [warning_of("Gil Hartman")]
  tab.reload()
  if each(false, true) {
    between = download_copy(tab)
    tab = open_tab("/", browser: "fresh")
    open(tab, between)
  }

  expect open(tab, a).is_empty()
  expect has_request(tab, "Gil Hartman") and listed(tab) == ["Ann Reed"]
}

test "a request that was taken back isn't remembered" {
  (tab, a) = begin()
  ask(tab, "Gil Hartman")
  take_back(tab, "Gil Hartman")
  open(tab, a)
  expect listed(tab) == ["Gil Hartman", "Ann Reed"]
}

test "the sample's Gil Hartman never gives his request to a real one" {
  a = begin().1
  tab = open_tab("/", browser: "fresh")
  others = [download_copy(tab), download_copy(open_book(meeting_of([])))]
  for file in others[..each(0..=2)] { open(tab, file) }
  open(tab, a)
  expect listed(tab) == ["Gil Hartman", "Ann Reed"]
}

test "starting a new book forgets everything" {
  (tab, a) = begin()
  ask(tab, "Gil Hartman")
  for step in ["The book", "Start a new book"] { tab.click(step) }
  tab.type("The meeting’s name", "Elk Meeting")
  tab.click("Erase and start")
  expect open(tab, a).is_empty()
  expect listed(tab) == ["Gil Hartman", "Ann Reed"]
}
