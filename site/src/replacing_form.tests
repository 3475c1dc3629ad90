// What the dialog says that replacing the book would do.
import json
import random
import test_tabs { BrowserTab, css, open_tab }
import ./book { Book, Details, Identity, Status, new_identity }
import ./devices { add_friend, change, combine, first_book, id, talk_with, tick }
import ./helpers { choose_copy, choose_file, download_copy, open_book, store_book }
import ./promises { Policy }

with test_tabs

const no_undo = "This can’t be undone."

// Returns the counts, and then the sentence that follows them if anything would be lost.
fn said(tab: BrowserTab) -> List<Text> { tab.texts(css(".replacing li, .replacing strong")) }

fn looks_dangerous(tab: BrowserTab) -> Bool {
  tab.texts(css("dialog button.danger")) == ["Replace the book"]
}

fn with_later_work(meeting: Book) -> Book {
  var later = copy meeting
  add_friend(edit later, 1, "Dee Moss")
  tick(edit later, 2, "Gil Hartman", 0)
  change(edit later, 3, it => it.record_call(talk_with(it, ["Ann Reed"])))
  later
}

test "an old copy has nothing to combine, but replacing says what it would erase" {
  set_time_limit(120s)
  meeting = first_book()
  tab = open_book(with_later_work(meeting))
  tab.resize(320, 640)
  choose_copy(tab, meeting)
  expect tab.is_visible("There’s nothing new in this copy.")
  expect said(tab) == ["1 friend to delete", "1 Sunday to change", "1 call to delete", no_undo]
  expect looks_dangerous(tab) and not tab.overflows_horizontally(css("dialog"))

  tab.click("Cancel")
  choose_file(tab, download_copy(tab))
  expect said(tab).is_empty() and not looks_dangerous(tab)
}

test "a copy that only adds is counted, with no warning" {
  var meeting = first_book()
  tab = open_book(meeting)
  add_friend(edit meeting, 1, "Dee Moss")
  tick(edit meeting, 2, "Dee Moss", -1)
  choose_copy(tab, meeting)
  expect said(tab) == ["1 friend to add", "1 Sunday to add"] and not looks_dangerous(tab)
}

test "everyone is deleted by a book that was started separately, even with the same names" {
  tab = open_book(first_book())
  choose_copy(tab, first_book())
  expect said(tab) == [
    "3 friends to add",
    "3 friends to delete",
    "20 Sundays to change",
    "1 call to add",
    "1 call to delete",
    no_undo,
  ]
}

test "nothing is counted while the sample is open" {
  tab = open_tab("/")
  choose_copy(tab, first_book())
  expect tab.is_visible("If you replace the book") and said(tab).is_empty()
}

test "a request that's kept isn't counted, and nor is a removal until it's undone" {
  meeting = first_book()
  var later = copy meeting
  change(edit later, 1, it => {
    it.set_no_contact(id(it, "Ann Reed"), true)
    it.remove_person(id(it, "Gil Hartman"))
  })

  tab = open_book(later)
  choose_copy(tab, meeting)
  expect said(tab).is_empty()
  tab.click("Bring back Gil Hartman")
  expect said(tab) == ["1 friend to add", "15 Sundays to change", "1 call to add", no_undo]
}

test "what another tab does while the dialog is open is counted too" {
  meeting = first_book()
  tab = open_book(meeting)
  choose_copy(tab, meeting)
  store_book(tab, with_later_work(meeting))
  expect said(tab).has("1 friend to delete")
}

test "if this tab hadn't heard of that, it replaces nothing" {
  meeting = first_book()
  later = with_later_work(meeting)
  tab = open_book(meeting)
  choose_copy(tab, meeting)
  store_book(tab, later, is_heard: false)
  tab.click("Replace the book")
  expect json.decode<Book>(download_copy(tab)) == later
}

// Returns two books that began as one and drifted apart, first with no history and then with it.
// One may then have combined the other's copy, and called two people one.
fn drifted(seed: u32) -> (Book, Book) {
  var first = Book("Test Meeting"), luck = random.new(seed)
  _ = first.add_person(new_identity(), Details { name: "Cora" })
  var books = List.filled(2, first)
  (parting, history_begins) = (luck.below(40), luck.below(50))
  for turn in 0..parting + luck.below(25) {
    (dice, identity) = (List.filled_by(4, _ => luck.below(1200)), new_identity())
    edit book = books[if turn < parting { 0 } else { luck.below(2) }]
    if turn < history_begins {
      promises.make_change(edit book, dice, identity, turn, turn)
    } else {
      change(edit book, turn, it => promises.make_change(edit it, dice, identity, turn, turn))
    }

    if turn < parting { books[1] = books[0] }
  }

  var (one, other) = (books[0], books[1])
  if luck.below(2) == 0 {
    policy = Policy { keeps: luck.below(2) == 0, confirms: true, makes_one: true, new_name: "" }
    combine(edit one, other, answers: promises.answers_by(policy, one, other))
  }

  if luck.below(2) == 0 { (one, other) } else { (other, one) }
}

// Who someone is, and whether both books list them by that very identity.
type Who = (Identity, Bool)

// A slow model of all that a book shows, with no ids. A trip or a call is known by its note.
data Shown {
  friends: Map<Who, (Details, Bool)> = Map(),
  housemates: Map<Who, Set<Who>> = Map(),
  sundays: Map<Int, (Status, Set<Who>)> = Map(),
  trips: Map<(Who, Text), Bool> = Map(),
  calls: Map<Text, (Who?, Set<Who>)> = Map(),
}

fn shown(book: Book, was: Book, now: Book) -> Shown {
  who = Map.of(book.people.values(), it => {
    is_in_both = was.lists(it.identity) and now.lists(it.identity)
    (
      it.id,
      (if is_in_both { it.identity } else { now.history.same.person(it.identity) }, is_in_both),
    )
  })

  var seen = Shown {}
  for id, it in book.people {
    seen.friends[who[id]] = (it.details, it.wants_no_contact)
    seen.housemates[who[id]] = Set.of(book.members(it.household).map(one => who[one.id]))
    for trip in it.trips { seen.trips[(who[id], trip.note)] = true }
  }

  for week, it in book.sheets {
    if it.status == :open and it.present.is_empty() { continue }
    seen.sundays[week] = (it.status, Set.of(it.present.map(id => who[id])))
  }

  for _, it in book.calls {
    seen.calls[it.note] = (it.caller.map(id => who[id]), Set.of(it.reached.map(id => who[id])))
  }

  seen
}

// Returns how many were added, changed and deleted.
fn really<K: Key + Copy, V: Equal + Copy>(was: Map<K, V>, now: Map<K, V>) -> (Int, Int, Int) {
  kept = was.count((key, _) => now.has(key))
  (now.size - kept, kept - was.count((key, it) => now.get(key) == it), was.size - kept)
}

fn counted(lines: [Text], noun: Str) -> (Int, Int, Int) {
  [added, changed, deleted] = ["add", "change", "delete"].map(
    verb => lines
      .filter(it => it.contains(noun) and it.ends_with(verb))
      .sum(it => it.cut(' ').0.to_int() else panic("a count begins with its number"))
  ) else panic("there are three verbs")
  (added, changed, deleted)
}

test "whatever the two books are, the dialog counts what replacing then does" (seed: u32) {
  set_time_limit(120s)
  (here, other) = drifted(seed)
  tab = open_book(here)
  choose_copy(tab, other)
  (lines, is_dangerous) = (said(tab), looks_dangerous(tab))
  tab.click("Replace the book")
  replaced = json.decode<Book>(download_copy(tab))
  (was, now) = (shown(here, here, replaced), shown(replaced, here, replaced))
  expect counted(lines, "Sunday") == really(was.sundays, now.sundays)
  expect counted(lines, "trip") == really(was.trips, now.trips)
  expect counted(lines, "call") == really(was.calls, now.calls)

  // A move is counted for whoever moved, which what's shown can't tell.
  (added, changed, deleted) = counted(lines, "friend")
  (really_added, really_changed, really_deleted) = really(was.friends, now.friends)
  rehoused = really(was.housemates, now.housemates).1
  expect (added, deleted) == (really_added, really_deleted)
  expect really_changed <= changed <= really_changed + rehoused
  expect rehoused == 0 or added + changed + deleted > 0

  is_loss = lines.any(it => it.ends_with("change") or it.ends_with("delete"))
  expect lines.has(no_undo) == is_loss and is_dangerous == is_loss
}
