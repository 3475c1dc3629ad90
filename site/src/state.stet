// The book that's open, which is saved in this browser, and all that follows from it today.
import json { Json }
import locale
import storage
import time { Date }
import ./book { Book, PersonId }
import ./calendar
import ./care
import ./combining { Answers }
import ./differences { Differences }
import ./friend { Friend }
import ./history { Occasion }
import ./replacing
import ./sample

// `edition` goes up each time that another book is put in place of the one that's open.
data Saved { book: Book, is_sample: Bool, edition: Int = 0 }
Saved is Json { is_saved = true }

pub var today = local_today()

// The page may be left open in the meetinghouse from one week to the next. Timers stand still while
// the device sleeps, so it looks often, or the first ticks would go on last Sunday's sheet.
task follow_the_calendar {
  loop {
    await sleep(1s)
    day = local_today()
    if day != @today { @today = day }
  }
}

fn local_today() -> Date { locale.local_date(Clock.now()) else time.date(Clock.now()) }

// This area keeps the last few ticks even if the browser is killed straight afterward.
live saved =
  storage.slot("book", Saved { book: sample.meeting(@today), is_sample: true }, area: :unsent)

// The next save after a book couldn't be read moves its text to this key. This slot only reads it.
const unread_key = "book.unread"
live unread = storage.slot(unread_key, "", from_text: as_text, area: :unsent)

fn as_text(text: Str) -> Text? { text }

pub live book = @saved.value.book
pub live is_sample = @saved.value.is_sample
pub live edition = @saved.value.edition
pub live is_unreadable = @saved.is_unreadable
pub live has_unread_book = not @unread.value.is_empty()
pub live this_week = calendar.week_of(@today)
pub live review = care.review(@book, @today)

pub fn friend(id: PersonId) -> Friend? { @review.friends.first_where(it => it.person.id == id) }

// Changes the newest saved book, so that nothing done in another tab is lost.
pub fn change<R: Owned>(make_change: pure fn(edit Book) -> R) -> R {
  occasion = Occasion.now()
  @saved.change(it => history.change(edit it.book, occasion, book => apply(edit book, make_change)))
}

fn apply<R: Owned>(edit book: Book, make_change: pure fn(edit Book) -> R) -> R {
  was: ProofOnly<Book> = proof_only(book)
  answer = make_change(edit book)
  note_change(was, proof_only(book))
  answer
}

// This does nothing. It shows each change to the claim about requests in app.stet.
pub fn note_change(_was: ProofOnly<Book>, _now: ProofOnly<Book>) {}

// Puts an empty book in place of the one that's open.
pub fn start_book(title: Str) { @saved.change(it => it = it.replaced_by(Book(title))) }

// Replaces the newest saved book with a copy. Returns false, and doesn't, if that would do anything
// but what was `counted`, as it may if this tab hasn't heard of another's change.
pub fn replace(found: Book, brought_back: [PersonId], counted: Differences?) -> Bool {
  occasion = Occasion.now()
  @saved.change(it => {
    replaced = replacing.replace(it.book, found, brought_back, occasion)
    if not it.is_sample and differences.in_replacing(it.book, replaced) != counted { return false }
    it = it.replaced_by(replaced)
    true
  })
}

// Combines a copy with the newest saved book. Returns false if that can't be done.
pub fn combine(found: Book, brought_back: [PersonId], answers: Answers) -> Bool {
  now = Clock.now().ms()
  @saved.change(it => {
    if it.is_sample { return false }
    combined = combining.combine(it.book, found, brought_back, answers, now) else return false
    if combined != it.book { it = it.replaced_by(combined) }
    true
  })
}

fn Saved.replaced_by(self, other: Book) -> Saved {
  Saved { book: other, is_sample: false, edition: @edition + 1 }
}

// Returns the text of the book that couldn't be read.
pub fn unread_text() -> Text {
  if @is_unreadable { Storage.get(:unsent, "book") else "" } else { @unread.value }
}

pub fn erase_unread_book() { _ = Storage.set(:unsent, unread_key, none) }

// Reads a copy, or what was rescued when a saved book couldn't be read.
pub fn read_copy(text: Str) -> Book? {
  if json.try_decode<Saved>(text) is some(rescued) { return rescued.book }
  json.try_decode<Book>(text)
}
