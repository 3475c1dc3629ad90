// What each Sunday meant for one person. This is the only place where an absence is decided.
import ./book { Book, Person }
import ./calendar { Week }

pub type Mark = present | absent | canceled | unrecorded | traveling

// Meeting was held, its sheet was finished without this person, and they hadn't announced travel.
pub spec fn was_absent(book: Book, person: Person, week: Week) -> Bool {
  sheet = book.sheets.get(week) else return false
  day = calendar.sunday(week)
  sheet.status == :finished
    and not sheet.present.has(person.id)
    and (every trip in person.trips { day < trip.from or trip.to < day })
}

pub spec fn was_present(book: Book, person: Person, week: Week) -> Bool {
  sheet = book.sheets.get(week) else return false
  sheet.status != :canceled and sheet.present.has(person.id)
}

pub fn mark(book: Book, person: Person, week: Week) -> Mark {
  claim (result == :absent) == was_absent(book, person, week)
  claim (result == :present) == was_present(book, person, week)

  is_away = person.is_traveling(calendar.sunday(week))
  sheet = book.sheets.get(week) else return if is_away { :traveling } else { :unrecorded }
  match sheet.status {
    :canceled => :canceled
    _ if sheet.present.has(person.id) => :present
    _ if is_away => :traveling
    :open => :unrecorded
    :finished => :absent
  }
}

// Returns the week of the book's earliest sheet, or `now` if there's none before that.
pub fn first_week(book: Book, now: Week) -> Week {
  claim result <= now and every week, _ in book.sheets { result <= week }

  min(book.sheets.keys().min() else now, now)
}

// Returns a mark for each week from `first` to `now`.
pub fn marks(book: Book, person: Person, first: Week, now: Week) -> List<Mark> {
  require first <= now
  claim result.size == now - first + 1
  claim every at, found in result { (found == :absent) == was_absent(book, person, first + at) }
  claim every at, found in result { (found == :present) == was_present(book, person, first + at) }

  List.filled_by(now - first + 1, at => mark(book, person, first + at))
}

// The weeks between one visit and the next, as positions in a list of marks. `to` is the next
// visit, so a gap is empty if they came two weeks running.
pub data Gap { from: Size, to: Size } where from <= to

pub fn gaps(marks: [Mark]) -> List<Gap> {
  var found = List<Gap>(), last_visit: Size? = none
  for at, mark in marks {
    if mark != :present { continue }
    if last_visit is some(visit) { found.push(Gap { from: visit + 1, to: at }) }
    last_visit = at
  }

  found
}
