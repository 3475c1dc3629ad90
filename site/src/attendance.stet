// What each Sunday meant for one person. This is the only place where an absence is decided.
import ./book { Book, Person }
import ./calendar { Week }

pub type Mark = present | absent | canceled | unrecorded | traveling

// Meeting was held, its sheet was finished without this person, and they hadn't announced travel.
pub spec fn was_absent(book: Book, person: Person, week: Week) -> Bool {
  sheet = book.sheets.get(week) else return false
  day = calendar.sunday(week)
  sheet.status == :finished
    and not sheet.present.has(person.id)
    and (every trip in person.trips { day < trip.from or trip.to < day })
}

pub spec fn was_present(book: Book, person: Person, week: Week) -> Bool {
  sheet = book.sheets.get(week) else return false
  sheet.status != :canceled and sheet.present.has(person.id)
}

// They had announced travel and didn't come, and the meeting wasn't canceled.
spec fn was_traveling(book: Book, person: Person, week: Week) -> Bool {
  book.sheets.get(week)?.status != :canceled
    and not was_present(book, person, week)
    and (any trip in person.trips { trip.from <= calendar.sunday(week) <= trip.to })
}

// `found` is what the book says of that Sunday.
spec fn is_mark_of(found: Mark, book: Book, person: Person, week: Week) -> Bool {
  (found == :absent) == was_absent(book, person, week)
    and (found == :present) == was_present(book, person, week)
    and (found == :traveling) == was_traveling(book, person, week)
    and (found == :canceled) == (book.sheets.get(week)?.status == :canceled)
}

pub fn mark(book: Book, person: Person, week: Week) -> Mark {
  claim is_mark_of(result, book, person, week)

  is_away = person.is_traveling(calendar.sunday(week))
  sheet = book.sheets.get(week) else return if is_away { :traveling } else { :unrecorded }
  match sheet.status {
    :canceled => :canceled
    _ if sheet.present.has(person.id) => :present
    _ if is_away => :traveling
    :open => :unrecorded
    :finished => :absent
  }
}

// `marks` are what the book says of each week from `first` to `now`, and no sheet is older.
pub spec fn are_marks_of(
  marks: [Mark],
  first: Week,
  book: Book,
  person: Person,
  now: Week,
) -> Bool {
  first <= now
    and marks.size == now - first + 1
    and (every week, _ in book.sheets { first <= week })
    and (every at, found in marks { is_mark_of(found, book, person, first + at) })
}

// Returns the week of the book's earliest sheet, or `now` if there's none before that.
pub fn first_week(book: Book, now: Week) -> Week {
  claim result <= now and every week, _ in book.sheets { result <= week }

  min(book.sheets.keys().min() else now, now)
}

// Returns a mark for each week from `first` to `now`.
pub fn marks(book: Book, person: Person, first: Week, now: Week) -> List<Mark> {
  require first <= now
  claim result.size == now - first + 1
  claim every at, found in result { is_mark_of(found, book, person, first + at) }

  List.filled_by(now - first + 1, at => mark(book, person, first + at))
}

// The weeks between one visit and the next, as positions in a list of marks. `to` is the next
// visit, so a gap is empty if they came two weeks running.
pub data Gap { from: Size, to: Size } where from <= to

// There's a visit just before `gap` and at its end, and none in it.
pub spec fn is_gap(gap: Gap, marks: [Mark]) -> Bool {
  marks.get(gap.from - 1) == :present
    and marks.get(gap.to) == :present
    and (every at in gap.from..gap.to { marks.get(at) != :present })
}

pub fn gaps(marks: [Mark]) -> List<Gap> {
  // These are all the gaps, in order, and nothing else.
  claim every gap in result { is_gap(gap, marks) }
  claim every i in 1..result.size { result[i].from == result[i - 1].to + 1 }
  claim result.size == max(0, marks.count(mark => mark == :present) - 1)

  var found = List<Gap>(), last_visit: Size? = none
  for at, mark in marks {
    spec visits = marks[..at].count(it => it == :present)

    invariant if last_visit is some(visit) {
      marks.get(visit) == :present
        and visit < at
        and (every later in visit + 1..at { marks[later] != :present })
        and (found.is_empty() or found[found.size - 1].to == visit)
        and found.size == visits - 1
    } else {
      found.is_empty() and visits == 0
    }

    if mark != :present { continue }
    if last_visit is some(visit) { found.push(Gap { from: visit + 1, to: at }) }
    last_visit = at
  }

  found
}
