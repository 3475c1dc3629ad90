// How things stand with one person today.
import time { Date }
import ./attendance { Mark }
import ./book { Book, Call, Person }
import ./calendar { Week }
import ./rhythm { Rhythm }

pub table Standing | label: Str {
  missed           | "Missed"
  called           | "Recently called"
  traveling        | "Traveling"
  in_season        | "Away for the season"
  in_rhythm        | "In their rhythm"
  learning         | "Still learning"
  no_contact       | "Asked for no contact"
}

pub type Friend {
  pub readonly person: Person,
  pub readonly standing: Standing,
  // There's a mark for each week from `first` up to this one.
  pub readonly first: Week,
  pub readonly marks: List<Mark>,
  pub readonly rhythm: Rhythm?,
  // The Sundays that count toward their present absence.
  pub readonly missed: List<Week>,
  // If a call has been made since they were last seen, this is the day that its rest ends.
  pub readonly rests_until: Date?,
}

// `weeks` are at least three different Sundays that they were absent from, and they haven't come
// since. This is said in terms of the book alone, so it doesn't trust how a rhythm is learned.
pub spec fn are_real_absences(weeks: [Week], book: Book, person: Person, now: Week) -> Bool {
  weeks.size >= 3
    and (every i in 1..weeks.size { weeks[i - 1] < weeks[i] })
    and (every week in weeks { week <= now and attendance.was_absent(book, person, week) })
    and (every week in weeks[0]..=now { not attendance.was_present(book, person, week) })
}

// All that's said of a friend follows from the book: their marks from its sheets, their rhythm from
// those marks, their rest from its calls, and their standing from the rhythm and the rest.
pub spec fn is_true_to_book(it: Friend, book: Book, today: Date) -> Bool {
  attendance.are_marks_of(it.marks, it.first, book, it.person, calendar.week_of(today))
    and rhythm.is_rhythm_of(it.rhythm, it.marks)
    and (if it.rhythm is some(learned) {
      it.missed.size == learned.missed.size
        and (every i, week in it.missed { week == it.first + learned.missed[i] })
        and is_end_of_rest(it.rests_until, book, it.person, it.first + learned.last_seen, today)
    } else {
      it.missed.is_empty() and it.rests_until is none
    })
    and has_right_standing(it, today)
}

// Someone is missed exactly when their absence is unusual, unless they have asked for no contact,
// are traveling or are resting after a call. This leaves open only whether someone who isn't
// overdue is in their rhythm or in their season.
spec fn has_right_standing(it: Friend, today: Date) -> Bool {
  if it.person.wants_no_contact { return it.standing == :no_contact }
  if any trip in it.person.trips { trip.from <= today <= trip.to } {
    return it.standing == :traveling
  }

  learned = it.rhythm else return it.standing == :learning
  if learned.missed.size < 2 * learned.usual_gap + 3 {
    return it.standing is :in_rhythm | :in_season
  }

  it.standing == if it.rests_until is some(day) and today < day { Standing.called } else { :missed }
}

pub fn Friend.new(book: Book, person: Person, today: Date) -> Friend {
  claim result.person == person
  claim is_true_to_book(result, book, today)
  claim if result.standing == :missed {
    not person.wants_no_contact
      and not person.is_traveling(today)
      and are_real_absences(result.missed, book, person, calendar.week_of(today))
  }

  // Nobody is kept off the list by a call that's six weeks old, or that hasn't been made yet.
  claim if result.standing == :called {
    any call in book.calls.values() { 0 <= today.day_number() - call.day.day_number() < 42 }
  }

  now = calendar.week_of(today)
  first = attendance.first_week(book, now)
  marks = attendance.marks(book, person, first, now)
  found = rhythm.learn(marks)
  rests_until = found.map(it => end_of_rest(book, person, first + it.last_seen, today)) else none
  is_resting = rests_until is some(day) and today < day
  standing: Standing = match found {
    _ if person.wants_no_contact => :no_contact
    _ if person.is_traveling(today) => :traveling
    none => :learning
    some(it) if it.is_broken() => if is_resting { :called } else { :missed }
    some(it) if is_away_for_season(it, marks) => :in_season
    some(_) => :in_rhythm
  }

  missed: List<Week> = if found is some(it) { it.missed.map(at => first + at) } else { [] }
  Friend { person, standing, first, marks, rhythm: found, missed, rests_until }
}

// Returns the day that a call's rest ends, or none if it gives this person no rest.
spec fn rest_from(call: Call, book: Book, person: Person, last_seen: Int, today: Date) -> Date? {
  is_for_home = any id in call.reached { book.people.get(id)?.household == person.household }
  week = try Week.of(last_seen)
  if not is_for_home or call.day <= calendar.sunday(week) or today < call.day { return none }
  call.day.plus_days(match call.kind {
    :spoke | :visited => 42
    :wrote => 21
    :left_message => 7
  })
}

// `end` is the latest day that any call's rest ends.
spec fn is_end_of_rest(
  end: Date?,
  book: Book,
  person: Person,
  last_seen: Int,
  today: Date,
) -> Bool {
  (end is none
      or any call in book.calls.values() { rest_from(call, book, person, last_seen, today) == end })
    and (every _, call in book.calls {
      if rest_from(call, book, person, last_seen, today) is some(day) {
        end is some(latest) and day <= latest
      }
    })
}

// A call to anyone in the household counts, so that a family isn't called once for each member.
fn end_of_rest(book: Book, person: Person, last_seen: Week, today: Date) -> Date? {
  claim is_end_of_rest(result, book, person, last_seen, today)

  calls =
    book.calls_to(person.household).filter(call => calendar.sunday(last_seen) < call.day <= today)
  prove every call in calls {
    rest_from(call, book, person, last_seen, today) == call.day.plus_days(call.kind.rest_days)
  }

  prove every call in calls { book.calls.values().has(call) }
  ends = calls.filter_map(call => call.day.plus_days(call.kind.rest_days))
  prove every end in ends {
    any call in calls { rest_from(call, book, person, last_seen, today) == end }
  }

  ends.max()
}

fn is_away_for_season(learned: Rhythm, marks: [Mark]) -> Bool {
  rhythm.is_in_season(learned.season, marks.size - 1) and marks[learned.last_seen..].has(:absent)
}

pub fn Friend.name(self) -> Str { @person.details.name }

pub fn Friend.first_seen(self) -> Date? { calendar.sunday(@first + try @marks.find(:present)) }

pub fn Friend.last_seen(self) -> Date? {
  claim (result is none) == not @marks.has(:present)
  claim if result is some(day) {
    any at, mark in @marks {
      mark == :present
        and day == calendar.sunday(@first + at)
        and (every later in at + 1..@marks.size { @marks[later] != :present })
    }
  }

  calendar.sunday(@first + try @marks.find_last_where(mark => mark == :present))
}

// Whether they came within the last three Sundays, after an absence that was unusual for them.
pub fn Friend.has_just_returned(self) -> Bool {
  if @standing != :in_rhythm { return false }
  for at in max(0, @marks.size - 3)..@marks.size {
    if @marks[at] == :present
        and rhythm.learn(@marks[..at]) is some(before)
        and before.is_broken() {
      return true
    }
  }

  false
}
