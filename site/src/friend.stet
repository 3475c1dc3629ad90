// How things stand with one person today.
import time { Date }
import ./attendance { Mark }
import ./book { Book, Person }
import ./calendar { Week }
import ./rhythm { Rhythm }

pub table Standing | label: Str {
  missed           | "Missed"
  called           | "Recently called"
  traveling        | "Traveling"
  in_season        | "Away for the season"
  in_rhythm        | "In their rhythm"
  learning         | "Still learning"
  no_contact       | "Asked for no contact"
}

pub type Friend {
  pub readonly person: Person,
  pub readonly standing: Standing,
  // There's a mark for each week from `first` up to this one.
  pub readonly first: Week,
  pub readonly marks: List<Mark>,
  pub readonly rhythm: Rhythm?,
  // The Sundays that count toward their present absence.
  pub readonly missed: List<Week>,
  // If a call has been made since they were last seen, this is the day that its rest ends.
  pub readonly rests_until: Date?,
}

// `weeks` are at least three different Sundays that they were absent from, and they haven't come
// since. This is said in terms of the book alone, so it doesn't trust how a rhythm is learned.
pub spec fn are_real_absences(weeks: [Week], book: Book, person: Person, now: Week) -> Bool {
  weeks.size >= 3
    and (every i in 1..weeks.size { weeks[i - 1] < weeks[i] })
    and (every week in weeks { week <= now and attendance.was_absent(book, person, week) })
    and (every week in weeks[0]..=now { not attendance.was_present(book, person, week) })
}

pub fn Friend.new(book: Book, person: Person, today: Date) -> Friend {
  claim result.person == person
  claim if result.standing == :missed {
    not person.wants_no_contact
      and not person.is_traveling(today)
      and are_real_absences(result.missed, book, person, calendar.week_of(today))
  }

  // Nobody is missed unless the absence is unusual for them, or while a call's rest lasts.
  claim if result.standing == :missed {
    result.rhythm is some(learned)
      and result.missed.size >= 2 * learned.usual_gap + 3
      and not (result.rests_until is some(day) and today < day)
  }

  // A broken rhythm is passed over only for one of these reasons.
  claim if result.rhythm is some(learned) and learned.is_broken() and result.standing != :missed {
    person.wants_no_contact
      or person.is_traveling(today)
      or (result.rests_until is some(day) and today < day)
  }

  now = calendar.week_of(today)
  first = attendance.first_week(book, now)
  marks = attendance.marks(book, person, first, now)
  found = rhythm.learn(marks)
  rests_until = found.map(it => end_of_rest(book, person, first + it.last_seen, today)) else none
  is_resting = rests_until is some(day) and today < day
  standing: Standing = match found {
    _ if person.wants_no_contact => :no_contact
    _ if person.is_traveling(today) => :traveling
    none => :learning
    some(it) if it.is_broken() => if is_resting { :called } else { :missed }
    some(it) if is_away_for_season(it, marks) => :in_season
    some(_) => :in_rhythm
  }

  missed: List<Week> = if found is some(it) { it.missed.map(at => first + at) } else { [] }
  Friend { person, standing, first, marks, rhythm: found, missed, rests_until }
}

// A call to anyone in the household counts, so that a family isn't called once for each member.
fn end_of_rest(book: Book, person: Person, last_seen: Week, today: Date) -> Date? {
  book.calls_to(person.household)
    .filter(call => calendar.sunday(last_seen) < call.day <= today)
    .filter_map(call => call.day.plus_days(call.kind.rest_days))
    .max()
}

fn is_away_for_season(learned: Rhythm, marks: [Mark]) -> Bool {
  rhythm.is_in_season(learned.season, marks.size - 1) and marks[learned.last_seen..].has(:absent)
}

pub fn Friend.name(self) -> Str { @person.details.name }

pub fn Friend.first_seen(self) -> Date? { calendar.sunday(@first + try @marks.find(:present)) }

pub fn Friend.last_seen(self) -> Date? {
  calendar.sunday(@first + try @marks.find_last_where(mark => mark == :present))
}

// Whether they came within the last three Sundays, after an absence that was unusual for them.
pub fn Friend.has_just_returned(self) -> Bool {
  if @standing != :in_rhythm { return false }
  for at in max(0, @marks.size - 3)..@marks.size {
    if @marks[at] == :present
        and rhythm.learn(@marks[..at]) is some(before)
        and before.is_broken() {
      return true
    }
  }

  false
}
