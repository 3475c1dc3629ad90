// How each of a person's Sundays is drawn.
import time
import ./calendar { Week }
import ./friend { Friend }
import ./rhythm

pub table Stroke | label: Str {
  present        | "Present"
  absent         | "Not there"
  missed         | "Missed"
  in_season      | "Usual season away"
  traveling      | "Announced travel"
  canceled       | "Canceled"
  unrecorded     | "Not recorded"
  blank          | "Not in the book"
}

// `week` may be outside the book, as at either end of a year. A week is blank then, and until the
// person's first visit.
pub fn stroke(friend: Friend, week: Int) -> Stroke {
  // Nothing is drawn as an absence that isn't one.
  claim if result is :absent | :missed | :in_season {
    friend.marks.get(week - friend.first) == :absent
  }

  claim if friend.standing == :no_contact { result != :missed }

  at = week - friend.first
  mark = friend.marks.get(at) else return :blank
  if not friend.marks[..at + 1].has(:present) { return :blank }
  match mark {
    :present => :present
    :traveling => :traveling
    :canceled => :canceled
    :unrecorded => :unrecorded
    :absent if rhythm.is_in_season(friend.rhythm?.season, at) => :in_season
    :absent if friend.standing is :missed | :called and friend.missed.any(it => it == week) =>
      :missed
    :absent => :absent
  }
}

pub fn past_year(now: Week) -> List<Week> { calendar.weeks_ending(now, calendar.weeks_in_year) }

pub fn sundays_in(year: time.Year) -> List<Week> {
  first = calendar.week_of(time.Date { year, month: 1, day: 7 })
  last = calendar.week_of(time.Date { year, month: 12, day: 31 })
  calendar.weeks_ending(last, last - first + 1)
}
