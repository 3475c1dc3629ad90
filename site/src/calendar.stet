// The meeting worships on Sundays, so the book counts time in weeks that begin on one.
import time { Date }

// This is the day number of Sunday, January 2, 2000, when week 0 begins.
const first_sunday = 10_958

pub const last_week = 10_000
pub const weeks_in_year = 52

pub type Week = Int where 0 <= it <= last_week

pub fn sunday(week: Week) -> Date {
  claim result.weekday() == 7

  Date.from_day_number(first_sunday + 7 * week)
}

// Returns the week of the latest Sunday that's on or before `day`. A day that's outside the
// calendar gets the nearest week that's in it.
pub fn week_of(day: Date) -> Week {
  spec days_since = day.day_number() - sunday(result).day_number()
  claim (days_since >= 0 or result == 0) and (days_since < 7 or result == last_week)

  (day.day_number() - first_sunday).floor_div(7).clamp(0, last_week)
}

// Returns `count` weeks, oldest first, or fewer where the calendar begins.
pub fn weeks_ending(last: Week, count: Size) -> List<Week> {
  first = max(0, last - count + 1)
  List.filled_by(last - first + 1, at => first + at)
}

expect weeks_ending(9, 3) == [7, 8, 9] and weeks_ending(1, 3) == [0, 1]
expect "{sunday(0)}" == "2000-01-02"

test "a week runs from its Sunday to the next Saturday" (week: Week) {
  expect sunday(week).weekday() == 7
  for days in 0..7 {
    expect week_of(Date.from_day_number(sunday(week).day_number() + days)) == week
  }
}
