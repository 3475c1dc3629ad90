// The sentences that the page uses about people.
import locale
import time { Date }
import ./calendar
import ./friend { Friend }
import ./rhythm
import ./season { Season }

// The year is left out when it's plain which one is meant.
pub fn day(date: Date, today: Date) -> Text {
  if time.days_between(date, today).abs() > 300 { return locale.date(date, :long) }
  "{locale.month_name(date.month)} {date.day}"
}

pub fn habit(friend: Friend) -> Text {
  rhythm = friend.rhythm else return "Hasn’t come often enough yet to show a rhythm."
  pace = "Usually comes {rhythm.pace.label.lower_ascii()}"
  away = rhythm.season else return "{pace}."
  "{pace}, and is away {season_away(friend, away)}."
}

pub fn season_away(friend: Friend, away: Season) -> Text {
  from = locale.month_name(month_at(friend, away.first_away()))
  to = locale.month_name(month_at(friend, away.last_away()))
  "every {season_name(month_at(friend, away.middle()))}, from about {from} to {to}"
}

fn month_at(friend: Friend, at: Int) -> time.Month { calendar.sunday(friend.first + at).month }

table season_name(month: Int) -> Str {
  3..=5  => "spring"
  6..=8  => "summer"
  9..=11 => "fall"
  else   => "winter"
}

pub fn absence(friend: Friend, today: Date) -> Text {
  seen = "Last with us on {day(friend.last_seen() else return "Not ticked off yet.", today)}"
  if friend.missed.is_empty() { return "{seen}." }
  meetings = friend.missed.size.with_noun("meeting", "meetings")
  "{seen}, and has missed {meetings} since{apart_from_season(friend)}."
}

fn apart_from_season(friend: Friend) -> Str {
  if friend.rhythm?.season is none { "" } else { ", outside their season away" }
}

// Says what it would take for someone to be suggested.
pub fn outlook(friend: Friend) -> Text {
  if friend.standing == :no_contact { return "They won’t be suggested for a call." }
  learned = friend.rhythm else return "A rhythm takes {rhythm.least_visits} visits to learn."
  "For them, it’s unusual to miss {learned.unusual_after()} in a row{apart_from_season(friend)}."
}

// Says in a few words why someone isn't on the list.
pub fn why_not_listed(friend: Friend, today: Date) -> Text {
  visits = friend.marks.count(mark => mark == :present)
  match friend.standing {
    :called if friend.rests_until is some(end) => "Off the list until {day(end, today)}"
    :traveling if friend.person.back_after(today) is some(end) =>
      "Traveling until {day(end, today)}"
    :in_season if friend.rhythm?.season is some(away) => "Away {season_away(friend, away)}"
    :in_rhythm if friend.last_seen() is some(seen) => "With us again on {day(seen, today)}"
    :learning if visits > 0 => "Has come {visits.with_noun("time", "times")} so far"
    :learning => "Not ticked off yet"
    else => friend.standing.label
  }
}

pub fn households_to_call(count: Int) -> Text {
  spelled = ["No", "One", "Two", "Three", "Four", "Five", "Six", "Seven", "Eight", "Nine"]
  number = if spelled.get(count) is some(word) { "{word}" } else { "{count}" }
  "{number} {if count == 1 { "household" } else { "households" }} might welcome a call"
}
