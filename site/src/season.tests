import random
import ./helpers { read_marks }

fn here(weeks: Size) -> Text { "x".repeat(weeks) }
fn gone(weeks: Size) -> Text { ".".repeat(weeks) }

test "two winters away make a season of the weeks they share, and two more at each end" {
  // The spells are weeks 10 to 25 and 64 to 79. A year on, the first would be 62 to 77.
  marks = read_marks(here(10) + gone(16) + here(38) + gone(16) + here(10))
  season = find(marks) else panic("there's a season")
  expect (season.first_away(), season.last_away()) == (64, 77)
  expect [113, 114, 131, 132].map(at => season.has(at)) == [false, true, true, false]
}

test "announced travel shows a season too, but weeks that nobody recorded don't" {
  expect find(read_marks((here(36) + "t".repeat(16)).repeat(2) + "x")) is not none
  expect find(read_marks((here(36) + "?".repeat(16)).repeat(2) + "x")) is none
  expect find(read_marks((here(36) + "c".repeat(16)).repeat(2) + "x")) is none
}

test "two spells that share only canceled or unrecorded weeks aren't a season" {
  // They missed the six weeks before the summer's break one year, and the six after it the next.
  for letter in ["c", "?"] {
    summer = letter.repeat(8)
    expect find(read_marks(here(10) + gone(6) + summer + here(44) + summer + gone(6) + "x")) is none
  }
}

test "a season takes six weeks that they were really away in both years" {
  for (first, second, is_season) in [
    ("......x", "......x", true),
    ("..c....", ".......", true),
    ("..c....", "..?.t..", true),
    ("..c....", "....?..", false),
    ("..c....", "......x", false),
    ("......x", "..c....", false),
  ] {
    marks = read_marks(here(10) + first + here(45) + second + here(3))
    expect (find(marks) is not none) == is_season
  }
}

test "one long spell isn't a season, and nor are two at different times of year" {
  expect find(read_marks(here(60) + gone(16) + here(30))) is none
  expect find(read_marks(here(10) + gone(80) + here(10))) is none
  expect find(read_marks(here(10) + gone(12) + here(20) + gone(12) + here(10))) is none
}

test "of two times of year away, the longer is the season" {
  for (first, second, first_away) in [(12, 7, 57), (7, 12, 82)] {
    year = here(5) + gone(first) + here(25 - first) + gone(second) + here(22 - second)
    season = find(read_marks(year.repeat(2))) else panic("there's a season")
    expect (season.first_away(), season.last_away()) == (first_away, first_away + 11)
  }
}

test "a spell that they haven't come back from isn't a season" {
  expect find(read_marks((here(36) + gone(16)).repeat(2))) is none
}

test "the gaps of someone who comes once a quarter aren't seasons" {
  expect find(read_marks(("x" + gone(12)).repeat(12) + "x")) is none
}

test "a season is forgotten after a year of staying home" {
  winters = (here(36) + gone(16)).repeat(2)
  expect find(read_marks(winters + here(52))) is not none
  expect find(read_marks(winters + here(53))) is none
}

test "a season is forgotten after a year that wasn't recorded, if they come during the next" {
  winters = (here(36) + gone(16)).repeat(2) + here(36) + "?".repeat(16)
  expect find(read_marks(winters + here(36))) is not none
  expect find(read_marks(winters + here(37))) is none
}

test "a season isn't forgotten while they're still away" {
  winters = (here(36) + gone(16)).repeat(2) + here(36)
  expect find(read_marks(winters + gone(200))) == find(read_marks(winters))
}

// Three or four years of someone who goes away at about the same time in most of them, with some
// weeks canceled, unrecorded or spent traveling.
fn some_years(seed: u32) -> List<Mark> {
  var luck = random.new(seed)
  habit = ["x", "x", "x.", "x...", "x........"][luck.below(5)]
  var marks = read_marks(habit.repeat(210))
  marks.truncate(140 + luck.below(70))
  (leaves, stays) = (luck.below(52), [4, 6, 8, 16, 44][luck.below(5)])
  for year in 0..4 {
    if luck.below(5) == 0 { continue }
    from = 52 * year + leaves + luck.below(4)
    for at in from..min(from + stays + luck.below(4), marks.size) { marks[at] = :absent }
  }

  for _ in 0..luck.below(40) {
    marks[luck.below(marks.size)] = [Mark.canceled, :unrecorded, :traveling][luck.below(3)]
  }

  marks
}

// Someone who drifts off for more than a year, and looks in up to four times meanwhile.
fn a_lapse(seed: u32) -> List<Mark> {
  var luck = random.new(seed)
  weeks = 58 + luck.below(60)
  var marks = read_marks(here(20) + gone(weeks) + here(20))
  for _ in 0..luck.below(5) { marks[20 + luck.below(weeks)] = :present }
  marks
}

// A slow model, which goes week by week. Returns each stretch that could be a season, as its first
// week and its length, without any grace.
fn possible_seasons(marks: [Mark]) -> List<(Int, Int)> {
  var visits = List<Int>(), lengths = List<Int>(), away = 0
  for at, mark in marks {
    if mark is :absent | :traveling { away += 1 }
    if mark != :present { continue }
    if not visits.is_empty() { lengths.push(away) }
    visits.push(at)
    away = 0
  }

  if lengths.is_empty() { return [] }
  long = max(6, 2 * lengths.sorted()[lengths.size / 2] + 3)

  // For each week of a long spell, this has the visit that ended it.
  var ends = Map<Int, Int>()
  for i, length in lengths {
    for at in visits[i] + 1..visits[i + 1] {
      if length >= long { ends[at] = visits[i + 1] }
    }
  }

  var stretches = List<(Int, Int)>(), run = 0
  for at in 0..marks.size {
    if ends.get(at) is some(end)
        and ends.get(at - 52) is some(earlier)
        and visits.count(visit => earlier <= visit < end) >= 3 {
      run += 1
    } else if run > 0 {
      stretches.push((at - run, min(run, 40)))
      run = 0
    }
  }

  stretches.filter(((from, length)) => {
    years = List.filled_by(length, i => [marks[from + i], marks[from + i - 52]])
    end = ends.get(from) else panic("a stretch is inside a spell")
    has_lapsed = visits.any(visit => visit >= end + 52)
      and visits.any(visit => visit > from and (visit - from) % 52 < length)
    not has_lapsed and years.count(both => both.all(mark => mark is :absent | :traveling)) >= 6
  })
}

// The claims say that a season that's found is real. This also sees that none is overlooked.
test "the season is the longest that a slow model can find" (seed: u32) {
  for marks in [some_years(seed), a_lapse(seed)] { expect_longest_season(marks) }
}

fn expect_longest_season(marks: [Mark]) {
  possible = possible_seasons(marks)
  if find(marks) is some(season) {
    expect possible.has((season.start + 2, season.weeks - 4))
    expect possible.all(((_, length)) => length <= season.weeks - 4)
  } else {
    expect possible.is_empty()
  }
}
