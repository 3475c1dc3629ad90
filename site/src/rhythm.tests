import random
import ./helpers { read_marks }

fn rhythm_of(line: Str) -> Rhythm {
  learn(read_marks(line)) else panic("there are too few visits")
}

// Returns how many absences it takes, after this history, for one to be noticed.
fn absences_until_noticed(history: Str) -> Int {
  for count in 0..300 {
    if rhythm_of(history + ".".repeat(count)).is_broken() { return count }
  }

  panic("they were never missed")
}

// Writes the Sundays of someone who missed this many meetings between each visit and the next.
fn with_gaps(gaps: [Size]) -> Text { "x" + gaps.map(gap => ".".repeat(gap) + "x").join("") }

// Returns when they'd be noticed after these gaps, and how often they're said to come.
fn habit_after(gaps: [Size]) -> (Int, Pace) {
  (absences_until_noticed(with_gaps(gaps)), rhythm_of(with_gaps(gaps)).pace)
}

test "each rhythm has its own idea of a long absence" {
  habits = ["x", "..xxxx", ".x", "...x", "....x...x...x", "............x"]
  expect habits.map(habit => absences_until_noticed(habit.repeat(10))) == [3, 7, 5, 9, 11, 27]
  expect habits.map(habit => rhythm_of(habit.repeat(10)).pace)
    == [Pace.weekly, :most_weeks, :every_other_week, :monthly, :monthly, :now_and_then]
}

test "there's no rhythm until the third visit" {
  expect learn([]) is none
  expect learn(read_marks("xx..........")) is none
  expect rhythm_of("xxx...").is_broken()
}

test "one illness doesn't make a long absence usual" {
  expect absences_until_noticed("xxxxxxxx .......... xx") == 3
}

test "a newcomer's one long absence is left out of their usual gap and their pace" {
  expect habit_after([52, 0, 0, 0, 0, 0, 0]) == (3, Pace.weekly)
  expect habit_after([20, 3, 3, 3]) == (9, Pace.monthly)
  expect habit_after([52, 0]) == (3, Pace.weekly)
}

test "a newcomer's gap is set aside from twice their next longest, plus three" {
  expect habit_after([1, 1, 5]) == (5, Pace.every_other_week)
  expect habit_after([1, 1, 4]) == (11, Pace.monthly)
}

test "a newcomer's gap is measured in meetings missed, and not in weeks" {
  expect absences_until_noticed("x.x.x ..c.?. x") == 11
  expect absences_until_noticed("x.x.x ..t.t. x") == 11
}

test "a newcomer's season away doesn't hide a long gap outside it" {
  winter = "x" + ".".repeat(20) + "x"
  rhythm = rhythm_of(winter + "x" + "?".repeat(29) + winter + "x??x....x")
  expect rhythm.season is not none and rhythm.usual_gap == 0
}

test "with few visits, two long gaps that aren't a season make the book slow to notice" {
  expect absences_until_noticed(with_gaps([0, 52, 30, 0])) == 107
}

test "only one of a newcomer's gaps is set aside, and neither of two that tie" {
  expect absences_until_noticed(with_gaps([30, 10, 0, 0])) == 23
  expect absences_until_noticed(with_gaps([10, 10, 0, 0])) == 23
}

test "from eight gaps on, just the longest eighth are set aside" {
  expect absences_until_noticed(with_gaps([20, 5, 0, 0, 0, 0, 0, 0])) == 13
}

// These are too short to be part of a season.
type ShortGap = Int where 0 <= it <= 5

test "one unusually long absence, wherever it falls, teaches nothing about a newcomer" (
  first: ShortGap,
  more: List<ShortGap>,
  extra: u8,
) {
  var steady: List<Size> = [first]
  for gap in more[..min(more.size, 5)] { steady.push(gap) }
  longest = steady.max() else panic("there's always a first gap")
  expected = (2 * longest + 3, pace_for(100 * steady.size / (steady.size + steady.sum())))
  for at in 0..=steady.size {
    var gaps = copy steady
    gaps.insert(at, 2 * longest + 3 + extra)
    expect habit_after(gaps) == expected
  }
}

test "a new habit replaces an old one" {
  expect absences_until_noticed("...x".repeat(30) + "x".repeat(24)) == 3
  expect absences_until_noticed("x".repeat(100) + "...x".repeat(4)) == 9
}

test "canceled, unrecorded and traveling weeks neither add to an absence nor end it" {
  expect rhythm_of("xxxx .c?t. cc??tt").missed == [4, 8]
  expect not rhythm_of("xxxx .c?t. cc??tt").is_broken()
  expect rhythm_of("xxxx .c?t. cc??tt.").is_broken()
}

test "someone who winters away is missed only if they don't come back in the spring" {
  year = "x".repeat(36) + ".".repeat(16)

  // That's 16 weeks of winter, 2 of grace, and the 3 that anyone who comes weekly gets.
  expect absences_until_noticed(year.repeat(2) + "x".repeat(36)) == 21

  // In the summer they're missed as soon as anyone would be.
  expect absences_until_noticed(year.repeat(2) + "x".repeat(15)) == 3
}

test "a winter that nobody recorded doesn't make the next one unusual" {
  year = "x".repeat(36) + ".".repeat(16)
  for letter in ["?", "c"] {
    history = year.repeat(2) + "x".repeat(36) + letter.repeat(16) + "x".repeat(36)
    expect absences_until_noticed(history) == 21
  }
}

type WeeksAway = Int where 6 <= it <= 40

test "once a season is learned, it's no cause for a call, whichever weeks go unrecorded" (
  away: WeeksAway,
  seed: u32,
) {
  year = read_marks("x".repeat(52 - away) + ".".repeat(away))
  var marks = year + year + [Mark.present], luck = random.new(seed)
  for _ in 0..3 {
    percent_lost = [0, 20, 60, 100][luck.below(4)]
    for mark in year[1..] + [Mark.present] {
      lost = [Mark.unrecorded, :canceled][luck.below(2)]
      marks.push(if mark == :absent and luck.below(100) < percent_lost { lost } else { mark })
      expect learn(marks)?.is_broken() == false
    }
  }
}

test "someone who comes monthly can have a season too" {
  year = "...x".repeat(8) + ".".repeat(20)
  rhythm = rhythm_of(year.repeat(2) + "...x".repeat(8))
  expect rhythm.season is not none and rhythm.pace == :monthly and rhythm.usual_gap == 3
}

// Writes three runs of this many visits, each `gap` meetings apart, with `away` missed between
// runs.
fn three_runs(visits: Size, gap: Size, away: Size) -> Text {
  List.filled(3, with_gaps(List.filled(visits - 1, gap))).join(".".repeat(away))
}

test "a season takes six weeks, and twice the gap that they mostly leave, plus three" {
  (fay, hal, ivy) = (three_runs(11, 3, 11), three_runs(23, 1, 7), three_runs(12, 3, 7))
  expect [fay, hal, ivy].map(it => absences_until_noticed(it)) == [22, 14, 9]
  expect rhythm_of(ivy).season is none
}

// This doesn't say what makes a season. Either the time away is one, or it isn't unusual for them.
test "whatever their pace, the same six weeks or more away each year are no cause for a call" {
  for gap in 0..13 {
    for visits in 3..=46 {
      at_home = with_gaps(List.filled(visits - 1, gap))
      if not (6 <= 52 - at_home.size <= 40) { continue }
      years = read_marks(at_home.pad_end(52, fill: '.').repeat(5))
      for weeks in 105..=years.size { expect learn(years[..weeks])?.is_broken() == false }
    }
  }
}

test "within a year, weeks that don't count change nothing that's learned" (drawn: List<Mark>) {
  marks = drawn[..min(drawn.size, 50)]
  counted = marks.filter(mark => mark is :present | :absent)
  expect learn(marks).map(it => (it.pace, it.usual_gap, it.missed.size))
    == learn(counted).map(it => (it.pace, it.usual_gap, it.missed.size))
}

test "anyone with a rhythm who stops coming is missed in the end" (marks: List<Mark>) {
  gone = marks + List.filled(15 * marks.size + 52, Mark.absent)
  if learn(gone) is some(rhythm) { expect rhythm.is_broken() }
}
