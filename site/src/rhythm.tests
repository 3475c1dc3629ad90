import ./helpers { read_marks }

fn rhythm_of(line: Str) -> Rhythm {
  learn(read_marks(line)) else panic("there are too few visits")
}

// Returns how many absences it takes, after this history, for one to be noticed.
fn absences_until_noticed(history: Str) -> Int {
  for count in 0..300 {
    if rhythm_of(history + ".".repeat(count)).is_broken() { return count }
  }

  panic("they were never missed")
}

test "each rhythm has its own idea of a long absence" {
  habits = ["x", "..xxxx", ".x", "...x", "....x...x...x", "............x"]
  expect habits.map(habit => absences_until_noticed(habit.repeat(10))) == [3, 7, 5, 9, 11, 27]
  expect habits.map(habit => rhythm_of(habit.repeat(10)).pace)
    == [Pace.weekly, :most_weeks, :every_other_week, :monthly, :monthly, :now_and_then]
}

test "there's no rhythm until the third visit" {
  expect learn([]) is none
  expect learn(read_marks("xx..........")) is none
  expect rhythm_of("xxx...").is_broken()
}

test "one illness doesn't make a long absence usual" {
  expect absences_until_noticed("xxxxxxxx .......... xx") == 3
}

test "a new habit replaces an old one" {
  expect absences_until_noticed("...x".repeat(30) + "x".repeat(24)) == 3
  expect absences_until_noticed("x".repeat(100) + "...x".repeat(4)) == 9
}

test "canceled, unrecorded and traveling weeks neither add to an absence nor end it" {
  expect rhythm_of("xxxx .c?t. cc??tt").missed == [4, 8]
  expect not rhythm_of("xxxx .c?t. cc??tt").is_broken()
  expect rhythm_of("xxxx .c?t. cc??tt.").is_broken()
}

test "someone who winters away is missed only if they don't come back in the spring" {
  year = "x".repeat(36) + ".".repeat(16)

  // That's 16 weeks of winter, 2 of grace, and the 3 that anyone who comes weekly gets.
  expect absences_until_noticed(year.repeat(2) + "x".repeat(36)) == 21

  // In the summer they're missed as soon as anyone would be.
  expect absences_until_noticed(year.repeat(2) + "x".repeat(15)) == 3
}

test "someone who comes monthly can have a season too" {
  year = "...x".repeat(8) + ".".repeat(20)
  rhythm = rhythm_of(year.repeat(2) + "...x".repeat(8))
  expect rhythm.season is not none and rhythm.pace == :monthly and rhythm.usual_gap == 3
}

test "within a year, weeks that don't count change nothing that's learned" (drawn: List<Mark>) {
  marks = drawn[..min(drawn.size, 50)]
  counted = marks.filter(mark => mark is :present | :absent)
  expect learn(marks).map(it => (it.pace, it.usual_gap, it.missed.size))
    == learn(counted).map(it => (it.pace, it.usual_gap, it.missed.size))
}

test "anyone with a rhythm who stops coming is missed in the end" (marks: List<Mark>) {
  gone = marks + List.filled(15 * marks.size + 52, Mark.absent)
  if learn(gone) is some(rhythm) { expect rhythm.is_broken() }
}
