import ./helpers { read_marks }

fn here(weeks: Size) -> Text { "x".repeat(weeks) }
fn gone(weeks: Size) -> Text { ".".repeat(weeks) }

test "two winters away make a season of the weeks they share, and two more at each end" {
  // The spells are weeks 10 to 25 and 64 to 79. A year on, the first would be 62 to 77.
  marks = read_marks(here(10) + gone(16) + here(38) + gone(16) + here(10))
  season = find(marks) else panic("there's a season")
  expect (season.first_away(), season.last_away()) == (64, 77)
  expect [113, 114, 131, 132].map(at => season.has(at)) == [false, true, true, false]
}

test "announced travel shows a season too, but weeks that nobody recorded don't" {
  expect find(read_marks((here(36) + "t".repeat(16)).repeat(2) + "x")) is not none
  expect find(read_marks((here(36) + "?".repeat(16)).repeat(2) + "x")) is none
  expect find(read_marks((here(36) + "c".repeat(16)).repeat(2) + "x")) is none
}

test "two spells that share only canceled or unrecorded weeks aren't a season" {
  // They missed the six weeks before the summer's break one year, and the six after it the next.
  for letter in ["c", "?"] {
    summer = letter.repeat(8)
    expect find(read_marks(here(10) + gone(6) + summer + here(44) + summer + gone(6) + "x")) is none
  }
}

test "a season takes six weeks that they were really away in both years" {
  for (first, second, is_season) in [
    ("......x", "......x", true),
    ("..c....", ".......", true),
    ("..c....", "..?.t..", true),
    ("..c....", "....?..", false),
    ("..c....", "......x", false),
    ("......x", "..c....", false),
  ] {
    marks = read_marks(here(10) + first + here(45) + second + here(3))
    expect (find(marks) is not none) == is_season
  }
}

test "one long spell isn't a season, and nor are two at different times of year" {
  expect find(read_marks(here(60) + gone(16) + here(30))) is none
  expect find(read_marks(here(10) + gone(80) + here(10))) is none
  expect find(read_marks(here(10) + gone(12) + here(20) + gone(12) + here(10))) is none
}

test "a spell that they haven't come back from isn't a season" {
  expect find(read_marks((here(36) + gone(16)).repeat(2))) is none
}

test "the gaps of someone who comes once a quarter aren't seasons" {
  expect find(read_marks(("x" + gone(12)).repeat(12) + "x")) is none
}

test "a season is forgotten after a year of staying home" {
  winters = (here(36) + gone(16)).repeat(2)
  expect find(read_marks(winters + here(52))) is not none
  expect find(read_marks(winters + here(53))) is none
}

test "a season isn't forgotten while they're still away" {
  winters = (here(36) + gone(16)).repeat(2) + here(36)
  expect find(read_marks(winters + gone(200))) == find(read_marks(winters))
}
