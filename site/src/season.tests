import ./helpers { read_marks }

fn here(weeks: Size) -> Text { "x".repeat(weeks) }
fn gone(weeks: Size) -> Text { ".".repeat(weeks) }

test "two winters away make a season of the weeks they share, and two more at each end" {
  // The spells are weeks 10 to 25 and 64 to 79. A year on, the first would be 62 to 77.
  marks = read_marks(here(10) + gone(16) + here(38) + gone(16) + here(10))
  season = find(marks) else panic("there's a season")
  expect (season.first_away(), season.last_away()) == (64, 77)
  expect [113, 114, 131, 132].map(at => season.has(at)) == [false, true, true, false]
}

test "announced travel shows a season too, but weeks that nobody recorded don't" {
  expect find(read_marks((here(36) + "t".repeat(16)).repeat(2) + "x")) is not none
  expect find(read_marks((here(36) + "?".repeat(16)).repeat(2) + "x")) is none
  expect find(read_marks((here(36) + "c".repeat(16)).repeat(2) + "x")) is none
}

test "one long spell isn't a season, and nor are two at different times of year" {
  expect find(read_marks(here(60) + gone(16) + here(30))) is none
  expect find(read_marks(here(10) + gone(80) + here(10))) is none
  expect find(read_marks(here(10) + gone(12) + here(20) + gone(12) + here(10))) is none
}

test "a spell that they haven't come back from isn't a season" {
  expect find(read_marks((here(36) + gone(16)).repeat(2))) is none
}

test "the gaps of someone who comes once a quarter aren't seasons" {
  expect find(read_marks(("x" + gone(12)).repeat(12) + "x")) is none
}

test "a season is forgotten after a year of staying home" {
  winters = (here(36) + gone(16)).repeat(2)
  expect find(read_marks(winters + here(52))) is not none
  expect find(read_marks(winters + here(53))) is none
}

test "a season isn't forgotten while they're still away" {
  winters = (here(36) + gone(16)).repeat(2) + here(36)
  expect find(read_marks(winters + gone(200))) == find(read_marks(winters))
}
