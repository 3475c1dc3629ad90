import ./care
import ./helpers { days_ago }

test "the sample tells the same stories all year round" {
  for week in 0..53 {
    today = days_ago(8 * week)
    review = care.review(meeting(today), today)
    names =
      review.suggestions.map(suggestion => suggestion.missed.map(it => "{it.name()}").join(" & "))
    expect names == ["Ruth Pemberton & Amos Pemberton", "Theo Okafor", "June Satterthwaite"]
    expect review.friends.filter(it => it.has_just_returned()).any(it => it.name() == "Owen Tull")
    expect review.friends.count(it => it.rhythm?.season is not none) == 3
  }
}
