import ./helpers { today }
import ./history { Occasion }
import ./sample

// Returns the sample, with a dated change of each kind.
fn changed_sample() -> Book {
  var meeting = sample.meeting(today)
  [ruth, amos, theo, ..] = meeting.people.values() else panic("the sample has more than three")
  week = calendar.week_of(today)
  trip = Trip { from: today, to: today }
  history.change(edit meeting, Occasion { time: 100, number: 1 }, it => {
    it.rename("Elk Meeting")
    it.change_person(ruth.id, Details { name: "Ruth Cope", is_on_committee: true }, none)
    it.add_trip(amos.id, trip)
    it.tick(week, ruth.id, true)
    it.set_status(week - 1, :canceled)
    it.set_status(week - 2, :open)
    it.set_no_contact(theo.id, true)
  })

  history.change(edit meeting, Occasion { time: 200, number: 2 }, it => {
    it.remove_trip(amos.id, trip)
    it.tick(week, ruth.id, false)
    it.remove_call(it.calls.keys()[1])
    it.remove_person(theo.id)
  })

  meeting
}

test "a book is the same once it has been a ledger, and so are its dates" {
  meeting = if each(false, true) { changed_sample() } else { sample.meeting(today) }
  var again = of(meeting).to_book(meeting)
  expect of(again) == of(meeting)
  again.set_history(meeting.history)
  expect again == meeting
}

test "a ledger doesn't depend on a device's ids" {
  meeting = changed_sample()
  elsewhere = of(meeting).to_book(helpers.small_meeting())
  expect elsewhere.people.keys() != meeting.people.keys()
  expect of(elsewhere) == of(meeting)
}
