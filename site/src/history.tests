import json
import ./book { Details, Status }
import ./helpers { add, call, days_ago, small_meeting, today }

const last_sunday = calendar.week_of(today)

fn at(time: Stamp) -> Occasion { Occasion { time, number: time } }

fn meeting_with_ann() -> (Book, PersonId) {
  var meeting = small_meeting()
  ann = add(edit meeting, "Ann Reed", "xxx...")
  (meeting, ann)
}

test "only what was changed is dated, and after what it replaced even if the clock is behind" {
  var (meeting, ann) = meeting_with_ann()
  home = meeting.people[ann].household
  for (time, phone) in [(500, "555-0101"), (100, "555-0102")] {
    details = Details { name: "Ann Reed", phone }
    change(edit meeting, at(time), it => it.change_person(ann, details, home))
  }

  expect meeting.history.people.values() == [PersonStamps { phone: 501 }]
  expect meeting.history.sheets.is_empty() and meeting.history.title == 0
}

test "finishing goes by the clock, and a sheet that opens by itself beats just that finish" {
  var (meeting, ann) = meeting_with_ann()
  week = last_sunday + 1
  change(edit meeting, at(100), it => it.tick(week, ann, true))
  change(edit meeting, at(200), it => it.set_status(week, :finished))
  if each(false, true) {
    change(edit meeting, at(300), it => it.tick(week, ann, false))
    expect meeting.history.sheets[week].ticks[ann] == 300
  } else {
    change(edit meeting, at(300), it => it.set_status(week, :canceled))
    change(edit meeting, at(400), it => it.set_status(week, :open))
    expect meeting.history.sheets[week].cancellation == 400
  }

  expect meeting.history.sheets[week].finish == 201
}

test "what's deleted is remembered without its words" {
  var (meeting, ann) = meeting_with_ann()
  trip = Trip { from: days_ago(9), to: days_ago(2), note: "In hospital" }
  meeting.add_trip(ann, trip)
  talk = Call { reached: [ann], caller: none, day: today, kind: :spoke, note: "Hip is mending" }
  id = meeting.record_call(talk) else panic("Ann is listed")
  change(edit meeting, at(100), it => it.remove_trip(ann, trip))
  change(edit meeting, at(200), it => it.remove_call(id))
  expect meeting.history.people[ann].trips.values() == [100]
  expect meeting.history.calls.values() == [Dated { value: false, at: 200 }]
  saved = json.encode(meeting)
  expect not saved.contains("hospital") and not saved.contains("mending")
}

test "removing someone deletes nothing on other devices, and leaves no dates of theirs" {
  var (meeting, ann) = meeting_with_ann()
  call(edit meeting, ann, 3)
  change(edit meeting, at(100), it => it.tick(last_sunday, ann, true))
  change(edit meeting, at(200), it => it.remove_person(ann))
  expect meeting.history.calls.is_empty()
  expect meeting.history.sheets.all((_, stamps) => stamps.ticks.is_empty())
}

test "moving out twice makes two households, even while the clock stands still" {
  var (meeting, ann) = meeting_with_ann()
  for _ in 0..2 {
    occasion = Occasion { ..Occasion.now(), time: 100 }
    change(edit meeting, occasion, it => it.change_person(ann, Details { name: "Ann Reed" }, none))
  }

  expect Set.of(meeting.history.homes.values()).size == 4
}

test "older calls that are alike in one book get different origins" {
  var (meeting, ann) = meeting_with_ann()
  for _ in 0..2 { call(edit meeting, ann, 3) }
  expect Set.of(completed(meeting).origins.values()).size == 2
}

test "taking a request back ends the older one, and asking again makes a new one" {
  var (meeting, ann) = meeting_with_ann()
  meeting.set_no_contact(ann, true)
  change(edit meeting, at(100), it => it.set_no_contact(ann, false))
  change(edit meeting, at(200), it => it.set_no_contact(ann, true))
  expect meeting.history.taken_back.map(it => it.number) == [0]
  expect meeting.history.askings.map(it => it.number) == [200]
}
