import json
import ./book { Book, Details, Status, Trip }
import ./devices {
  add_friend, change, combine, exchange, homes, id, last_sunday, move, person, set_details,
  talk_with, tick, two_devices, visits,
}
import ./helpers { today }

test "people who got the same ids on two devices keep their own ticks, calls and homes" {
  var (tablet, phone) = two_devices()
  add_friend(edit tablet, 1, "Dee Moss")
  tick(edit tablet, 2, "Dee Moss", 0)
  add_friend(edit phone, 3, "Eve Stone")
  change(edit phone, 4, it => it.record_call(talk_with(it, ["Eve Stone"])))
  expect id(tablet, "Dee Moss") == id(phone, "Eve Stone")
  exchange(edit tablet, edit phone)
  expect (visits(tablet, "Dee Moss"), visits(tablet, "Eve Stone")) == (1, 0)
  expect tablet.calls_to(person(tablet, "Eve Stone").household).size == 1
  expect homes(tablet).size == 5 and tablet.calls.size == 2
}

test "each detail goes by its own latest change, whichever device combines first" {
  var (tablet, phone) = two_devices()
  set_details(edit tablet, 1, "Gil Hartman", Details { name: "Gilbert", phone: "555-0101" })
  set_details(edit phone, 2, "Gil Hartman", Details { name: "Gil Hartman", phone: "555-0102" })
  move(edit phone, 3, "Ann Reed", "Gil Hartman")
  move(edit tablet, 4, "Ann Reed", "Cora Clerk")
  change(edit tablet, 5, it => it.rename("Elk Meeting"))
  change(edit phone, 6, it => it.rename("Oak Meeting"))
  set_details(edit phone, 7, "Cora Clerk", Details { name: "Cora Clerk" })
  if each(false, true) {
    exchange(edit tablet, edit phone)
  } else {
    exchange(edit phone, edit tablet)
  }

  expect person(tablet, "Gilbert").details.phone == "555-0102" and tablet.title == "Oak Meeting"
  expect homes(tablet) == ["Ann Reed + Cora Clerk", "Gilbert"]
  expect not person(tablet, "Cora Clerk").details.is_on_committee
}

test "a deleted trip stays deleted, without its note, until it's added again later" {
  var (tablet, phone) = two_devices()
  trip = Trip { from: today, to: today, note: "In hospital" }
  change(edit tablet, 1, it => it.add_trip(id(it, "Ann Reed"), trip))
  exchange(edit tablet, edit phone)
  change(edit phone, -60, it => it.remove_trip(id(it, "Ann Reed"), trip))
  exchange(edit tablet, edit phone)
  expect not json.encode([tablet, phone]).contains("hospital")
  change(edit tablet, 2, it => it.add_trip(id(it, "Ann Reed"), trip))
  exchange(edit tablet, edit phone)
  expect person(phone, "Ann Reed").trips == [trip]
}

// Each device takes these steps with a finished Sunday. The first goes first, and they alternate.
test "a cancellation outlasts any finish, and otherwise the later mark wins" {
  stories: List<(List<Status>, List<Status>, Status)> = [
    ([:canceled], [:open, :finished], :canceled),
    ([:canceled, :open], [:canceled], :open),
    ([:canceled, :open], [:open, :canceled], :canceled),
    ([:canceled, :open], [], :open),
    ([:canceled, :open], [:open, :finished], :finished),
    ([:open, :finished], [:open], :finished),
    ([:open, :finished, :open], [:open, :finished], :open),
  ]

  (firsts, seconds, expected) = stories[each(0..stories.size)]
  var (tablet, phone) = two_devices()
  for at, step in firsts {
    change(edit tablet, 2 * at + 1, it => it.set_status(last_sunday, step))
  }

  for at, step in seconds {
    change(edit phone, 2 * at + 2, it => it.set_status(last_sunday, step))
  }

  exchange(edit tablet, edit phone)
  expect tablet.sheet(last_sunday).status == expected
}

test "a sheet whose ticks were taken off on different devices is unfinished" {
  var (tablet, phone) = two_devices()
  tick(edit tablet, 1, "Ann Reed", 0)
  exchange(edit tablet, edit phone)
  tick(edit tablet, 2, "Ann Reed", 0, is_present: false)
  tick(edit phone, 3, "Cora Clerk", 0, is_present: false)
  late = copy phone
  exchange(edit tablet, edit phone)
  expect tablet.sheet(last_sunday).status == :open

  // Nor does a late copy finish it once it's being filled in again.
  tick(edit tablet, 4, "Gil Hartman", 0)
  combine(edit tablet, late)
  expect tablet.sheet(last_sunday).status == :open
}

test "in older books a record stays, and this book's details win from then on" {
  var (tablet, phone) = two_devices()
  (gil, ann) = (person(phone, "Gil Hartman"), id(phone, "Ann Reed"))
  tablet.change_person(gil.id, Details { ..gil.details, phone: "555-0101" }, gil.household)
  tablet.tick(last_sunday - 9, ann, false)
  tablet.set_status(last_sunday, :open)
  tablet.remove_call(tablet.calls.keys()[0])
  phone.change_person(gil.id, Details { ..gil.details, phone: "555-0102" }, gil.household)
  phone.rename("Oak Meeting")
  phone.set_status(last_sunday - 1, :canceled)
  phone.add_trip(ann, Trip { from: today, to: today })
  exchange(edit tablet, edit phone)
  expect person(phone, "Gil Hartman").details.phone == "555-0101" and phone.title == "Test Meeting"
  expect visits(phone, "Ann Reed") == 15 and phone.calls.size == 1
  expect [0, 1].map(ago => phone.sheet(last_sunday - ago).status) == [:finished, :canceled]
  expect person(phone, "Ann Reed").trips.size == 1
}

test "older calls count once if they're alike in both books, whatever their ids" {
  var (tablet, phone) = two_devices()
  for caller in ["Cora Clerk", "Cora Clerk"] {
    tablet.record_call(talk_with(tablet, ["Ann Reed"], caller: caller))
  }

  for caller in ["Gil Hartman", "Cora Clerk"] {
    phone.record_call(talk_with(phone, ["Ann Reed"], caller: caller))
  }

  exchange(edit tablet, edit phone)
  expect tablet.calls_to(person(tablet, "Ann Reed").household).size == 3
}
