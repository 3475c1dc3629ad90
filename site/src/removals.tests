import json
import ./book { Book, Trip }
import ./combining { Answers }
import ./devices {
  change, combine, exchange, id, move, person, records, talk_with, tick, to_ask, two_devices,
}
import ./helpers { gil, today }

// Gil has one of everything in both books, and the phone then removes him.
fn with_gil_removed() -> (Book, Book) {
  var (tablet, phone) = two_devices()
  move(edit tablet, 1, gil, "Ann Reed")
  tick(edit tablet, 2, gil, 0)
  change(edit tablet, 3, it => {
    it.add_trip(id(it, gil), Trip { from: today, to: today, note: "In hospital" })
    it.record_call(talk_with(it, [gil, "Ann Reed"]))
    it.record_call(talk_with(it, ["Cora Clerk"], caller: gil))
    it.set_no_contact(id(it, gil), true)
  })

  exchange(edit tablet, edit phone)
  change(edit phone, 4, it => it.remove_person(id(it, gil)))
  (tablet, phone)
}

test "someone who was removed is named, and left out of both books as if removed there" {
  var (tablet, phone) = with_gil_removed()
  expect to_ask(tablet, phone).removed_there.map(it => it.name) == [gil]
  expect to_ask(phone, tablet).removed_there.is_empty()
  expected = records(phone)
  if each(false, true) {
    exchange(edit tablet, edit phone)
  } else {
    exchange(edit phone, edit tablet)
  }

  expect records(tablet) == expected and tablet.remembered.size == 1
  saved = json.encode([tablet, phone])
  expect not saved.contains("Hartman") and not saved.contains("hospital")
}

test "someone who is kept has all that the other book has of them" {
  var (tablet, phone) = with_gil_removed()
  expected = records(tablet)
  answers = Answers { kept: [person(tablet, gil).identity] }
  if each(false, true) { combine(edit phone, tablet) }  // He was left out once before.
  exchange(edit phone, edit tablet, answers: answers)
  expect records(phone) == expected and phone.removed.is_empty() and phone.remembered.is_empty()
}

test "a removal is remembered by a device that never had them" {
  var (tablet, phone) = two_devices()
  var third = copy tablet
  devices.add_friend(edit tablet, 1, "Dee Moss")
  combine(edit phone, tablet)
  change(edit tablet, 2, it => it.remove_person(id(it, "Dee Moss")))
  for file in [tablet, phone] { combine(edit third, file) }
  expect third.person_named("Dee Moss") is none
}
