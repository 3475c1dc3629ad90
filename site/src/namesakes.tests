import ./book { Book, Details, Trip }
import ./combining { Answers }
import ./devices {
  add_friend, change, combine, exchange, homes, id, person, set_details, talk_with, tick, to_ask,
  two_devices, visits,
}
import ./helpers { today }

// The tablet's Dee lives with Ann. The phone's lives with Fay, and has a number and a request.
fn two_dees() -> (Book, Book) {
  var (tablet, phone) = two_devices()
  add_friend(edit tablet, 1, "Dee Moss", lives_with: "Ann Reed")
  tick(edit tablet, 2, "Dee Moss", 1)
  add_friend(edit phone, 3, "dee moss")
  add_friend(edit phone, 4, "Fay Moss", lives_with: "dee moss")
  set_details(edit phone, 5, "dee moss", Details {
    name: "dee moss",
    phone: "555-0104",
    is_on_committee: true,
  })

  tick(edit phone, 6, "dee moss", 0)
  change(edit phone, 7, it => {
    it.add_trip(id(it, "dee moss"), Trip { from: today, to: today })
    it.record_call(talk_with(it, ["dee moss"]))
    it.set_no_contact(id(it, "dee moss"), true)
  })

  (tablet, phone)
}

fn answering(here: Book, other: Book, choice: Choice) -> Answers {
  clashes = to_ask(here, other).clashes
  Answers { clashes: Map.of(clashes, it => (it.pair(), choice)) }
}

test "one person has the records of both, this book's details and one household" {
  var (tablet, phone) = two_dees()
  tick(edit tablet, 8, "Dee Moss", 0)
  tick(edit tablet, 9, "Dee Moss", 0, is_present: false)
  expect to_ask(tablet, phone).shared_name == "Dee Moss"
  exchange(edit tablet, edit phone, answers: answering(tablet, phone, :one_person))
  dee = person(phone, "Dee Moss")
  expect dee.details == Details { name: "Dee Moss", phone: "555-0104" }
  expect visits(phone, "Dee Moss") == 2 and dee.trips.size == 1 and dee.wants_no_contact
  expect phone.calls_to(dee.household).size == 1
  expect homes(phone) == ["Ann Reed + Dee Moss + Fay Moss", "Cora Clerk", "Gil Hartman"]
}

test "what's written about her later, by a device that hadn't heard, reaches the one person" {
  var (tablet, phone) = two_dees()
  combine(edit tablet, phone, answers: answering(tablet, phone, :one_person))
  tick(edit phone, 8, "dee moss", 2)
  add_friend(edit phone, 9, "Gus Moss", lives_with: "dee moss")
  exchange(edit tablet, edit phone)
  expect visits(tablet, "Dee Moss") == 3
  expect homes(tablet)[0] == "Ann Reed + Dee Moss + Fay Moss + Gus Moss"

  // Taking her request back ends the one that was made under her other identity.
  change(edit tablet, 10, it => it.set_no_contact(id(it, "Dee Moss"), false))
  combine(edit tablet, phone)
  expect not person(tablet, "Dee Moss").wants_no_contact
}

test "two devices that each call them one still end up agreeing" {
  var (tablet, phone) = two_dees()
  sent = copy tablet
  combine(edit tablet, phone, answers: answering(tablet, phone, :one_person))
  combine(edit phone, sent, answers: answering(phone, sent, :one_person))
  exchange(edit tablet, edit phone)
  expect phone.people.size == 5
}

test "either can be renamed, but not to a name that's taken" {
  var (tablet, phone) = two_dees()
  for name in ["DEE MOSS", "fay moss"] {
    answers = answering(tablet, phone, :rename_second(name))
    expect to_ask(tablet, phone, answers: answers).shared_name is not none
  }

  is_ours = each(false, true)
  choice: Choice = if is_ours { :rename_first("Dee M.") } else { :rename_second("Dee M.") }
  exchange(edit tablet, edit phone, answers: answering(tablet, phone, choice))
  expect person(phone, "Dee M.").wants_no_contact != is_ours
  expect (visits(phone, "Dee M."), visits(phone, "Dee Moss")) == (1, 1)
}

test "two whom both books list can be given one name, and this book's is the one who has it here" {
  var (tablet, phone) = two_devices()
  set_details(edit tablet, 1, "Ann Reed", Details { name: "Sam", phone: "555-0101" })
  set_details(edit phone, 2, "Gil Hartman", Details { name: "SAM", phone: "555-0102" })
  clashes = to_ask(tablet, phone).clashes
  expect clashes.map(it => (it.first.name, it.second_name_here)) == [("Sam", "Gil Hartman")]
  exchange(edit tablet, edit phone, answers: answering(tablet, phone, :one_person))
  expect phone.people.size == 2 and person(phone, "Sam").details.phone == "555-0101"
}

test "someone who is left out shares a name with nobody" {
  var (tablet, phone) = two_devices()
  gil = person(phone, "Gil Hartman")
  change(edit phone, 1, it => it.remove_person(gil.id))
  add_friend(edit phone, 2, "Gil Hartman")
  expect to_ask(tablet, phone).clashes.is_empty()
  expect to_ask(tablet, phone, answers: Answers { kept: [gil.identity] }).clashes.size == 1
}
