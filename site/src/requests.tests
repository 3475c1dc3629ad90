import ./book { Book }
import ./combining { Answers }
import ./devices {
  add_friend, change, combine, exchange, id, person, replaced_as_older, set_request, to_ask,
  two_devices,
}
import ./helpers { gil, today }
import ./sample

fn has_asked(book: Book, name: Str) -> Bool { person(book, name).wants_no_contact }

fn asked_about(here: Book, other: Book) -> List<Text> {
  to_ask(here, other).taken_back.map(it => it.name)
}

test "a take-back needs a yes on each device, and the request doesn't return meanwhile" {
  var (tablet, phone) = two_devices()
  if each(false, true) {
    set_request(edit phone, 1, gil, true)
  } else {
    phone.set_no_contact(id(phone, gil), true)  // This is an older request.
  }

  exchange(edit tablet, edit phone)
  set_request(edit tablet, -60, gil, false)
  for _ in 0..2 {
    expect asked_about(phone, tablet) == [gil] and asked_about(tablet, phone).is_empty()
    combine(edit phone, tablet)
    combine(edit tablet, phone)
    expect has_asked(phone, gil) and not has_asked(tablet, gil)
  }

  exchange(edit phone, edit tablet, answers: Answers { taken_back: [person(phone, gil).identity] })
  expect not has_asked(phone, gil)
}

test "a take-back doesn't end a request that its book hadn't seen, even with a yes" {
  var (tablet, phone) = two_devices()
  set_request(edit phone, each(1, 2, 9), gil, true)
  set_request(edit tablet, 2, gil, true)
  set_request(edit tablet, 3, gil, false)
  expect asked_about(phone, tablet).is_empty() and asked_about(tablet, phone).is_empty()
  exchange(edit tablet, edit phone, answers: Answers { taken_back: [person(phone, gil).identity] })
  expect has_asked(tablet, gil)
}

test "asking again after a take-back holds everywhere, with no question" {
  var (tablet, phone) = two_devices()
  set_request(edit phone, 1, gil, true)
  exchange(edit tablet, edit phone)
  for is_wanted in [false, true] { set_request(edit tablet, 2, gil, is_wanted) }
  expect asked_about(phone, tablet).is_empty()
  exchange(edit phone, edit tablet)
  expect has_asked(phone, gil)
}

// Returns a tablet that only remembers the request of Dee, a phone, and a copy that lists her.
fn with_absent_asker() -> (Book, Book, Book) {
  var (tablet, phone) = two_devices()
  add_friend(edit tablet, 1, "Dee Moss")
  with_dee = copy tablet
  set_request(edit tablet, 2, "Dee Moss", true)
  (replaced_as_older(tablet, phone), phone, with_dee)
}

test "a remembered request travels, and reaches its maker when a copy brings her" {
  var (tablet, phone, with_dee) = with_absent_asker()
  exchange(edit tablet, edit phone)
  expect phone.remembered.map(it => it.name) == ["Dee Moss"]
  exchange(edit with_dee, edit phone)
  expect has_asked(phone, "Dee Moss") and phone.remembered.is_empty()
}

test "a remembered request finds a namesake, who can take it back" {
  var (tablet, phone, _) = with_absent_asker()
  late = copy tablet
  add_friend(edit phone, 3, "dee moss")
  if each(false, true) {
    exchange(edit tablet, edit phone)
  } else {
    exchange(edit phone, edit tablet)
  }

  expect has_asked(tablet, "dee moss")
  set_request(edit phone, 4, "dee moss", false)
  combine(edit phone, late)
  expect not has_asked(phone, "dee moss")
}

test "it doesn't go to a namesake whom the same book lists" {
  var (tablet, phone, _) = with_absent_asker()
  add_friend(edit tablet, 3, "Dee Moss")
  exchange(edit phone, edit tablet)
  expect not has_asked(phone, "Dee Moss")
}

fn add_again(edit book: Book, minute: Int, name: Str) {
  change(edit book, minute, it => it.remove_person(id(it, name)))
  add_friend(edit book, minute, name)
}

test "a request that's only remembered reaches someone who was removed and added again" {
  var (tablet, _, phone) = with_absent_asker()
  add_again(edit phone, 3, "Dee Moss")
  if each(false, true) {
    exchange(edit tablet, edit phone)
  } else {
    exchange(edit phone, edit tablet)
  }

  expect has_asked(tablet, "Dee Moss") and tablet.remembered.map(it => it.name) == [none]
}

test "a left-out asker's request doesn't go to a namesake whom the asker's book lists" {
  var (tablet, phone) = two_devices()
  set_request(edit phone, 1, gil, true)
  add_again(edit phone, 2, gil)
  exchange(edit tablet, edit phone)
  expect not has_asked(tablet, gil)
}

test "nor does it go from someone in the sample to a real namesake" {
  var tablet = sample.meeting(today), phone = copy tablet
  expect has_asked(phone, gil)
  add_again(edit tablet, 1, gil)
  exchange(edit tablet, edit phone)
  expect not has_asked(tablet, gil)
}

test "once a namesake has taken it back, being called one with another doesn't bring it back" {
  var (tablet, phone) = two_devices()
  var third = copy tablet
  set_request(edit phone, 1, gil, true)
  add_again(edit tablet, 2, gil)
  add_again(edit third, 3, gil)
  combine(edit tablet, phone)
  set_request(edit tablet, 4, gil, false)
  pair = (person(third, gil).identity, person(tablet, gil).identity)
  combine(edit third, tablet, answers: Answers { clashes: Map.of_pairs([(pair, :one_person)]) })
  combine(edit third, phone)
  expect not has_asked(third, gil)
}
