import json
import ./book { Details }
import ./combining { Answers }
import ./devices {
  add_friend, change, combine, exchange, id, person, set_details, set_request, to_ask, two_devices,
}
import ./helpers { add, gil, small_meeting, today }

fn open_copy(edit here: Book, other: Book) { here = replace(here, other, [], Occasion.now()) }

test "a request that's carried into a copy is still the one that another device takes back" {
  var (tablet, phone) = two_devices()
  early = copy tablet
  set_request(edit tablet, 1, gil, true)
  exchange(edit phone, edit tablet)
  set_request(edit phone, 1, gil, false)
  open_copy(edit tablet, if each(false, true) { early } else { phone })
  expect person(tablet, gil).wants_no_contact
  expect to_ask(tablet, phone).taken_back.map(it => it.name) == [gil]
}

test "what was taken back here doesn't return by combining, after the book has been replaced" {
  var (tablet, phone) = two_devices()
  early = copy tablet
  set_request(edit phone, 1, gil, true)
  exchange(edit tablet, edit phone)
  set_request(edit tablet, 1, gil, false)
  open_copy(edit tablet, early)
  combine(edit tablet, phone)
  expect not person(tablet, gil).wants_no_contact
}

// Returns a tablet that has called two Dees one, and a phone that has since renamed its own.
fn with_one_dee() -> (Book, Book) {
  var (tablet, phone) = two_devices()
  add_friend(edit tablet, 1, "Dee Moss")
  add_friend(edit phone, 2, "Dee Moss")
  pair = (person(tablet, "Dee Moss").identity, person(phone, "Dee Moss").identity)
  combine(edit tablet, phone, answers: Answers { clashes: Map.of_pairs([(pair, :one_person)]) })
  set_details(edit phone, 3, "Dee Moss", Details { name: "Deirdre" })
  (tablet, phone)
}

test "the request of two who were called one reaches her, whichever book has heard of that" {
  var (tablet, phone) = with_one_dee()
  if each(false, true) {
    set_request(edit tablet, 1, "Dee Moss", true)
    expect warnings(tablet, phone, []).requests.is_empty()
    if each(false, true) { open_copy(edit tablet, two_devices().0) }
    open_copy(edit tablet, phone)
    expect person(tablet, "Deirdre").wants_no_contact and tablet.remembered.is_empty()
  } else {
    set_request(edit phone, 1, "Deirdre", true)
    open_copy(edit phone, tablet)
    expect person(phone, "Dee Moss").wants_no_contact and phone.remembered.is_empty()
  }
}

test "she stays removed under either identity, unless she's brought back" {
  var (tablet, phone) = with_one_dee()
  change(edit tablet, 4, it => it.remove_person(id(it, "Dee Moss")))
  open_copy(edit tablet, phone)
  expect not json.encode(tablet).contains("Deirdre")

  tablet = replace(tablet, phone, [id(phone, "Deirdre")], Occasion.now())
  expect could_bring_back(tablet, phone).is_empty()
  combine(edit tablet, phone)
  expect tablet.person_named("Deirdre") is not none
}

test "a copy that still lists her twice gives the request to both" {
  var (tablet, phone) = two_devices()
  add_friend(edit tablet, 1, "Dee Moss")
  add_friend(edit tablet, 2, "Deirdre")
  combine(edit phone, tablet)
  both = copy phone
  set_details(edit phone, 3, "Deirdre", Details { name: "Dee Moss" })
  pair = (person(both, "Dee Moss").identity, person(both, "Deirdre").identity)
  combine(edit tablet, phone, answers: Answers { clashes: Map.of_pairs([(pair, :one_person)]) })
  set_request(edit tablet, 1, "Dee Moss", true)
  open_copy(edit tablet, both)
  expect ["Dee Moss", "Deirdre"].all(it => person(tablet, it).wants_no_contact)
}

type Name = ann | ben | cy | dot
type Since = rename(Name, Name) | ask(Name) | remove(Name)

test "whatever has changed since a copy, nobody's wishes are undone" (changes: List<Since>) {
  var book = small_meeting()
  ids = [Name.ann, :ben, :cy].map(name => add(edit book, name.name, "xxxxxx...."))
  older = copy book
  for change in changes {
    match change {
      :rename(from, to) => if book.person_named(from.name) is some(person)
          and book.person_named(to.name) is none {
        book.change_person(person.id, Details { name: to.name }, none)
      }
      :ask(who) => if book.person_named(who.name) is some(it) { book.set_no_contact(it.id, true) }
      :remove(who) => if book.person_named(who.name) is some(it) { book.remove_person(it.id) }
    }
  }

  expect warnings(book, older, []).requests.is_empty()
  expect could_bring_back(book, older).map(it => it.id) == ids.filter(id => not book.people.has(id))
  listed = care.review(replace(book, older, [], Occasion.now()), today).suggestions
    .flat_map(it => it.missed.map(one => one.person.id))
  for id in ids {
    expect listed.has(id) == (book.people.get(id)?.wants_no_contact == false)
  }
}
