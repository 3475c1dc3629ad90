// Here a change that's made straight to a book stands for one from before changes were noted.
import ./book { Book, Details, new_identity }
import ./combining { Answers }
import ./devices { change, exchange, homes, id, move, person, records, talk_with, two_devices }
import ./helpers { first_book }

fn add_older(edit book: Book, name: Str, lives_with: Str? = none) {
  home = lives_with.map(it => person(book, it).household)
  _ = book.add_person(new_identity(), Details { name }, household: home)
}

fn move_older(edit book: Book, name: Str, in_with: Str?) {
  known = person(book, name)
  book.change_person(known.id, known.details, in_with.map(it => person(book, it).household))
}

test "older households that got the same id on two devices stay apart" {
  var (tablet, phone) = two_devices()
  add_older(edit tablet, "Dee")
  add_older(edit phone, "Eve")
  move_older(edit tablet, "Ann Reed", "Dee")
  move_older(edit phone, "Ann Reed", "Eve")
  move_older(edit tablet, "Gil Hartman", none)
  move_older(edit phone, "Cora Clerk", none)
  exchange(edit tablet, edit phone)
  expect homes(phone) == ["Ann Reed + Dee", "Cora Clerk", "Eve", "Gil Hartman"]
}

test "an older household is still one after its first member has left one book" {
  var tablet = first_book()
  add_older(edit tablet, "Hal", lives_with: "Gil Hartman")
  var phone = copy tablet
  phone.remove_person(id(phone, "Gil Hartman"))
  add_older(edit phone, "Ida", lives_with: "Hal")
  move(edit phone, 1, "Ann Reed", "Hal")
  exchange(edit tablet, edit phone)
  expect homes(phone) == ["Ann Reed + Hal + Ida", "Cora Clerk"]
}

test "an older call counts once though one book had removed someone from it" {
  var tablet = first_book()
  tablet.record_call(talk_with(tablet, ["Gil Hartman", "Ann Reed"]))
  tablet.record_call(talk_with(tablet, ["Cora Clerk"], caller: "Gil Hartman"))
  var phone = copy tablet
  gil = person(phone, "Gil Hartman")
  phone.remove_person(gil.id)
  answers = if each(false, true) { Answers { kept: [gil.identity] } } else { Answers {} }
  expected = records(if answers.kept.is_empty() { phone } else { tablet })
  exchange(edit tablet, edit phone, answers: answers)
  expect records(phone) == expected

  // From then on it's one call, and deleting it on one device deletes it on both.
  change(edit phone, 1, it => for number in it.calls.keys() { it.remove_call(number) })
  exchange(edit tablet, edit phone, answers: answers)
  expect tablet.calls.is_empty()
}

test "older calls by different callers stay two, though each book had removed the other's" {
  var (tablet, phone) = two_devices()
  kept = ["Gil Hartman", "Ann Reed"].map(it => person(tablet, it).identity)
  tablet.record_call(talk_with(tablet, ["Cora Clerk"], caller: "Gil Hartman"))
  tablet.remove_person(id(tablet, "Ann Reed"))
  phone.record_call(talk_with(phone, ["Cora Clerk"], caller: "Ann Reed"))
  phone.remove_person(id(phone, "Gil Hartman"))
  exchange(edit tablet, edit phone, answers: Answers { kept })
  expect phone.calls_to(person(phone, "Cora Clerk").household).size == 2
}

test "older calls that are alike count once for two people who are called one" {
  var (tablet, phone) = two_devices()
  add_older(edit tablet, "Dee")
  add_older(edit phone, "Dee")
  tablet.record_call(talk_with(tablet, ["Dee"]))
  phone.record_call(talk_with(phone, ["Dee"]))
  pair = (person(tablet, "Dee").identity, person(phone, "Dee").identity)
  exchange(edit tablet, edit phone, answers: Answers {
    clashes: Map.of_pairs([(pair, :one_person)]),
  })

  expect phone.calls_to(person(phone, "Dee").household).size == 1
}
