// Helpers for generated tests, in which books change at random and drift apart.
import random
import ./book { Book, Call, Details, Identity, PersonId, Status, Trip, new_identity }
import ./combining { Answers }
import ./devices { change, combine, to_ask }
import ./helpers { today }

// Makes a change to anyone but Cora, who keeps the books in common. A call's note is `note`.
pub fn make_change(edit book: Book, dice: [Int], identity: Identity, turn: Int, note: Int) {
  people = book.people.values()
  (one, other) = (people[dice[1] % people.size], people[dice[2] % people.size])
  name = ["Gil", "GIL", "Dee", "Flo"][dice[3] % 4]
  is_free = book.person_named(name) is none
  (week, home) = (dice[3] % 2, if dice[2] % 2 == 0 { some(other.household) } else { none })
  is_cora = one.details.name == "Cora"
  match dice[0] % 12 {
    0 | 1 if is_free => _ = book.add_person(identity, Details { name }, household: home)
    2 if is_free and not is_cora =>
      book.change_person(one.id, Details { ..one.details, name }, one.household)
    3 => book.change_person(one.id, Details { ..one.details, phone: "{turn}" }, home)
    4 if not is_cora => book.remove_person(one.id)
    5 => book.set_no_contact(one.id, not one.wants_no_contact)
    6 => book.set_status(week, Status.all[dice[2] % 3])
    7 => book.add_trip(one.id, Trip { from: today, to: today, note: "trip {turn}" })
    8 => for trip in one.trips { book.remove_trip(one.id, trip) }
    9 => {
      reached = Set.of([one.id, people[0].id]).keys()
      book.record_call(Call {
        reached,
        caller: other.id,
        day: today,
        kind: :spoke,
        note: "call {note}",
      })
    }
    10 if book.calls.keys().first() is some(id) => book.remove_call(id)
    else => book.tick(week, one.id, not book.sheet(week).present.has(one.id))
  }
}

// How every question is answered.
pub data Policy { keeps: Bool, confirms: Bool, makes_one: Bool, new_name: Text }

// Returns who is brought back, and the other answers.
pub fn answers_by(policy: Policy, here: Book, other: Book) -> (List<PersonId>, Answers) {
  back = other.people.keys().filter(_ => policy.keeps)
  var answers = Answers {}
  if policy.keeps {
    answers.kept = to_ask(here, other, brought_back: back).removed_there.map(it => it.identity)
  }

  for at, clash in to_ask(here, other, answers: answers, brought_back: back).clashes {
    answers.clashes[clash.pair()] = if policy.makes_one {
      :one_person
    } else {
      :rename_second("{policy.new_name} {at}")
    }
  }

  if policy.confirms {
    asked = to_ask(here, other, answers: answers, brought_back: back)
    answers.taken_back = asked.taken_back.map(it => it.identity)
  }

  (back, answers)
}

// Returns two books that began as one and drifted apart, first with no history and then with it.
// One may then have combined the other's copy, and called two people one.
pub fn drifted(seed: u32) -> (Book, Book) {
  var first = Book("Test Meeting"), luck = random.new(seed)
  _ = first.add_person(new_identity(), Details { name: "Cora" })
  var books = List.filled(2, first)
  (parting, history_begins) = (luck.below(40), luck.below(50))
  for turn in 0..parting + luck.below(25) {
    (dice, identity) = (List.filled_by(4, _ => luck.below(1200)), new_identity())
    edit book = books[if turn < parting { 0 } else { luck.below(2) }]
    if turn < history_begins {
      make_change(edit book, dice, identity, turn, turn)
    } else {
      change(edit book, turn, it => make_change(edit it, dice, identity, turn, turn))
    }

    if turn < parting { books[1] = books[0] }
  }

  var (one, other) = (books[0], books[1])
  if luck.below(2) == 0 {
    policy = Policy { keeps: luck.below(2) == 0, confirms: true, makes_one: true, new_name: "" }
    (brought_back, answers) = answers_by(policy, one, other)
    combine(edit one, other, answers: answers, brought_back: brought_back)
  }

  if luck.below(2) == 0 { (one, other) } else { (other, one) }
}
