// What must hold of combining, tried on books with all that could confuse it: older changes, clocks
// that tie, names that clash, people who are called one, and books that are replaced.
import random
import ./book { Book, Details, Identity, Person, new_identity }
import ./combining
import ./devices { change, records }
import ./drifting { Policy, answers_by, make_change }
import ./history { Occasion }
import ./replacing

// Returns each tick, trip and call, with whose it is.
fn holdings(book: Book) -> List<(Identity, Text)> {
  book.people.values().flat_map(person => {
    weeks = book.sheets.filter((_, it) => it.present.has(person.id)).map((it, _) => "tick {it}")
    calls = book.calls.values().filter(it => it.reached.has(person.id)).map(it => it.note)
    (weeks + calls + person.trips.map(it => it.note)).map(it => (person.identity, it))
  })
}

// Returns who each request of `holder` is about, apart from its maker, if they aren't in `result`:
// anyone who has a name that either book has for them, unless `holder` lists them as someone else.
fn namesakes_of_askers(holder: Book, other: Book, result: Book) -> List<(Identity, Person)> {
  same = result.history.same
  names = [holder, other].flat_map(book => {
    listed = book.people.map((_, it) => (same.person(it.identity), it.details.name))
    listed + book.remembered.filter_map(it => (same.person(it.maker), try it.name))
  })

  askers = holder.askers().map(it => same.person(it))
  names
    .filter(((who, _)) => askers.has(who) and not result.lists(who))
    .filter_map(((who, name)) => (who, try result.person_named(name)))
    .filter(
      ((_, it)) => not holder.people.any((_, one) => same.person(one.identity) == it.identity)
    )
}

fn expect_requests_to_reach(here: Book, other: Book, result: Book) {
  same = result.history.same
  took_back = result.history.taken_back.map(it => same.person(it.maker))
  namesakes = namesakes_of_askers(here, other, result) + namesakes_of_askers(other, here, result)
  for (asker, namesake) in namesakes {
    if result.removed.has(asker) and result.askers().has(asker) {
      expect namesake.wants_no_contact or took_back.has(namesake.identity)
    }
  }

  // Nobody else is given one.
  askers = (here.askers() + other.askers()).map(it => same.person(it))
  for _, it in result.people {
    expect not it.wants_no_contact or askers.has(it.identity) or namesakes.any(one => one.1 == it)
  }
}

// `deleted` is all that anyone has ever deleted by hand.
fn combined(here: Book, other: Book, policy: Policy, deleted: [(Identity, Text)]) -> Book {
  (brought_back, answers) = answers_by(policy, here, other)
  result = combining.combine(here, other, brought_back, answers, 0)
    else panic("every question was answered")
  same = result.history.same
  removed = (here.removed.keys() + other.removed.keys()).map(it => same.person(it))
  accounted_for = (holdings(result) + deleted).map(((who, what)) => (same.person(who), what))
  for (who, what) in holdings(here) + holdings(other) {
    is_left_out = removed.has(same.person(who)) and not policy.keeps

    // A call is deleted for everyone in it, even someone whom that book had removed.
    is_deleted_call = what.starts_with("call") and deleted.any(it => it.1 == what)
    expect is_left_out or is_deleted_call or accounted_for.has((same.person(who), what))
  }

  for asker in here.askers().map(it => same.person(it)) {
    expect answers.taken_back.has(asker) or result.askers().any(it => same.person(it) == asker)
  }

  expect_requests_to_reach(here, other, result)
  expect Set.of(result.people.map((_, it) => it.details.name.lower_ascii())).size
    == result.people.size
  expect result.sheets.all((_, it) => it.status != :finished or not it.present.is_empty())
  result
}

// The first turns have no history and no combining. With an odd seed, the books drift apart like
// that for much longer, and their calls are often alike.
fn play(seed: u32) {
  drifts = seed % 2 == 1
  var first = Book("Test Meeting"), luck = random.new(seed), deleted = List<(Identity, Text)>()
  _ = first.add_person(new_identity(), Details { name: "Cora" })
  var books = List.filled(3, first), files: List<Book> = [first]
  for turn in 0..120 {
    at = luck.below(3)
    file = copy files[luck.below(files.size)]
    dice = List.filled_by(4, _ => luck.below(1200))
    policy = Policy {
      keeps: luck.below(2) == 0,
      confirms: luck.below(2) == 0,
      makes_one: luck.below(3) > 0,
      new_name: "Friend {turn}",
    }

    is_older = turn < if drifts { 85 } else { 30 }
    note = if drifts { turn % 2 } else { turn }
    match luck.below(16) {
      0 | 1 => files.push(books[at])
      2 if turn < 50 and is_older => books[at] = file
      2 if not is_older => books[at] = replacing.replace(books[at], file, [], Occasion.now())
      3 | 4 if not is_older => books[at] = combined(books[at], file, policy, deleted)
      5 | 6 if not is_older => {
        agreeing = Policy { ..policy, confirms: true }
        sent = copy books[(at + 1) % 3]
        mine = combined(books[at], sent, agreeing, deleted)
        theirs = combined(sent, mine, agreeing, deleted)
        expect records(mine) == records(theirs)
        for again in [sent, mine, theirs] {
          expect combined(mine, again, agreeing, deleted) == mine
          expect combined(theirs, again, agreeing, deleted) == theirs
        }

        (books[at], books[(at + 1) % 3]) = (mine, theirs)
      }
      else => {
        (before, identity) = (holdings(books[at]), new_identity())
        if is_older {
          make_change(edit books[at], dice, identity, turn, note)
        } else {
          change(
            edit books[at],
            luck.below(4),
            it => make_change(edit it, dice, identity, turn, note),
          )
        }

        after = holdings(books[at])
        gone = before.filter(it => after.count(one => one == it) < before.count(one => one == it))
        deleted.extend(gone.filter(it => books[at].lists(it.0)))
      }
    }
  }
}

test "nothing is lost, no request is dropped, and an exchange leaves both the same" (seed: u32) {
  set_time_limit(120s)
  play(seed)
}

test "older households are matched alike on both devices, where three people have become one" {
  play(2159)
}
