// Three devices with wrong clocks change a book and combine each other's copies, late and in any
// order, beside a slow model that's written from the README's words.
import random
import ./book { Book, Call, Details, Identity, Person, Status, Trip }
import ./combining { Answers }
import ./devices { change, combine, to_ask }
import ./helpers { today }

// `who` is the number in a person's identity, or 0.
type Kind = title | name | phone | committee | home | tick | trip | call | canceled | finished
data Fact { kind: Kind, who: Int = 0, which: Int = 0 }

// A fact's value is 0 if it's blank or undone. A request is the turn that it was noted, and whose.
data Model {
  facts: Map<Fact, (Int, Int)> = Map(),
  parts_in_calls: Set<(Int, Int)> = Set(),
  requests: Set<(Int, Int)> = Set(),
  taken_back: Set<(Int, Int)> = Set(),
  removed: Set<Int> = Set(),
}

fn Model.get(self, fact: Fact) -> Int { @facts.get(fact)?.0 else 0 }

fn Model.set(edit self, fact: Fact, value: Int, time: Int) {
  if value == @get(fact) { return }
  @facts[fact] = (value, max(time, (@facts.get(fact)?.1 else 0) + 1))
}

fn Model.has_asked(self, who: Int) -> Bool { @requests.any(it => it.1 == who) }

fn Model.remove(edit self, who: Int) {
  @removed.add(who)
  @facts.retain((fact, _) => fact.who != who)
  @parts_in_calls.retain(it => it.1 != who)
}

fn Model.open_if_empty(edit self, week: Int) {
  if not @facts.any((it, state) => it.kind == :tick and it.which == week and state.0 == 1) {
    @set(Fact { kind: :finished, which: week }, 0, 0)
  }
}

fn Model.combine(edit self, file: Model, says_yes: Bool) {
  for fact, (value, time) in file.facts {
    (ours, our_time) = @facts.get(fact) else (value, -1)
    if time > our_time {
      @facts[fact] = (value, time)
    } else if time == our_time and value != ours {
      is_record = fact.kind is :tick | :trip | :call | :canceled | :finished
      @facts[fact] = if is_record { (1, time) } else { (ours, time + 1) }
    }
  }

  @parts_in_calls.add_all(file.parts_in_calls)
  had = copy @requests
  @taken_back.add_all(file.taken_back)
  @requests = @requests.union(file.requests).difference(@taken_back)
  for request in had.filter(it => not @has_asked(it.1)) {
    if not says_yes or not @facts.has(Fact { kind: :name, who: request.1 }) {
      @requests.add(request)
      @taken_back.swap_remove(request)
    }
  }

  for who in @removed.union(file.removed) {
    is_kept = says_yes and @facts.has(Fact { kind: :name, who })
    if is_kept { @removed.swap_remove(who) } else { @remove(who) }
  }

  for week in 0..weeks { @open_if_empty(week) }
}

const weeks = 2

data Device { book: Book, model: Model }

fn number(person: Person) -> Int {
  :given(who) = person.identity else panic("everyone here was given a number")
  who
}

fn details(model: Model, who: Int) -> Details {
  Details {
    name: "{model.get(Fact { kind: :name, who })}",
    phone: "{model.get(Fact { kind: :phone, who })}",
    is_on_committee: model.get(Fact { kind: :committee, who }) == 1,
  }
}

fn trip(which: Int) -> Trip { Trip { from: today, to: today, note: "{which}" } }

fn Device.add(edit self, who: Int) {
  for kind in [Kind.name, :phone, :home] { @model.facts[Fact { kind, who }] = (who, 0) }
  change(edit @book, 0, it => _ = it.add_person(:given(who), details(@model, who)))
}

// Changes one fact of this kind by hand, both in the book and in the model.
fn Device.change(
  edit self,
  kind: Kind,
  one: Person,
  other: Person,
  which: Int,
  turn: Int,
  minute: Int,
) {
  (who, time) = (number(one), minute * 60_000)
  fact = Fact { kind, who, which }
  is_new = @model.get(fact) == 0
  match kind {
    :title => {
      @model.set(Fact { kind }, turn, time)
      change(edit @book, minute, it => it.rename("{turn}"))
    }
    :name | :phone | :committee => {
      value = if kind == :committee { which } else { turn }
      @model.set(Fact { kind, who }, value, time)
      change(
        edit @book,
        minute,
        it => it.change_person(one.id, details(@model, who), one.household),
      )
    }
    :home => {
      home = if which == 0 { turn } else { @model.get(Fact { kind, who: number(other) }) }
      @model.set(Fact { kind, who }, home, time)
      household = if which == 0 { none } else { some(other.household) }
      change(edit @book, minute, it => it.change_person(one.id, one.details, household))
    }
    :tick => {
      @model.set(fact, if is_new { 1 } else { 0 }, time)
      if @book.sheet(which).status == :finished { @model.open_if_empty(which) }
      change(edit @book, minute, it => it.tick(which, one.id, is_new))
    }
    :trip => {
      @model.set(fact, if is_new { 1 } else { 0 }, time)
      change(edit @book, minute, it => if is_new {
        it.add_trip(one.id, trip(which))
      } else {
        it.remove_trip(one.id, trip(which))
      })
    }
    :call => if which == 0 and @book.calls.keys().first() is some(id) {
      noted = @book.calls[id].note.to_int() else panic("a call's note is its turn")
      @model.set(Fact { kind, which: noted }, 0, time)
      change(edit @book, minute, it => it.remove_call(id))
    } else {
      @model.set(Fact { kind, which: turn }, 1, time)
      @model.parts_in_calls.extend([(turn, who), (turn, number(other))])
      reached = Set.of([one.id, other.id]).keys()
      call = Call { reached, caller: none, day: today, kind: :spoke, note: "{turn}" }
      change(edit @book, minute, it => it.record_call(call))
    }
    :canceled | :finished => @change_status(kind == :canceled, which, minute)
  }
}

fn Device.change_status(edit self, is_canceling: Bool, week: Int, minute: Int) {
  sheet = copy @book.sheet(week)
  (canceled, finished) =
    (Fact { kind: :canceled, which: week }, Fact { kind: :finished, which: week })
  var status = Status.open
  if sheet.status == :canceled {
    @model.set(canceled, 0, minute * 60_000)
    @model.set(finished, 0, 0)
  } else if is_canceling {
    status = :canceled
    @model.set(canceled, 1, minute * 60_000)
  } else {
    if sheet.status == :open and not sheet.present.is_empty() { status = :finished }
    @model.set(finished, if status == :finished { 1 } else { 0 }, minute * 60_000)
  }

  change(edit @book, minute, it => it.set_status(week, status))
}

fn Device.switch_request(edit self, one: Person, turn: Int) {
  own = @model.requests.filter(it => it.1 == number(one))
  @model.taken_back.add_all(own)
  @model.requests.remove_all(own)
  if own.is_empty() { @model.requests.add((turn, number(one))) }
  change(edit @book, turn, it => it.set_no_contact(one.id, own.is_empty()))
}

fn Device.expect_to_agree(self) {
  people = @book.people.values()
  expect @book.title == "{@model.get(Fact { kind: :title })}"
  expect people.size == @model.facts.count((it, _) => it.kind == :name)
  for one in people {
    who = number(one)
    expect one.details == details(@model, who) and one.wants_no_contact == @model.has_asked(who)
    home = @model.get(Fact { kind: :home, who })
    expect @book.members(one.household)
      == people.filter(it => @model.get(Fact { kind: :home, who: number(it) }) == home)
    for which in 0..weeks {
      expect @book.sheet(which).present.has(one.id)
        == (@model.get(Fact { kind: :tick, who, which }) == 1)
      expect one.trips.has(trip(which)) == (@model.get(Fact { kind: :trip, who, which }) == 1)
    }

    calls = @model.parts_in_calls.filter(
      it => it.1 == who and @model.get(Fact { kind: :call, which: it.0 }) == 1
    )
    expect @book.calls.values().filter(it => it.reached.has(one.id)).map(it => it.note).sorted()
      == calls.map(it => "{it.0}").sorted()
  }

  for which in 0..weeks {
    status = @book.sheet(which).status
    expect (status == :canceled) == (@model.get(Fact { kind: :canceled, which }) == 1)
    expect status == :canceled
      or (status == :finished) == (@model.get(Fact { kind: :finished, which }) == 1)
  }
}

// Returns answers that say yes to everything that only combining would ask.
fn yes_to_all(here: Book, other: Book) -> Answers {
  asked = to_ask(here, other)
  Answers {
    kept: asked.removed_there.map(it => it.identity),
    taken_back: asked.taken_back.map(it => it.identity),
  }
}

test "however the work is shared, each device has what the rules say" (seed: u32) {
  set_time_limit(120s)
  var first = Device { book: Book("0"), model: Model {} }, luck = random.new(seed)
  for who in 1..=3 { first.add(who) }
  var all = List.filled(3, first), files: List<Device> = [first]
  for turn in 10..110 {
    edit device = all[luck.below(3)]
    people = device.book.people.values()
    (one, other) = (people[luck.below(people.size)], people[luck.below(people.size)])
    minute = turn + [0, 0, -9, 500][luck.below(4)]
    match luck.below(20) {
      0 => device.add(turn)
      1 if number(one) != 1 => {
        device.model.remove(number(one))
        change(edit device.book, minute, it => it.remove_person(one.id))
      }
      2 | 3 => device.switch_request(one, turn)
      4..=6 => files.push(device)
      7..=10 => {
        file = files[files.size - 1 - luck.below(min(files.size, 5))]
        says_yes = luck.below(2) == 0
        answers = if says_yes { yes_to_all(device.book, file.book) } else { Answers {} }
        brought_back = file.book.people.keys().filter(_ => says_yes)
        combine(edit device.book, file.book, answers: answers, brought_back: brought_back)
        device.model.combine(file.model, says_yes)
      }
      else =>
        device.change(Kind.all[luck.below(Kind.all.size)], one, other, luck.below(2), turn, minute)
    }

    device.expect_to_agree()
  }
}
