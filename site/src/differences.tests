import ./book { Details }
import ./devices {
  add_friend, change, combine, exchange, id, move, set_details, talk_with, tick, two_devices,
}
import ./helpers { days_ago, today }

fn counted(here: Book, other: Book) -> List<Text> {
  var combined = copy here
  combine(edit combined, other)
  between(here, combined).lines
}

test "each kind of thing is counted as it's added, changed or deleted" {
  var (tablet, phone) = two_devices()
  for name in ["Dee", "Eve"] { add_friend(edit phone, 1, name) }
  move(edit phone, 2, "Ann Reed", "Gil Hartman")
  for ago in [-1, 0, 1, 2] { tick(edit phone, 3, "Ann Reed", ago) }
  change(edit phone, 4, it => {
    it.rename("Elk Meeting")
    for to in [today, days_ago(-1)] { it.add_trip(id(it, "Dee"), Trip { from: today, to }) }
    it.record_call(talk_with(it, ["Dee", "Ann Reed"]))
  })

  expect counted(tablet, phone) == [
    "2 friends to add",
    "1 friend to change",
    "1 Sunday to add",
    "3 Sundays to change",
    "2 trips to add",
    "1 call to add",
    "The meeting’s name to change to Elk Meeting",
  ]

  exchange(edit tablet, edit phone)
  tick(edit phone, 5, "Ann Reed", -1, is_present: false)
  change(edit phone, 6, it => {
    it.remove_person(id(it, "Dee"))
    it.remove_call(it.calls.keys()[0])
  })

  expect counted(tablet, phone) == [
    "1 friend to delete",
    "1 Sunday to delete",
    "2 trips to delete",
    "1 call to change",
    "1 call to delete",
  ]
}

test "changes that were undone, and this book's own, are nothing new" {
  var (tablet, phone) = two_devices()
  set_details(edit tablet, 1, "Ann Reed", Details { name: "Ann Cope" })
  move(edit phone, 2, "Ann Reed", "Gil Hartman")
  move(edit phone, 3, "Ann Reed", none)
  for is_present in [true, false] { tick(edit phone, 4, "Ann Reed", -1, is_present: is_present) }
  expect counted(tablet, phone).is_empty()
}
