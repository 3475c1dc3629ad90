// Two devices change their books and open each other's copies, in any order, beside a slow model.
// The model tells people apart by their phone, which is never changed or shared here.
import json
import random
import ./book { Book, Details }
import ./care
import ./helpers { add, today }
import ./history { Occasion }
import ./replacing

// Each of these is by phone. `waiting` has the names of absent askers who have found no namesake.
data Model {
  names: Map<Text, Text> = Map(),
  asked: Set<Text> = Set(),
  waiting: Map<Text, Text> = Map(),
  removed: Set<Text> = Set(),
}

fn Model.remove(edit self, phone: Str) {
  name = @names.swap_remove(phone)
  @waiting.retain((_, other) => other != name)
  @removed.add(phone)
}

fn Model.open(self, file: Model, chosen: [Text]) -> Model {
  var opened = copy file
  for phone in @removed {
    if not chosen.has(phone) { opened.remove(phone) }
  }

  for maker in @asked {
    opened.asked.add(maker)
    opened.waiting.swap_remove(maker)
    if opened.names.has(maker) { continue }
    name = (if @names.has(maker) { @names.get(maker) } else { @waiting.get(maker) }) else continue
    namesakes = opened.names.filter((phone, other) => other == name and not @names.has(phone))
    opened.asked.extend(namesakes.keys())
    if namesakes.is_empty() { opened.waiting[maker] = name }
  }

  for phone in opened.removed { opened.waiting.swap_remove(phone) }
  opened
}

data Device { book: Book, model: Model }
type Step = add | rename | ask | take_back | remove | download | open

fn Device.change(edit self, step: Step, name: Str, new_name: Str, new_phone: Str) {
  person = @book.person_named(name) else {
    if step == :add {
      id = add(edit @book, name, "xxx...")
      @book.change_person(id, Details { name, phone: new_phone }, none)
      @model.names[new_phone] = name.lower_ascii()
    }

    return
  }

  phone = person.details.phone
  match step {
    :rename if @book.person_named(new_name) is none => {
      @book.change_person(person.id, Details { name: new_name, phone }, none)
      @model.names[phone] = new_name.lower_ascii()
    }
    :ask => {
      @book.set_no_contact(person.id, true)
      @model.asked.add(phone)
    }
    :take_back => {
      @book.set_no_contact(person.id, false)
      @model.asked.swap_remove(phone)
    }
    :remove => {
      @book.remove_person(person.id)
      @model.remove(phone)
    }
    else => {}
  }
}

// Everyone but Cora has stopped coming, so they're suggested unless they have asked.
fn Device.expect_to_agree(self) {
  suggested = care.review(@book, today).suggestions
    .flat_map(it => it.missed.map(one => "{one.person.details.phone}"))
  expect Set.of(suggested) == Set.of(@model.names.keys()).difference(@model.asked)
  expect @book.people.size == @model.names.size + 1

  // A copy names only those who are listed, and askers who are absent but weren't removed.
  saved = json.encode(@book).lower_ascii()
  expect not @model.removed.any(phone => saved.contains(phone))
  for name in ["gil", "dee", "flo"] {
    expect saved.contains(name) == (@model.names.values() + @model.waiting.values()).has(name)
  }
}

test "whatever is changed and whichever copies are opened, everyone's wishes are kept" (seed: u32) {
  var first = Book("Test Meeting"), luck = random.new(seed)
  _ = add(edit first, "Cora Clerk", "xxxxxx")
  var devices = List.filled(2, Device { book: first, model: Model {} })
  var files: List<(Text, Model)> = [(json.encode(first), Model {})]
  names = ["Gil", "GIL", "Dee", "Flo"]
  for turn in 0..60 {
    edit device = devices[luck.below(2)]
    match Step.all[luck.below(Step.all.size)] {
      :download => files.push((json.encode(device.book), device.model))
      :open => {
        (text, model) = files[luck.below(files.size)]
        chosen = model.names.keys().filter(_ => luck.below(3) == 0)
        other = json.decode<Book>(text)
        ids = other.people.filter((_, it) => chosen.has(it.details.phone)).keys()
        device.book = replacing.replace(device.book, other, ids, Occasion.now())
        device.model = device.model.open(model, chosen)
      }
      step => device.change(step, names[luck.below(4)], names[luck.below(4)], "(555) {turn}.")
    }

    device.expect_to_agree()
  }
}
