// The form for adding a friend to the book, or for changing their details.
import icons { Icon }
import widgets/dialog
import ./book { Details, HouseholdId, Person, new_identity }
import ./households
import ./names
import ./state

// With no `person`, it adds one. It then stays open for the next, since a book begins with many.
pub view PersonDialog(person: Person? = none, on.close) {
  var name = person?.details.name else ""
  var phone = person?.details.phone else ""
  var is_on_committee = person?.details.is_on_committee else false
  var home = shared_home(person)
  var first_details = person?.details
  var first_home = shared_home(person)
  var has_agreed = person is not none
  var problem = ""
  var last_added: Text? = none

  live title = if person is none { "Add a friend" } else { "Change details" }
  live homes = households.of(state.book.people.values().filter(it => it.id != person?.id))

  fn save() {
    typed = Details {
      name: names.tidy(@name),
      phone: names.tidy(@phone),
      is_on_committee: @is_on_committee,
    }

    details = with_changes(person?.details else typed, @first_details else typed, typed)
    @problem = objection(details.name, person, @has_agreed) else ""
    if not @problem.is_empty() { return }
    household = if @home == @first_home { person?.household } else { @home }
    if person is some(known) {
      state.change(book => book.change_person(known.id, details, household))
      on.close()
    } else {
      identity = new_identity(is_in_sample: state.is_sample)
      _ = state.change(book => book.add_person(identity, details, household: household))
      clear_for_next(details.name)
    }
  }

  fn clear_for_next(added: Str) {
    (@name, @phone, @is_on_committee, @home, @has_agreed) = ("", "", false, none, false)
    @last_added = added
    Window.focus("person-name")
  }

  <dialog.AlertDialog aria-label={@title} on.close={on.close()}>
    <form on.submit={save()}>
      <h2>{@title}</h2>
      <div class="pair">
        <label>"Name" <input id="person-name" autocomplete="off" value={edit @name}/></label>
        <label>
          "Phone" <input type="tel" autocomplete="off" placeholder="Optional" value={edit @phone}/>
        </label>
      </div>
      <label>
        "Lives with"
        <select value={edit @home}>
          <option value="">"Nobody else in the book"</option>
          for other in @homes { <option value={other.id}>{other.title()}</option> }
        </select>
      </label>
      <label>
        <input type="checkbox" checked={edit @is_on_committee}/>"Serves on the care committee"
      </label>
      if person is none {
        <label><input type="checkbox" checked={edit @has_agreed}/>"Has agreed to be listed"</label>
      }
      if not @problem.is_empty() {
        <p class="alert danger" role="alert">{@problem}</p>
      } else if @last_added is some(added) {
        <p class="alert success" role="status">"{added} is in the book. Is there anyone else?"</p>
      }
      <footer>
        <button type="button" on.click={on.close()}>
          if @last_added is none { "Cancel" } else { "Close" }
        </button>
        <button class="primary">
          if person is none { "Add to the book" } else { "Save" }
        </button>
      </footer>
    </form>
  </dialog.AlertDialog>
}

// The screen draws the form, so that it stays even if this button goes.
pub view AddFriendButton(is_primary: Bool = false, on.add) {
  <button class.primary={is_primary} on.click={on.add()}>
    <Icon name={icons.user_plus}/>"Add a friend"
  </button>
}

// Another tab may have changed someone since their form opened with `first`, so only the fields
// that were changed here are saved.
fn with_changes(latest: Details, first: Details, typed: Details) -> Details {
  is_switched = typed.is_on_committee != first.is_on_committee
  Details {
    name: if typed.name != first.name { typed.name } else { latest.name },
    phone: if typed.phone != first.phone { typed.phone } else { latest.phone },
    is_on_committee: if is_switched { typed.is_on_committee } else { latest.is_on_committee },
  }
}

fn shared_home(person: Person?) -> HouseholdId? {
  home = try person?.household
  if state.book.members(home).size > 1 { home } else { none }
}

fn objection(name: Str, person: Person?, has_agreed: Bool) -> Text? {
  if name.is_empty() { return "Give their name." }

  // An older book may have two of one name, whose other details can still be changed.
  if name != person?.details.name
      and state.book.people_named(name).first_where(it => it.id != person?.id) is some(other) {
    return "{other.details.name} is already in the book. If there are two, add an initial."
  }

  if has_agreed {
    none
  } else {
    "The book is only for those who have agreed. Please ask them first."
  }
}
