// The form for writing down a call.
import time { Date }
import unicode
import widgets/dialog
import widgets/toasts
import ./book { Call, CallKind, Person, PersonId }
import ./names
import ./person_checkbox { PersonCheckbox }
import ./questions
import ./state

pub view CallDialog(people: [Person], suggested: PersonId? = none, on.close) {
  var caller = suggested
  var day: Date? = state.today
  var kind = CallKind.spoke
  var note = ""
  var wanting_no_contact = List<PersonId>()
  var problem = ""

  live committee = state.book.people.values().filter(it => it.details.is_on_committee)
  live rest = (@kind.rest_days / 7).with_noun("week", "weeks")

  fn save() {
    called_on = @day else {
      @problem = "Give the day of the call."
      return
    }

    if called_on > state.today {
      @problem = "That day hasn’t come yet."
      return
    }

    reached = people.map(person => person.id)
    call = Call { reached, caller: @caller, day: called_on, kind: @kind, note: unicode.trim(@note) }
    record(call, @wanting_no_contact)
    on.close()
  }

  <dialog.AlertDialog aria-label="Record a call" on.close={on.close()}>
    <form on.submit={save()}>
      <h2>"A call to {names.together(people.map(it => it.details.name))}"</h2>
      <div class="pair">
        <label>
          "Who called"
          <select value={edit @caller}>
            for member in @committee { <option value={member.id}>{member.details.name}</option> }
            <option value="">"Someone else"</option>
          </select>
        </label>
        <label>"When" <input type="date" value={edit @day}/></label>
      </div>
      <label>
        "What happened"
        <select value={edit @kind}>
          for choice in CallKind.all { <option value={choice.name}>{choice.label}</option> }
        </select>
      </label>
      <p class="hint">"If they stay away, they won’t be suggested for {@rest} from that day."</p>
      <label>
        "Note"
        <textarea
          value={edit @note}
          placeholder="Only what they’d be glad for the committee to know"
        ></textarea>
      </label>
      for person in people {
        <PersonCheckbox id={person.id} chosen={edit @wanting_no_contact}>
          "{person.details.name} asked not to be contacted again"
        </PersonCheckbox>
      }
      if not @problem.is_empty() { <p class="alert danger" role="alert">{@problem}</p> }
      <footer>
        <button type="button" on.click={on.close()}>"Cancel"</button>
        <button class="primary">"Save the call"</button>
      </footer>
    </form>
  </dialog.AlertDialog>
}

// A request for no contact gets no Undo, since it should be taken back only on purpose.
action record(call: Call, wanting_no_contact: List<PersonId>) {
  overlap if running

  recorded = state.change(book => {
    book.add_requests(wanting_no_contact)
    book.record_call(call)
  })

  id = recorded else return
  if not wanting_no_contact.is_empty() {
    toasts.show("The call is recorded, and so is the request for no contact.")
  } else if await questions.offer_undo("The call is recorded. Thank you.") {
    state.change(book => book.remove_call(id))
  }
}
