// The travel that a friend has announced.
import icons { Icon }
import locale
import time { Date }
import unicode
import widgets/dialog
import ./book { Person, PersonId, Trip }
import ./person_checkbox { PersonCheckbox }
import ./questions
import ./state

pub view Travel(person: Person) {
  var is_adding = false

  <section class="card panel">
    <h2>"Announced travel"</h2>
    if person.trips.is_empty() {
      <p class="hint">"Sundays spent traveling never count as absences."</p>
    }
    <ul class="entries" tabindex="-1">
      // Each trip keeps its own ×, so a double click isn't taken as a press on the next one's.
      for trip in Set.of(person.trips).keys().sorted_by(it => -it.from.day_number()) key trip {
        <li class="trip">
          <div>
            <strong>{dates(trip)}</strong>
            if not trip.note.is_empty() { <small>{trip.note}</small> }
          </div>
          <button
            class="ghost icon"
            aria-label="Remove the travel from {dates(trip)}"
            on.click={remove(person.id, trip)}
          >
            <Icon name={icons.x}/>
          </button>
        </li>
      }
    </ul>
    <button on.click={@is_adding = true}><Icon name={icons.luggage}/>"Add travel"</button>
    if @is_adding {
      <TripDialog person={person} on.close={@is_adding = false}/>
    }
  </section>
}

fn dates(trip: Trip) -> Text { "{locale.date(trip.from)} to {locale.date(trip.to)}" }

view TripDialog(person: Person, on.close) {
  var from: Date? = state.today
  var to: Date? = none
  var note = ""
  var companions = List<PersonId>()
  var problem = ""

  live housemates = state.book.members(person.household).filter(it => it.id != person.id)

  fn save() {
    (some(first), some(last)) = (@from, @to) else {
      @problem = "Give both days."
      return
    }

    if last < first {
      @problem = "The last day can’t come before the first."
      return
    }

    trip = Trip { from: first, to: last, note: unicode.trim(@note) }
    travelers = @companions + [person.id]
    state.change(book => for id in travelers { book.add_trip(id, trip) })
    on.close()
  }

  <dialog.AlertDialog aria-label="Add travel" on.close={on.close()}>
    <form on.submit={save()}>
      <h2>"When is {person.details.name} away?"</h2>
      <div class="pair">
        <label>"First day" <input type="date" value={edit @from}/></label>
        <label>"Last day" <input type="date" value={edit @to}/></label>
      </div>
      <label>"Where or why" <input placeholder="Optional" value={edit @note}/></label>
      for other in @housemates {
        <PersonCheckbox id={other.id} chosen={edit @companions}>
          "{other.details.name} is going too"
        </PersonCheckbox>
      }
      if not @problem.is_empty() { <p class="alert danger" role="alert">{@problem}</p> }
      <footer>
        <button type="button" on.click={on.close()}>"Cancel"</button>
        <button class="primary">"Save the travel"</button>
      </footer>
    </form>
  </dialog.AlertDialog>
}

action remove(id: PersonId, trip: Trip) {
  overlap if running

  state.change(book => book.remove_trip(id, trip))
  if await questions.offer_undo("The travel from {dates(trip)} is removed.") {
    state.change(book => book.add_trip(id, trip))
  }
}
