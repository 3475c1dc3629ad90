// One friend's page.
import icons { Icon }
import router
import ./app { Layout, NotFound }
import ./book { Person, PersonId }
import ./calendar
import ./calls_screen { CallsTo }
import ./friend { Friend }
import ./friends_screen { StandingBadge }
import ./housemate_number { HousemateNumber }
import ./person_dialog { PersonDialog }
import ./questions
import ./ribbon { Legend, Months, Ribbon }
import ./state
import ./strokes
import ./travel { Travel }
import ./words

pub view FriendScreen(id: PersonId) at "/friends/{id}" in Layout {
  if state.friend(id) is some(friend) {
    <title>{friend.name()}</title>
    <Heading friend={friend}/>
    <History friend={friend}/>
    <div class="panels">
      <CallsTo person={friend.person}/>
      <Travel person={friend.person}/>
      <Wishes person={friend.person}/>
    </div>
  } else {
    <NotFound/>
  }
}

pub view FriendLink(person: Person) {
  <a class="friend-link" href="/friends/{person.id}">{person.details.name}</a>
}

view Heading(friend: Friend) {
  var is_editing = false
  live person = friend.person
  live housemates = state.book.members(@person.household).filter(it => it.id != @person.id)

  <header class="heading">
    <hgroup>
      <h1>{friend.name()}</h1>
      <p class="facts">
        <StandingBadge standing={friend.standing}/>
        if @person.details.is_on_committee { <span>"Care committee"</span> }
        if not @housemates.is_empty() {
          <span>
            "Lives with "
            for at, other in @housemates {
              if at > 0 { ", " }
              <FriendLink person={other}/>
              if other.wants_no_contact { " (asked for no contact)" }
            }
          </span>
        }
        if not @person.wants_no_contact and not @person.details.phone.is_empty() {
          <a href="tel:{@person.details.phone}">{@person.details.phone}</a>
        }
        <HousemateNumber people={[@person]}/>
      </p>
    </hgroup>
    <button on.click={@is_editing = true}><Icon name={icons.pencil}/>"Change details"</button>
  </header>
  if @is_editing {
    <PersonDialog key={@person.id} person={@person} on.close={@is_editing = false}/>
  }
}

view History(friend: Friend) {
  this_year = calendar.sunday(state.this_week).year
  first_year = friend.first_seen()?.year else this_year

  <section class="card history">
    <hgroup>
      <h2>{words.habit(friend)}</h2>
      <p class="reason">"{words.absence(friend, state.today)} {words.outlook(friend)}"</p>
    </hgroup>
    <div class="years">
      for year in first_year..=this_year {
        <span class="year">"{year}"</span>
        <Ribbon friend={friend} weeks={strokes.sundays_in(year)}/>
      }
      <span></span>
      <Months weeks={strokes.sundays_in(this_year)}/>
    </div>
    <Legend/>
  </section>
}

view Wishes(person: Person) {
  <section class="card panel">
    <h2>"Their wishes"</h2>
    <label>
      <input
        type="checkbox"
        role="switch"
        checked={person.wants_no_contact}
        on.change={set_no_contact(person, checked)}
      />
      "Has asked not to be contacted"
    </label>
    <p class="hint">"While this is on they are never suggested, however long they are away."</p>
    <button on.click={remove(person)}><Icon name={icons.user_minus}/>"Remove from the book"</button>
  </section>
}

action set_no_contact(person: Person, is_wanted: Bool) {
  skip if running

  question = "Has {person.details.name} said that a call would be welcome?"
  if is_wanted or await questions.confirm(question, "Yes, they have") {
    state.change(book => book.set_no_contact(person.id, is_wanted))
  }
}

action remove(person: Person) {
  skip if running

  question = "Remove {person.details.name} from the book?"
  detail = "Their attendance, their travel and the calls that were only for them will be erased."
  if await questions.confirm(question, "Remove", detail: detail, is_destructive: true) {
    router.replace("/friends")
    state.change(book => book.remove_person(person.id))
  }
}
