// One household on the list: who has been missed, why that's unusual, and who might call.
import avatar
import icons { Icon }
import ./callers { Caller }
import ./care { Suggestion }
import ./friend { Friend }
import ./housemate_number { HousemateNumber }
import ./names
import ./ribbon { Months, Ribbon }
import ./state
import ./strokes
import ./words

pub view SuggestionCard(suggestion: Suggestion, on.record) {
  live whole_names = suggestion.missed.map(it => it.person.details.name)
  live heading = names.together(@whole_names)
  live labels = names.labels(@whole_names)
  live has_private_member = state.book.members(suggestion.household).any(it => it.wants_no_contact)

  <article class="card suggestion">
    <h2>{@heading}</h2>
    for at, friend in suggestion.missed key friend.person.id {
      <Absence friend={friend} label={if @labels.size > 1 { @labels.get(at) } else { none }}/>
    }
    <HousemateNumber people={suggestion.missed.map(it => it.person)}/>
    if @has_private_member {
      <p class="alert warning">
        "Someone else at this home has asked not to be contacted. Ask only for {@heading}."
      </p>
    }
    <footer>
      <SuggestedCaller caller={suggestion.caller}/>
      <button class="primary" aria-label="Record a call to {@heading}" on.click={on.record()}>
        "Record a call"
      </button>
    </footer>
  </article>
}

view Absence(friend: Friend, label: Text?) {
  phone = friend.person.details.phone
  weeks = strokes.past_year(state.this_week)

  <div class="absence">
    <p class="reason">
      if label is some(name) { <strong>"{name}: "</strong> }
      "{words.habit(friend)} {words.absence(friend, state.today)}"
    </p>
    if not phone.is_empty() {
      <a class="phone" href="tel:{phone}"><Icon name={icons.phone}/>{phone}</a>
    }
    <a class="year" href="/friends/{friend.person.id}" aria-label="More about {friend.name()}">
      <Ribbon friend={friend} weeks={weeks}/>
      <Months weeks={weeks}/>
    </a>
  </div>
}

view SuggestedCaller(caller: Caller?) {
  if caller is some(chosen) {
    name = chosen.person.details.name

    <avatar.Avatar name={name} aria-hidden="true"/>
    <p class="caller">
      <strong>"{name} might call"</strong>
      if chosen.last_in_touch is some(day) {
        <small>"Was last in touch on {words.day(day, state.today)}"</small>
      } else {
        <small>"Nobody who’s free has been in touch before"</small>
      }
    </p>
  } else {
    <p class="caller">
      <strong>"No caller to suggest"</strong>
      <small>"Nobody on the care committee is free to call"</small>
    </p>
  }
}
