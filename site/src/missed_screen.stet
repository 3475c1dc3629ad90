// The first screen, which has the short list.
import locale
import ./app { Layout }
import ./beginning { FirstSteps }
import ./benches { Benches }
import ./calendar
import ./call_dialog { CallDialog }
import ./care { Suggestion }
import ./others { Others }
import ./ribbon { Legend }
import ./state
import ./suggestion_card { SuggestionCard }
import ./words

const short_list = 5

pub view MissedScreen() at "/" in Layout {
  var shows_all = false

  // The form isn't drawn by its card, which may leave the list while a note is being written.
  var recording: Suggestion? = none
  live suggestions = state.review.suggestions
  live is_new = state.review.friends.all(friend => friend.rhythm is none)
  live shown = if @shows_all { @suggestions.size } else { min(short_list, @suggestions.size) }

  <title>"Friends We Have Missed"</title>
  <header class="welcome">
    <hgroup>
      <p class="eyebrow">"{state.book.title} · {locale.date(state.today, :long)}"</p>
      if @is_new {
        <h1>"The book is just beginning"</h1>
      } else if @suggestions.is_empty() {
        <h1>"There’s nobody to call just now"</h1>
      } else {
        <h1>{words.households_to_call(@suggestions.size)}</h1>
      }
      <p>
        "The book learns each friend’s rhythm, and suggests a call only when an absence is unusual for them."
      </p>
      <Reminder/>
    </hgroup>
    if state.book.latest_finished(state.this_week) is some(week) { <Benches week={week}/> }
  </header>
  <div class="lists">
    <div class="suggestions" tabindex="-1">
      if @is_new { <FirstSteps/> }
      for suggestion in @suggestions[..@shown] {
        <SuggestionCard suggestion={suggestion} on.record={@recording = suggestion}/>
      }
      if @shown < @suggestions.size {
        <button on.click={@shows_all = true}>"Show {@suggestions.size - @shown} more"</button>
      }
      if not @suggestions.is_empty() { <Legend/> }
      if @recording is some(recording) {
        <CallDialog
          people={recording.missed.map(it => it.person)}
          suggested={recording.caller?.person.id}
          on.close={@recording = none}
        />
      }
    </div>
    <Others/>
  </div>
}

view Reminder() {
  if state.book.people.is_empty() or state.book.sheet(state.this_week).status != :open { return }

  <p>
    <a class="button primary" href="/attendance">
      "Take attendance for {words.day(calendar.sunday(state.this_week), state.today)}"
    </a>
  </p>
}
