// The first screen, which has the short list.
import locale
import ./app { Layout }
import ./benches { Benches }
import ./others { Others }
import ./ribbon { Legend }
import ./state
import ./suggestion_card { SuggestionCard }
import ./words

const short_list = 5

pub view MissedScreen() at "/" in Layout {
  var shows_all = false
  live suggestions = state.review.suggestions
  live shown = if @shows_all { @suggestions.size } else { min(short_list, @suggestions.size) }

  <title>"Friends We Have Missed"</title>
  <header class="welcome">
    <hgroup>
      <p class="eyebrow">"{state.book.title} · {locale.date(state.today, :long)}"</p>
      if @suggestions.is_empty() {
        <h1>"There’s nobody to call just now"</h1>
      } else {
        <h1>{words.households_to_call(@suggestions.size)}</h1>
      }
      <p>
        "The book learns each friend’s rhythm, and suggests a call only when an absence is unusual for them."
      </p>
    </hgroup>
    if state.book.latest_finished(state.this_week) is some(week) { <Benches week={week}/> }
  </header>
  <div class="lists">
    <div class="suggestions" tabindex="-1">
      for suggestion in @suggestions[..@shown] { <SuggestionCard suggestion={suggestion}/> }
      if @shown < @suggestions.size {
        <button on.click={@shows_all = true}>"Show {@suggestions.size - @shown} more"</button>
      }
      if not @suggestions.is_empty() { <Legend/> }
    </div>
    <Others/>
  </div>
}
