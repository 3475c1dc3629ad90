// The calls that have been made, for the whole meeting and on each friend's page.
import icons { Icon }
import locale
import ./app { Layout }
import ./book { Call, CallId, Person }
import ./call_dialog { CallDialog }
import ./names
import ./questions
import ./state

pub view CallsScreen() at "/calls" in Layout {
  calls = newest_first()

  <title>"Calls"</title>
  <header class="heading">
    <hgroup>
      <h1>"Calls"</h1>
      <p>
        "The book remembers who has been in touch, so that a familiar voice can call next time."
      </p>
    </hgroup>
  </header>
  if calls.is_empty() {
    <p class="empty">"No calls yet. Record one from the list, or from a friend’s page."</p>
  } else {
    <section class="card"><CallList calls={calls}/></section>
  }
}

pub view CallsTo(person: Person) {
  var is_recording = false
  live calls = newest_first().filter(((_, call)) => call.reached.has(person.id))

  <section class="card panel">
    <h2>"Calls"</h2>
    if @calls.is_empty() { <p class="hint">"None has been recorded."</p> }
    <CallList calls={@calls}/>
    if not person.wants_no_contact {
      <button on.click={@is_recording = true}><Icon name={icons.phone}/>"Record a call"</button>
    }
    if @is_recording {
      <CallDialog people={[person]} on.close={@is_recording = false}/>
    }
  </section>
}

fn newest_first() -> List<(CallId, Call)> {
  state.book.calls
    .map((id, call) => (id, call))
    .sorted_by(((id, call)) => (call.day, Int(id)))
    .reversed()
}

view CallList(calls: [(CallId, Call)]) {
  <ul class="entries" tabindex="-1">
    for (id, call) in calls key id { <Entry id={id} call={call}/> }
  </ul>
}

view Entry(id: CallId, call: Call) {
  people = state.book.people
  reached = names.together(call.reached.filter_map(it => people.get(it)?.details.name))
  caller = if call.caller is some(it) and people.get(it) is some(known) {
    known.details.name
  } else {
    "Someone else"
  }

  day = locale.date(call.day)

  <li class="call">
    <div>
      <strong>{reached}</strong>
      <small>"{day} · {caller} · {call.kind.label}"</small>
      if not call.note.is_empty() { <p class="note">{call.note}</p> }
    </div>
    <button
      class="ghost icon"
      aria-label="Remove the call to {reached} on {day}"
      on.click={remove(id, call)}
    >
      <Icon name={icons.x}/>
    </button>
  </li>
}

action remove(id: CallId, call: Call) {
  overlap if running

  state.change(book => book.remove_call(id))
  if await questions.offer_undo("The call is removed.") {
    state.change(book => {
      if book.record_call(call) is some(again) { book.mark_as_same_call(again, id) }
    })
  }
}
