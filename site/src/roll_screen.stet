// One Sunday's sheet, where those present are ticked off.
import icons { Icon }
import locale
import router
import text_search
import time { Date }
import ./app { Layout }
import ./book { Person, Sheet, Status }
import ./calendar { Week }
import ./households
import ./names
import ./person_dialog { AddFriendButton, PersonDialog }
import ./state
import ./sundays { Sundays }

pub view RollScreen(sunday: Date? = none) at "/attendance" in Layout {
  var is_adding = false
  live week: Week = min(calendar.week_of(sunday else state.today), state.this_week)
  live sheet = state.book.sheet(@week)

  <title>"Attendance"</title>
  <header class="heading">
    <hgroup>
      <h1>{locale.date(calendar.sunday(@week), :full)}</h1>
      <p class="wide-only">"Tick off the friends who were at worship."</p>
    </hgroup>
    <div class="row">
      <button
        class="icon"
        aria-label="Earlier Sunday"
        disabled={@week == 0}
        on.click={turn_to(@week - 1)}
      >
        <Icon name={icons.chevron_left}/>
      </button>
      <button
        class="icon"
        aria-label="Later Sunday"
        disabled={@week == state.this_week}
        on.click={turn_to(@week + 1)}
      >
        <Icon name={icons.chevron_right}/>
      </button>
    </div>
  </header>
  <Sundays chosen={@week} on.choose={turn_to(value)}/>
  if @sheet.status == :canceled {
    <div class="empty">
      <h2>"Meeting was canceled"</h2>
      <p>"This Sunday counts for nobody, and against nobody."</p>
      <button on.click={set_status(@week, :open)}>"It was held after all"</button>
    </div>
  } else {
    <Roll key={@week} week={@week} sheet={@sheet} on.add={@is_adding = true}/>
    <Progress week={@week} sheet={@sheet}/>
    <Corrections week={@week} sheet={@sheet}/>
  }
  if @is_adding { <PersonDialog on.close={@is_adding = false}/> }
}

fn turn_to(week: Week) { router.replace("/attendance?sunday={calendar.sunday(week)}") }

fn set_status(week: Week, status: Status) { state.change(book => book.set_status(week, status)) }

view Roll(week: Week, sheet: Sheet, on.add) {
  var search = ""
  live people = households.of(state.book.people.values()).flat_map(home => home.members)
  live wanted = names.key(@search)
  live found = @people.filter(it => text_search.contains(names.key(it.details.name), @wanted))

  <div class="tools">
    <input type="search" aria-label="Find a name" placeholder="Find a name" value={edit @search}/>
    <AddFriendButton on.add={on.add()}/>
  </div>
  if @found.is_empty() {
    <p class="empty">
      if @people.is_empty() { "Nobody is listed yet." } else { "Nobody by that name is listed." }
    </p>
  }
  <ul class="roll">
    for person in @found {
      <Name person={person} week={week} is_present={sheet.present.has(person.id)}/>
    }
  </ul>
}

view Name(person: Person, week: Week, is_present: Bool) {
  <li>
    <label>
      <input
        type="checkbox"
        aria-label={person.details.name}
        checked={is_present}
        on.change={state.change(book => book.tick(week, person.id, checked))}
      />
      <span>{person.details.name}</span>
      if person.is_traveling(calendar.sunday(week)) { <small>"traveling"</small> }
    </label>
  </li>
}

view Progress(week: Week, sheet: Sheet) {
  is_finished = sheet.status == :finished

  <footer class="progress">
    <p role="status">
      <strong>"{sheet.present.size} present"</strong>
      <small>
        if is_finished {
          "Finished. Ticks can still be corrected."
        } else {
          "Nobody counts as absent until you finish."
        }
      </small>
    </p>
    if is_finished {
      <a class="button" href="/">"See who is missed"</a>
    } else {
      <button
        class="primary"
        disabled={sheet.present.is_empty()}
        on.click={set_status(week, :finished)}
      >
        "Finish this Sunday"
      </button>
    }
  </footer>
}

view Corrections(week: Week, sheet: Sheet) {
  <div class="tools">
    <button class="ghost" on.click={set_status(week, :canceled)}>
      <Icon name={icons.calendar_off}/>"Mark as canceled"
    </button>
    if sheet.status == :finished {
      <button class="ghost" on.click={set_status(week, :open)}>
        <Icon name={icons.undo_2}/>"Mark as unfinished"
      </button>
    }
  </div>
}
