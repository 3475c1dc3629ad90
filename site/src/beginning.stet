// The way from the sample to a meeting's own book, and the first steps in it.
import icons { Icon }
import router
import unicode
import widgets/dialog
import ./rhythm
import ./state

pub view SampleNotice() {
  <aside class="sample" aria-label="About the sample">
    <p>
      "This is a sample meeting, and its people are invented."
      <span class="wide-only">" Try anything you like."</span>
    </p>
    <NewBookButton label="Start your own book"/>
  </aside>
}

pub view NewBookButton(label: Str) {
  var is_starting = false

  <button on.click={@is_starting = true}>{label}</button>
  if @is_starting { <NewBookDialog on.close={@is_starting = false}/> }
}

view NewBookDialog(on.close) {
  var title = ""

  fn start() {
    on.close()
    state.start_book(unicode.trim(@title))
    router.push("/")
  }

  <dialog.AlertDialog aria-label="Start a book" on.close={on.close()}>
    <form on.submit={start()}>
      <h2>"Start a book"</h2>
      <label>"The meeting’s name" <input autocomplete="off" value={edit @title}/></label>
      if state.is_sample {
        <p>"The sample will be cleared away, with anything that you added to it."</p>
      } else {
        <p class="alert danger">
          "This erases the book of {state.book.title}. Download a copy first if you may want it."
        </p>
      }
      <footer>
        <button type="button" on.click={on.close()}>"Cancel"</button>
        <button
          class={if state.is_sample { "primary" } else { "danger" }}
          disabled={unicode.trim(@title).is_empty()}
        >
          if state.is_sample { "Start" } else { "Erase and start" }
        </button>
      </footer>
    </form>
  </dialog.AlertDialog>
}

pub view FirstSteps() {
  people = state.book.people
  has_sunday = state.book.latest_finished(state.this_week) is not none

  <ol class="steps card">
    <Step is_done={not people.is_empty()}>
      <a href="/friends">"Add the friends"</a>" who have agreed to be listed."
    </Step>
    <Step is_done={people.any((_, person) => person.details.is_on_committee)}>
      "As you add them, mark who serves on the care committee."
    </Step>
    <Step is_done={has_sunday}>
      <a href="/attendance">"Take attendance"</a>
      " after worship. Past Sundays can be filled in too."
    </Step>
    <Step is_done={false}>
      "Once someone has come {rhythm.least_visits} times, the book begins to know their rhythm."
    </Step>
  </ol>
}

view Step(is_done: Bool, children: view()) {
  <li class.done={is_done}>
    <Icon name={if is_done { icons.circle_check } else { icons.circle }}/>
    <span>
      children() if is_done { <span class="sr-only">" (done)"</span> }
    </span>
  </li>
}
