// Looking after the book itself: its name, its copies, and how it decides.
import browser
import icons { Icon }
import json
import unicode
import uploads
import widgets/dialog
import widgets/toasts
import ./app { Layout }
import ./beginning { NewBookButton }
import ./book { Book, PersonId }
import ./combining { Answers }
import ./combining_form { CombiningForm }
import ./differences
import ./explanation { Explanation }
import ./history { Occasion }
import ./person_checkbox { PersonCheckbox }
import ./replacing
import ./replacing_form { ReplacingForm }
import ./state

pub view BookScreen() at "/book" in Layout {
  <title>"The book"</title>
  <hgroup>
    <h1>"The book"</h1>
    <p>"It’s kept in this browser, on this device. Nothing is sent anywhere."</p>
  </hgroup>
  <div class="panels">
    <section class="card panel">
      <h2>"Keep a copy"</h2>
      <p>
        "Clearing the browser’s data erases the book, so download a copy now and then. A copy can also be opened on another device. It has names and notes in it, so keep it with care."
      </p>
      <div class="row">
        <button class="primary" on.click={download()}>
          <Icon name={icons.download}/>"Download a copy"
        </button>
        <OpenCopyButton/>
      </div>
    </section>
    <section class="card panel">
      <h2>"Share the work"</h2>
      <p>
        "Two people can keep the book on a device each, say one for attendance and one for calls. To begin, open a copy of it on the second device, in place of what’s there."
      </p>
      <p>
        "From then on, each downloads a copy now and then, and the other opens it and chooses “Combine the two”. If both changed the same thing, the later change wins, so keep the clocks right."
      </p>
    </section>
    <section class="card panel">
      <h2>"The meeting"</h2>
      <label>"Name" <input value={state.book.title} on.change={rename(value)}/></label>
      <div><NewBookButton label="Start a new book"/></div>
    </section>
  </div>
  <Explanation/>
}

fn rename(typed: Str) {
  title = unicode.trim(typed)
  if not title.is_empty() { state.change(book => book.rename(title)) }
}

fn download() {
  Files.download(File([json.encode(state.book)], "friends-we-have-missed-{state.today}.json"))
}

view OpenCopyButton() {
  var found: Book? = none
  var brought_back = List<PersonId>()
  var answers = Answers {}

  live plan = if @found is some(other)
      and not state.is_sample
      and combining.have_someone_in_common(state.book, other) {
    some(combining.plan(state.book, other, @brought_back, @answers, 0))
  } else {
    none
  }

  live counted = if @found is some(other) and not state.is_sample {
    replaced = replacing.replace(state.book, other, @brought_back, Occasion { time: 0, number: 0 })
    some(differences.in_replacing(state.book, replaced))
  } else {
    none
  }

  action read(file: File) {
    restart if running

    text = await Files.read_text(file) else ""
    @found = state.read_copy(text)
    (@brought_back, @answers) = ([], Answers {})
    if @found is none {
      toasts.show("That file isn’t a copy of a book. Nothing was changed.", kind: :error)
    }
  }

  fn combine() {
    if state.combine(@found.take() else return, @brought_back, @answers) {
      toasts.show("The two are combined.", kind: :success)
    } else {
      toasts.show(
        "The book has just changed, so nothing was combined. Open the copy again.",
        kind: :error,
      )
    }
  }

  fn replace() {
    shown = copy @counted
    if state.replace(@found.take() else return, @brought_back, shown) {
      toasts.show("The copy is open.", kind: :success)
    } else {
      toasts.show(
        "The book has just changed, so it wasn’t replaced. Open the copy again.",
        kind: :error,
      )
    }
  }

  <uploads.FileButton accept=".json" multiple={false} on.files={for file in value { read(file) }}>
    "Open a copy"
  </uploads.FileButton>
  if @found is some(other) {
    <dialog.AlertDialog aria-label="Open a copy" on.close={@found = none}>
      <form class="copy" on.submit={combine()}>
        <h2>"Open this copy of {other.title}?"</h2>
        <p>"It lists {other.people.size.with_noun("friend", "friends")}."</p>
        <RemovedPeople other={other} brought_back={edit @brought_back}/>
        <section class="combining">
          <h3>"If you combine the two"</h3>
          if @plan is some(plan) {
            <CombiningForm plan={plan} answers={edit @answers}/>
          } else if state.is_sample {
            <p>"They can’t be combined, since the book that’s open is only the sample."</p>
          } else {
            <p>
              "They can’t be combined, since they have nobody in common. Books that were started separately have different people, even where the names are the same."
            </p>
          }
        </section>
        <section class="replacing">
          <h3>"If you replace the book"</h3>
          <p>
            "The copy takes the place of all that’s here. Requests not to be contacted will be kept."
          </p>
          if @counted is some(counted) {
            <ReplacingForm other={other} brought_back={@brought_back} counted={counted}/>
          }
        </section>
        <footer>
          <button type="button" on.click={@found = none}>"Cancel"</button>
          <button
            type="button"
            class.danger={@plan is none or @counted?.changes_or_deletes == true}
            on.click={replace()}
          >
            "Replace the book"
          </button>
          <button class="primary" disabled={@plan is none or @plan?.shared_name is not none}>
            "Combine the two"
          </button>
        </footer>
      </form>
    </dialog.AlertDialog>
  }
}

view RemovedPeople(other: Book, edit brought_back: List<PersonId>) {
  removed = replacing.could_bring_back(state.book, other)

  if not removed.is_empty() {
    <fieldset>
      <legend>"Removed from the book, but in this copy"</legend>
      <p class="hint">"They’ll be left out, unless you bring them back."</p>
      for person in removed {
        <PersonCheckbox id={person.id} chosen={edit @brought_back}>
          "Bring back {person.details.name}"
        </PersonCheckbox>
      }
    </fieldset>
  }
}
