// Opening a copy, to combine it with the book or to replace the book.
import uploads
import widgets/dialog
import widgets/toasts
import ./book { Book, PersonId }
import ./combining { Answers }
import ./combining_form { CombiningForm }
import ./copy_parts { PeopleQuestion }
import ./differences { Differences }
import ./previews
import ./replacing
import ./replacing_form { ReplacingForm }
import ./state

pub view OpenCopyButton() {
  var found: Book? = none

  // The dialog starts over with each file, so that no answer about one is taken for another.
  var files_read = 0

  action read(file: File) {
    restart if running

    text = await Files.read_text(file) else ""
    @found = state.read_copy(text)
    @files_read += 1
    if @found is none {
      toasts.show("That file isn’t a copy of a book. Nothing was changed.", kind: :error)
    }
  }

  // If this assigned none instead, Stet would build the page to copy books' histories eagerly, and
  // replacing a large book would take a third longer.
  fn close() { _ = @found.take() }

  <uploads.FileButton accept=".json" multiple={false} on.files={for file in value { read(file) }}>
    "Open a copy"
  </uploads.FileButton>
  if @found is some(other) {
    <CopyDialog key={@files_read} other={other} on.close={close()}/>
  }
}

view CopyDialog(other: Book, on.close) {
  var brought_back = List<PersonId>()
  var answers = Answers {}

  // The sample can only be replaced, and there's nothing in it to warn about.
  live if_combined = if state.is_sample {
    none
  } else {
    previews.of_combining(state.book, other, @brought_back, @answers)
  }

  live if_replaced = if state.is_sample {
    none
  } else {
    some(previews.of_replacing(state.book, other, @brought_back))
  }

  live can_combine = @if_combined is some(it) and it.to_ask.shared_name is none
  live is_risky = @if_combined is none or @if_replaced?.counted.changes_or_deletes == true

  <dialog.AlertDialog aria-label="Open a copy" on.close={on.close()}>
    <form
      class="copy"
      on.submit={
        on.close()
        combine(other, @brought_back, @answers)
      }
    >
      <h2>"Open this copy of {other.title}?"</h2>
      <p>"It lists {other.people.size.with_noun("friend", "friends")}."</p>
      <RemovedPeople other={other} brought_back={edit @brought_back}/>
      <section class="combining">
        <h3>"If you combine the two"</h3>
        <CombiningForm preview={@if_combined} answers={edit @answers}/>
      </section>
      <section class="replacing">
        <h3>"If you replace the book"</h3>
        <ReplacingForm preview={@if_replaced}/>
      </section>
      <footer>
        <button type="button" on.click={on.close()}>"Cancel"</button>
        <button
          type="button"
          class.danger={@is_risky}
          on.click={
            on.close()
            replace(other, @brought_back, @if_replaced?.counted)
          }
        >
          "Replace the book"
        </button>
        <button class="primary" disabled={not @can_combine}>"Combine the two"</button>
      </footer>
    </form>
  </dialog.AlertDialog>
}

view RemovedPeople(other: Book, edit brought_back: List<PersonId>) {
  removed = replacing.could_bring_back(state.book, other)

  <PeopleQuestion
    title="Removed from the book, but in this copy"
    hint="They’ll be left out, unless you bring them back."
    people={removed.map(it => (it.id, "Bring back {it.details.name}"))}
    chosen={edit @brought_back}
  />
}

fn combine(other: Book, brought_back: [PersonId], answers: Answers) {
  if state.combine(other, brought_back, answers) {
    toasts.show("The two are combined.", kind: :success)
  } else {
    toasts.show(
      "The book has just changed, so nothing was combined. Open the copy again.",
      kind: :error,
    )
  }
}

fn replace(other: Book, brought_back: [PersonId], shown: Differences?) {
  if state.replace(other, brought_back, shown) {
    toasts.show("The copy is open.", kind: :success)
  } else {
    toasts.show(
      "The book has just changed, so it wasn’t replaced. Open the copy again.",
      kind: :error,
    )
  }
}
