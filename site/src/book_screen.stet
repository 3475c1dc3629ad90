// Looking after the book itself: its name, its copies, and how it decides.
import icons { Icon }
import json
import unicode
import ./app { Layout }
import ./beginning { NewBookButton }
import ./copy_dialog { OpenCopyButton }
import ./downloads
import ./explanation { Explanation }
import ./state

pub view BookScreen() at "/book" in Layout {
  <title>"The book"</title>
  <hgroup>
    <h1>"The book"</h1>
    <p>"It’s kept in this browser, on this device. Nothing is sent anywhere."</p>
  </hgroup>
  <div class="panels">
    <section class="card panel">
      <h2>"Keep a copy"</h2>
      <p>
        "Clearing the browser’s data erases the book, so download a copy now and then. A copy can also be opened on another device. It has names and notes in it, so keep it with care."
      </p>
      <div class="row">
        <button class="primary" on.click={download()}>
          <Icon name={icons.download}/>"Download a copy"
        </button>
        <OpenCopyButton/>
      </div>
    </section>
    <section class="card panel">
      <h2>"Share the work"</h2>
      <p>
        "Two people can keep the book on a device each, say one for attendance and one for calls. To begin, open a copy of it on the second device, in place of what’s there."
      </p>
      <p>
        "From then on, each downloads a copy now and then, and the other opens it and chooses “Combine the two”. If both changed the same thing, the later change wins, so keep the clocks right."
      </p>
    </section>
    <section class="card panel">
      <h2>"The meeting"</h2>
      <label>"Name" <input value={state.book.title} on.change={rename(value)}/></label>
      <div><NewBookButton label="Start a new book"/></div>
    </section>
  </div>
  <Explanation/>
}

fn rename(typed: Str) {
  title = unicode.trim(typed)
  if not title.is_empty() { state.change(book => book.rename(title)) }
}

fn download() {
  downloads.offer("friends-we-have-missed-{state.today}.json", json.encode(state.book))
}
