// The frame that every screen is drawn in.
import calls { CallError }
import icons { Icon }
import router
import unicode
import widgets/dialog
import widgets/toasts
import widgets/tooltips
import ./beginning { SampleNotice }
import ./book
import ./book_screen
import ./calls_screen
import ./copy_dialog
import ./friend_screen
import ./friends_screen
import ./missed_screen
import ./names
import ./questions
import ./replacing
import ./roll_screen
import ./state
import ./unreadable { UnreadableNotice }

// Erasing a record can't be undone, so no screen may do it without asking, except to leave out of a
// copy someone who was removed before.
claim before book.Book.remove_person(_, id) {
  dialog.confirm returned true
    or (any replacing.removed_in(_, _) returned removed { removed.any(it => it.id == id) })
}

claim before state.erase_unread_book() { dialog.confirm returned true }

// A request for no contact is taken back only on purpose.
claim before book.Book.set_no_contact(_, _, is_wanted) { is_wanted or dialog.confirm returned true }

// Nor can a screen lose one in another way, such as by putting back a book that it kept for Undo.
claim before state.note_change(was, now) {
  book.keeps_requests(was, now) or dialog.confirm returned true
}

// Starting a new book and opening a copy don't go through that, so each has just one way in.
claim never uses state.start_book except [beginning.NewBookDialog]
claim never uses state.replace except [copy_dialog.CopyDialog]
claim never uses state.combine except [copy_dialog.CopyDialog]

// Every Undo and question is asked by code that sees whether the book was replaced meanwhile.
claim never uses toasts.show_with_button except [questions.offer_undo]
claim never uses dialog.confirm except [questions.confirm]

// Names are compared by one rule. Only an older book's identities are still worked out by another.
claim never uses unicode.name_key except [names.key, book.Person.upgrade]

pub view Layout(children: view()) {
  <div class="shell">
    <header>
      <a class="brand" href="/"><img src="/meetinghouse.svg" alt=""/>"Friends We Have Missed"</a>
      <nav>
        <a href="/" aria-current={current("")}><Icon name={icons.hand_heart}/>"Missed"</a>
        <a href="/attendance" aria-current={current("attendance")}>
          <Icon name={icons.list_checks}/>"Attendance"
        </a>
        <a href="/friends" aria-current={current("friends")}><Icon name={icons.users}/>"Friends"</a>
        <a href="/calls" aria-current={current("calls")}><Icon name={icons.phone}/>"Calls"</a>
        <a href="/book" aria-current={current("book")}><Icon name={icons.book_open}/>"The book"</a>
      </nav>
    </header>
    <main class="page" tabindex="-1">
      if state.is_unreadable or state.has_unread_book { <UnreadableNotice/> }
      if state.is_sample and not state.is_unreadable { <SampleNotice/> }
      <Screen key={state.edition}>children()</Screen>
    </main>
    <dialog.ConfirmDialog/>
    <toasts.ToastList/>
    <tooltips.Tooltips/>
  </div>
}

// This starts over with each book, so that no form stays open on the people of the last one.
view Screen(children: view()) { children() }

fn current(section: Str) -> Literal? {
  if (router.segments().first() else "") == section { "page" } else { none }
}

view NoSuchScreen(_: CallError) at else in Layout { <NotFound/> }

pub view NotFound() {
  <title>"Not found"</title>
  <div class="empty"><h1>"The book has no such page"</h1><a href="/">"Back to the list"</a></div>
}
