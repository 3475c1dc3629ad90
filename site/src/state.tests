import test_tabs { BrowserTab, css, open_tab, wait }
import ./book { Trip }
import ./helpers {
  add, book_on, call, cards, clock_near_end_of, days_ago, first_book, open_book, open_copy, request,
  small_meeting, store_book,
}

with test_tabs

// Each of these books gives its second person, and its one call, the same id.
fn meeting_with(name: Str) -> (Book, PersonId) {
  var meeting = small_meeting()
  id = add(edit meeting, name, "xxxxxx....")
  call(edit meeting, id, 100)
  (meeting, id)
}

test "Undo doesn't give one book's travel to someone in another" {
  var (meeting, ann) = meeting_with("Ann")
  meeting.add_trip(ann, Trip { from: days_ago(30), to: days_ago(-30) })
  tab = open_book(meeting, address: "/friends/{ann}")
  tab.click(css(".trip button"))
  open_copy(tab, meeting_with("Ben").0)
  tab.click("Undo")
  tab.click("Missed")
  expect cards(tab) == ["Ben"]
}

test "Undo doesn't add a call again once a copy has brought it back, and says why" {
  tab = open_book(first_book())
  before = book_on(tab)
  for step in ["Calls", "Remove the call to Gil Hartman on Dec 1, 2026"] { tab.click(step) }
  open_copy(tab, before)
  expect tab.is_visible("The call is removed.")
  tab.click("Undo")
  expect tab.is_visible("Another book has been opened since, so nothing was changed.")
  tab.click("Calls")
  expect tab.texts(css(".call strong")) == ["Gil Hartman"]
}

test "agreeing to remove someone doesn't erase a person in a book that's since been opened" {
  (meeting, ann) = meeting_with("Ann")
  tab = open_book(meeting, address: "/friends/{ann}")
  tab.click("Remove from the book")
  open_copy(open_tab("/"), meeting_with("Ben").0)
  tab.click("Remove")
  tab.click("Missed")
  expect cards(tab) == ["Ben"]
}

// Everything that's begun with one press and takes effect with a later one.
table Begun    | last_press: Str {
  undo_trip    | "Undo"
  undo_call    | "Undo"
  undo_removal | "Undo"
  remove       | "Remove"
  take_back    | "Yes, they have"
  details      | "Save"
  trip         | "Save the travel"
  call         | "Save the call"
  listed_call  | "Save the call"
  housemate    | "Add to the book"
}

// Begins something about Ann, from her page.
fn begin(tab: BrowserTab, begun: Begun) {
  steps: List<Str> = match begun {
    :undo_trip => ["Remove the travel from Jan 10, 2027 to Jan 10, 2027"]
    :undo_call => ["Record a call", "Save the call"]
    :undo_removal => ["Remove the call to Ann on Nov 21, 2026"]
    :remove => ["Remove from the book"]
    :take_back => [request, request]
    :details => ["Change details", "Serves on the care committee"]
    :trip => ["Add travel"]
    :call => ["Record a call"]
    :listed_call => ["Missed", "Record a call to Ann"]
    :housemate => ["Friends", "Add a friend", "Has agreed to be listed"]
  }

  for step in steps { tab.click(step) }
  if begun == :trip { tab.type("Last day", "2027-04-01") }
  if begun == :housemate {
    tab.type("Name", "Cy")
    tab.type("Lives with", "Ann")
  }
}

test "what's begun in a book changes that book, and never one that has replaced it" {
  set_time_limit(120s)
  begun = each(Begun.all)
  is_replaced = each(false, true)
  var (meeting, ann) = meeting_with("Ann")
  meeting.add_trip(ann, Trip { from: days_ago(50), to: days_ago(50) })
  tab = open_book(meeting, address: "/friends/{ann}")
  begin(tab, begun)
  if is_replaced {
    var (other, ben) = meeting_with("Ben")
    call(edit other, ben, 90)
    other.set_no_contact(ben, begun == :take_back)
    open_copy(open_tab("/"), other)
  }

  before = tab.stored(:unsent, "book")
  if tab.is_visible(begun.last_press) { tab.click(begun.last_press) }
  expect (tab.stored(:unsent, "book") == before) == is_replaced
}

test "the keyboard's place is kept on the page when a copy is opened" {
  tab = open_book(small_meeting())
  open_copy(tab, meeting_with("Ben").0)
  expect tab.is_focused(css("main"))
}

// Each form, where it's opened from, and a field in it.
table Form  | address: Str  | button: Str            | field: Str {
  from_list | "/"           | "Record a call to Ann" | "Note"
  from_page | "/friends/3"  | "Record a call"        | "Note"
  travel    | "/friends/3"  | "Add travel"           | "Where or why"
  details   | "/friends/3"  | "Change details"       | "Phone"
  directory | "/friends"    | "Add a friend"         | "Name"
  roll      | "/attendance" | "Add a friend"         | "Name"
}

type Meanwhile = ann_comes | ann_asks | canceled | sunday_comes

test "what's typed in a form stays, whatever happens in the book meanwhile"
    with Clock = clock_near_end_of(days_ago(-5), left: 1m) {
  set_time_limit(120s)
  (form, meanwhile) = (each(Form.all), each(Meanwhile.all))
  var (meeting, ann) = meeting_with("Ann")
  tab = open_book(meeting, address: form.address)
  tab.click(form.button)
  tab.type(form.field, "half done")
  week = calendar.week_of(helpers.today)
  match meanwhile {
    :ann_comes => meeting.tick(week, ann, true)
    :ann_asks => meeting.set_no_contact(ann, true)
    :canceled => meeting.set_status(week, :canceled)
    :sunday_comes => wait(62s)
  }

  store_book(tab, meeting)
  expect tab.value(form.field) == "half done"
}
