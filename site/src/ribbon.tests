import test_tabs { BrowserTab, css }
import ./book { Book, Trip }
import ./helpers { add, days_ago, open_book, small_meeting }

with test_tabs

// Reads the first ribbon back in the letters of `read_marks`, with ! for missed, s for in season
// and a dash for blank.
fn drawn(tab: BrowserTab) -> Text {
  var line = ""
  for place in 1..=tab.count(css(".ribbon .stroke")) {
    class = tab.attribute(css(".ribbon .stroke:nth-child({place})"), "class") else ""
    kind = Stroke.all.find_where(stroke => class.contains("stroke-{stroke.name}"))
      else panic("no such stroke")
    line.push("x.!stc?-"[kind])
  }

  line
}

test "a ribbon draws each of the last 52 Sundays as what it was" {
  var book = small_meeting()
  ann = add(edit book, "Ann", "xxxxx.xxxx........")
  now = calendar.week_of(helpers.today)
  book.set_status(now - 1, :canceled)
  book.set_status(now - 3, :open)
  book.add_trip(ann, Trip { from: days_ago(36), to: days_ago(35) })
  tab = open_book(book)
  expect drawn(tab) == "-".repeat(34) + "xxxxx.xxxx!!t!?!c!"
  expect tab.attribute(css(".ribbon"), "aria-label") == "Ann came 9 times in these 52 weeks"
  expect tab.attribute(css(".ribbon .stroke-canceled"), "data-tip") == "Feb 21, 2027: Canceled"

  // The year begins on March 8, so April's first Sunday is its fifth.
  expect tab.texts(css(".months span:nth-child(5)")) == ["Apr"]
}

test "someone who doesn't come back from their season is missed only after it" {
  var book = Book("Test")
  _ = add(edit book, "Cora", "x".repeat(170))
  _ = add(edit book, "Ann", ("x".repeat(36) + ".".repeat(16)).repeat(3) + ".....")
  tab = open_book(book)
  expect drawn(tab) == "x".repeat(31) + "s".repeat(18) + "!!!"
  expect tab.texts(css(".reason")) == [
    "Usually comes nearly every week, and is away every winter, from about October to January. Last with us on October 4, and has missed 3 meetings since, outside their season away.",
  ]
}
