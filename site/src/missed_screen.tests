import test_tabs { BrowserTab, css, open_tab }
import ./book { Book }
import ./calendar
import ./helpers { add, cards, open_book, small_meeting, store_book, today }

with test_tabs

test "the first visit shows the sample's list, with a reason and a caller for each household" {
  tab = open_tab("/")
  expect tab.texts(css("h1")) == ["Three households might welcome a call"]
  expect cards(tab) == ["Ruth and Amos Pemberton", "Theo Okafor", "June Satterthwaite"]

  // Meeting was canceled on February 7, and December 27 wasn't recorded.
  expect tab.texts(css(".reason")) == [
    "Ruth: Usually comes nearly every week. Last with us on January 10, and has missed 6 meetings since.",
    "Amos: Usually comes nearly every week. Last with us on January 10, and has missed 6 meetings since.",
    "Usually comes about once a month. Last with us on November 8, and has missed 14 meetings since.",
    "Usually comes nearly every week. Last with us on January 31, and has missed 3 meetings since.",
  ]
  expect tab.texts(css(".caller strong"))
    == ["Hannah Yarnall might call", "Marcus Bell might call", "Lucía Ferrer might call"]
  expect tab.texts(css(".caller small")) == [
    "Was last in touch on April 29, 2026",
    "Was last in touch on July 30, 2025",
    "Nobody who’s free has been in touch before",
  ]
}

test "the list stays short until the rest is asked for" {
  var book = small_meeting()
  for number in 1..=7 { _ = add(edit book, "Friend {number}", "xxxx...") }
  tab = open_book(book)
  expect tab.texts(css("h1")) == ["Seven households might welcome a call"]
  expect tab.count(css(".suggestion")) == 5
  tab.click("Show 2 more")
  expect tab.count(css(".suggestion")) == 7
}

test "a housemate who asked for no contact isn't named, and the caller is warned" {
  var book = small_meeting()
  ann = add(edit book, "Ann Lee", "xxxx......", home: 1)
  _ = add(edit book, "Ben Ray", "xxxx...", home: 1)
  expect cards(open_book(book)) == ["Ann Lee and Ben Ray"]

  book.set_no_contact(ann, true)
  tab = open_book(book)
  expect not tab.screen().contains("Lee")
  expect tab.is_visible(
    "Someone else at this home has asked not to be contacted. Ask only for Ben Ray."
  )
}

test "a meeting where everyone keeps their rhythm has nobody to call" {
  expect open_book(small_meeting()).texts(css("h1")) == ["There’s nobody to call just now"]
}

test "a number that's typed in can be dialed from the list" {
  var book = small_meeting()
  ann = add(edit book, "Ann Lee", "xxxx...")
  tab = open_book(book, address: "/friends/{ann}")
  tab.click("Change details")
  tab.type("Phone", "610-555-0199")
  for step in ["Save", "Missed"] { tab.click(step) }
  expect tab.attribute("610-555-0199", "href") == "tel:610-555-0199"
}

test "a monthly friend who is away every winter isn't listed in her fifth" {
  sundays = calendar.weeks_ending(calendar.week_of(today), 261).map(it => calendar.sunday(it))
  expect "{sundays[0]}" == "2022-03-06"
  var book = Book("Test Meeting")
  _ = add(edit book, "Cora Clerk", "x".repeat(261))
  line = sundays.map(it => if it.day <= 7 and it.month >= 3 { "x" } else { "." }).join("")
  mo = add(edit book, "Mo Lake", line)
  tab = open_book(book)
  expect tab.texts(css("h1")) == ["There’s nobody to call just now"]
  tab.visit("/friends/{mo}")
  expect tab.texts(css(".facts .badge")) == ["Away for the season"]
  expect tab.has_text(css(".reason"), "Last with us on December 6")
}

test "a shared card shortens names only where that leaves them plain" {
  (first, second, heading, labels) = each(
    (
      "Maria de la Cruz",
      "José de la Cruz",
      "Maria de la Cruz and José de la Cruz",
      "Maria de la Cruz: José de la Cruz:",
    ),
    (
      "John Smith Sr.",
      "John Smith Jr.",
      "John Smith Sr. and John Smith Jr.",
      "John Smith Sr.: John Smith Jr.:",
    ),
    ("John Smith", "John Reed", "John Smith and John Reed", "John Smith: John Reed:"),
    ("Ruth Pemberton", "Amos Pemberton", "Ruth and Amos Pemberton", "Ruth: Amos:"),
    ("Ann Lee", "Ben Ray", "Ann Lee and Ben Ray", "Ann: Ben:"),
  )
  var book = small_meeting()
  for name in [first, second] { _ = add(edit book, name, "xxxx...", home: 1) }
  tab = open_book(book)
  expect cards(tab) == [heading]
  expect tab.texts(css(".reason strong")).join(" ") == labels
  tab.click("Record a call to {heading}")
  expect tab.texts(css("dialog h2")) == ["A call to {heading}"]
}

// Each name is given with its two words, in one spelling, if it has just two.
const awkward_names: List<(Text, (Text, Text)?)> = [
  ("Cher", none),
  ("Mary Ann Reed", none),
  ("Mary\u{a0}Beth Reed", none),
  ("Tom van Dyke", none),
  ("Ann Dyke", ("ann", "dyke")),
  ("Ann Reed", ("ann", "reed")),
  ("ANN O'Neil", ("ann", "o'neil")),
  ("Sam\u{a0}Reed", ("sam", "reed")),
  ("D'Arcy Reed", ("d'arcy", "reed")),
  ("D’Arcy O’Neil", ("d'arcy", "o'neil")),
]

fn expect_plain_names(tab: BrowserTab, home: [(Text, (Text, Text)?)]) {
  var book = small_meeting()
  for (name, _) in home { _ = add(edit book, name, "xxxx...", home: 1) }
  store_book(tab, book)
  names = home.map(it => it.0.replace("\u{a0}", " "))
  parts = home.filter_map(it => it.1)
  can_shorten = Set.of(parts.map(it => it.0)).size == home.size
  labels = names.map(it => "{if can_shorten { it.cut(' ').0 } else { it }}:")
  expect tab.texts(css(".reason strong")).map(it => it.replace("\u{a0}", " ")) == labels

  // Only a last name that they all have may be left out, and it's then said at the end.
  heading = cards(tab)[0].replace("\u{a0}", " ")
  is_short = can_shorten and parts.all(it => it.1 == parts[0].1)
  for at, name in names {
    expect heading.contains(name) == (not is_short or at == names.size - 1)
    expect heading.contains(name.cut(' ').0)
  }
}

test "whoever shares a card, each can be told apart, and their whole name read from it" {
  set_time_limit(120s)
  tab = open_book(small_meeting())
  for at, one in awkward_names {
    for later, other in awkward_names[at + 1..] {
      expect_plain_names(tab, [one, other])
      for third in awkward_names[at + later + 2..] { expect_plain_names(tab, [other, third, one]) }
    }
  }
}

test "whole names on a shared card fit a phone" {
  var book = small_meeting()
  for name in ["Maria de la {"Cruz".repeat(12)}", "José de la Cruz"] {
    _ = add(edit book, name, "xxxx...", home: 1)
  }

  tab = open_book(book)
  tab.resize(320, 640)
  expect tab.count(css(".reason strong")) == 2 and not tab.overflows_horizontally(css("html"))
}
