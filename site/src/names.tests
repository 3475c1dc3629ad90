// Wherever names are compared, it mustn't matter how each was typed.
import random
import ./book { Book }
import ./devices { add_friend, change, combine, replaced_as_older, to_ask }

const spellings = [
  "pat o'brien",
  "pat obrien",
  "pát o'brien",
  "pato' brien",
  "ka'ahu d'arcy o'neil",
]

// Types a name with any capitals, apostrophes and spaces.
fn typed(name: Str, seed: u32) -> Text {
  var luck = random.new(seed), text = ""
  for letter in name.chars {
    ways: List<Text> = match letter {
      '\'' => ["'", "’", "‘", "ʼ"]
      ' ' => [" ", "   ", "\u{a0}", " \u{202f}", "\u{2009}", "\u{3000}", "\t"]
      'á' => ["á", "Á", "a\u{301}"]
      else => ["{letter}", "{letter}".upper_ascii()]
    }

    text.add(ways[luck.below(ways.size)])
  }

  text
}

fn with_friend(meeting: Book, name: Str, has_asked: Bool = false) -> Book {
  var added = copy meeting
  add_friend(edit added, 1, name)
  change(edit added, 2, it => it.set_no_contact(it.people.keys()[1], has_asked))
  added
}

fn has_asked(book: Book) -> Bool { book.people.values()[1].wants_no_contact }

test "two names are the same everywhere or nowhere, however they're typed" (one: u32, other: u32) {
  var meeting = Book("Test Meeting")
  add_friend(edit meeting, 0, "Cora")
  for first in spellings {
    for second in spellings {
      is_same = first == second
      tablet = with_friend(meeting, typed(first, one), has_asked: true)
      phone = with_friend(meeting, typed(second, other))
      expect (tablet.person_named(typed(second, other)) is not none) == is_same
      expect to_ask(tablet, phone).clashes.is_empty() != is_same
      expect has_asked(replaced_as_older(tablet, phone)) == is_same

      // A request that's only remembered finds a namesake, and loses its name if one is removed.
      waiting = replaced_as_older(tablet, meeting)
      var found = copy waiting
      combine(edit found, phone)
      expect has_asked(found) == is_same

      var by_hand = with_friend(waiting, typed(second, other)), by_copy = copy by_hand
      by_hand.remove_person(by_hand.people.keys()[1])
      expect (by_hand.remembered[0].name is none) == is_same
      var remover = copy meeting
      remover.remember_removed([by_copy.people.values()[1].identity])
      combine(edit by_copy, remover)
      expect (by_copy.remembered[0].name is none) == is_same
    }
  }
}
