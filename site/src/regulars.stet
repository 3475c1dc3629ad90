// The harm that the book is there to prevent is a regular who slips away unnoticed. This file says
// so in terms of the sheets alone, with no usual gap or season in it, as a check on those rules.
import time { Date }
import ./attendance { Mark, was_absent, was_present }
import ./book { Book, Person }
import ./calendar { Week }
import ./care
import ./friend { Friend }
import ./rhythm { Rhythm }

// It holds however long they have been gone, and whichever weeks were canceled or left unrecorded.
pub proof fn a_regular_who_stops_is_listed(book: Book, person: Person, today: Date, story: Story) {
  require book.people.values().has(person)
  require is_regular_who_stopped(book, person, today, story)
  claim if care.review(book, today) returns review {
    any suggestion in review.suggestions {
      any it in suggestion.missed { it.person == person }
    }
  }

  if care.review(book, today) returns review {
    prove every it in review.friends {
      if it.person == person { it.standing == :missed }
    } by {
      is_missed(it, book, today, story)
    }
  }
}

// Someone's first visit and two later ones, and some Sundays that they have missed since they last
// came.
pub data Story { first: Week, second: Week, third: Week, absences: List<Week> }

spec fn is_regular_who_stopped(book: Book, person: Person, today: Date, story: Story) -> Bool {
  now = calendar.week_of(today)

  // They came three times or more, and have been absent three times or more since.
  story.first < story.second < story.third <= now
    and was_present(book, person, story.first)
    and was_present(book, person, story.second)
    and was_present(book, person, story.third)
    and friend.are_real_absences(story.absences, book, person, now)
    // Until they stopped, they had missed no meeting since their first.
    and (every week in 0..story.first { not was_present(book, person, week) })
    and (every week in story.first..story.absences[0] { not was_absent(book, person, week) })
    // They haven't asked to be left alone or announced travel, and nobody has called their home
    // lately.
    and not person.wants_no_contact
    and person.trips.is_empty()
    and (every call in book.calls.values() {
      if any id in call.reached { book.people.get(id)?.household == person.household } {
        call.day.day_number() + 42 <= today.day_number()
      }
    })
}

proof fn is_missed(it: Friend, book: Book, today: Date, story: Story) {
  require friend.is_true_to_book(it, book, today)
  require is_regular_who_stopped(book, it.person, today, story)
  claim it.standing == :missed

  // Three visits give them a rhythm, and with no gap or season, three absences break it.
  counts_three_visits(
    it.marks,
    story.first - it.first,
    story.second - it.first,
    story.third - it.first,
  )
  if it.rhythm is some(learned) {
    prove it.first + learned.last_seen < story.absences[0]
    has_no_gap_or_season(learned, it.marks, story.first - it.first)
    prove it.marks.get(story.absences[0] - it.first) == :absent
    prove it.marks.get(story.absences[1] - it.first) == :absent
    prove it.marks.get(story.absences[2] - it.first) == :absent
  }
}

proof fn counts_three_visits(marks: [Mark], a: Int, b: Int, c: Int) {
  require a < b < c
  require marks.get(a) == :present and marks.get(b) == :present and marks.get(c) == :present
  claim marks.count(mark => mark == :present) >= 3
}

proof fn has_no_gap_or_season(learned: Rhythm, marks: [Mark], first_visit: Int) {
  require rhythm.is_rhythm_of(learned, marks) and 0 <= first_visit <= marks.size
  require every at in 0..marks.size { marks[at] != :traveling }
  require every at in 0..first_visit { marks[at] != :present }
  require every at in first_visit..learned.last_seen { marks[at] != :absent }
  claim learned.usual_gap == 0 and learned.season is none

  prove every gap in attendance.gaps(marks) {
    every at in gap.from..gap.to { marks[at] != :absent and marks[at] != :traveling }
  }

  prove learned.season is none
}
