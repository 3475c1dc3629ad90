// What each way of opening a copy would do, for its dialog to say.
import ./book { Book, PersonId }
import ./combining { Answers, ToAsk }
import ./differences { Differences }
import ./history { Occasion }
import ./replacing { Warnings }

// A view can't read the clock, and needn't. The time only dates the changes, which nothing counts
// by, and the book that's saved is worked out again with the real one.
const undated = Occasion { time: 0, number: 0 }

pub data CombiningPreview { counted: Differences, to_ask: ToAsk }
pub data ReplacingPreview { counted: Differences, warnings: Warnings }

// Returns none if the two have nobody in common.
pub fn of_combining(
  here: Book,
  other: Book,
  brought_back: [PersonId],
  answers: Answers,
) -> CombiningPreview? {
  if not combining.have_someone_in_common(here, other) { return none }
  plan = combining.plan(here, other, brought_back, answers, undated.time)
  CombiningPreview { counted: differences.between(here, plan.book), to_ask: plan.to_ask }
}

pub fn of_replacing(here: Book, other: Book, brought_back: [PersonId]) -> ReplacingPreview {
  replaced = replacing.replace(here, other, brought_back, undated)
  ReplacingPreview {
    counted: differences.in_replacing(here, replaced),
    warnings: replacing.warnings(here, other, brought_back),
  }
}
