// What's counted for replacing, beside a slow model that uses no ids.
import ./counts_model { expect_true_counts }
import ./differences
import ./drifting { drifted }
import ./history { Occasion }
import ./replacing

test "whatever the two books are, all that replacing does is counted" (seed: u32) {
  (here, other) = drifted(seed)
  brought_back = other.people.keys().filter(_ => seed % 2 == 0)
  replaced = replacing.replace(here, other, brought_back, Occasion.now())
  found = differences.in_replacing(here, replaced)
  expect_true_counts(found.lines, found.changes_or_deletes, here, replaced)
}
