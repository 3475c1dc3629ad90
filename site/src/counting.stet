// A fact about counting that the proofs of seasons and of rhythms both use.

// In a sorted list, an item's position says how many can be longer, and how many are as long.
pub proof fn counts_around(sorted: [Size], at: Int) {
  require 0 <= at < sorted.size
  require every later in 0..sorted.size {
    every earlier in 0..later { sorted[earlier] <= sorted[later] }
  }

  claim sorted.count(gap => gap >= sorted[at]) >= sorted.size - at
  claim sorted.count(gap => gap > sorted[at]) < sorted.size - at
}
