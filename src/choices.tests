// What the tests that make random histories share.
import random

// Picks an index below `count`, or 0 if there's none. It's mostly one of the latest few, so that
// things meet.
pub fn recent(edit rng: random.Rng, count: Int) -> Int {
  max(0, count - 1 - rng.below(if rng.below(4) == 0 { count + 1 } else { 3 }))
}
