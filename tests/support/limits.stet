// Chooses the limits to try.

import random { Rng }
import saferules { Limit }

// Draws a limit that has fewer than this many bits. Small limits are as likely as large ones, so
// that the work is cut short at every stage.
pub fn draw_limit(edit rng: Rng, bits: Size = 20) -> Limit { rng.below(1 << rng.below(bits)) }

// Finds the smallest limit that some work is complete under, where any change to that work would
// show. If it needs a large one, this returns a limit that's too small.
pub fn least_limit<E>(is_complete: fn(Limit) -> Bool fails E) -> Limit {
  var low = 0, high = 1 << 16
  while low < high {
    middle = (low + high) / 2
    if is_complete(middle) { high = middle } else { low = middle + 1 }
  }

  high
}
