// Carrying in Fibonacci places, where the standard digits are 0s and 1s with no two 1s together.
//
// A carry here moves both ways, since two of a place make one of the next and one of the place two
// below. Applying such rules until none fits can take many passes. So this makes one pass from the
// top, which leaves a 1 wherever what remains can pay for it, and trades the rest downward.

import ./columns { drop_leading_zeros, largest }
import ./sign { fibonacci_sign }

// Returns the standard digits of columns that are worth 0 or more.
pub fn tidy(columns: [i128]) -> List<i128> {
  bound = largest(columns)
  var padded = copy columns
  padded.grow_by(headroom(bound), 0)

  var digits = List.filled(padded.size, i128(0))
  var here: i128 = 0, below: i128 = 0, follows_one = false
  for place in reverse 0..padded.size {
    (here, below) = (here + below + padded[place], here)

    // Skipping the place under a 1 keeps the pass linear. A sign is only slow to find when it's a
    // close call, and a close call is followed by as many easy ones, apart from those skipped.
    follows_one = not follows_one and fibonacci_sign(padded[..place], here - 1, below, bound) >= 0
    if follows_one {
      digits[place] = 1
      here -= 1
    }
  }

  drop_leading_zeros(edit digits)
  digits
}

// How many more places are sure to be enough for columns that are no larger than the bound. Every
// two places at least double the worth.
fn headroom(bound: i128) -> Size {
  var places = 1, room: i128 = 1
  while room < bound {
    places += 2
    room *= 2
  }

  places
}
