// Carrying in Fibonacci places, where the standard digits are 0s and 1s with no two 1s together.
//
// A carry here moves both ways, since two of a place make one of the next and one of the place two
// below. Applying such rules until none fits can take many passes. So this makes one pass from the
// top, which leaves a 1 wherever what remains can pay for it, and trades the rest downward.

import ./columns { drop_leading_zeros, largest }
import ./places { Places, is_within, max_column }
import ./sign { fibonacci_sign }
import ./window { below_second_place, is_steady, window_moves_down, window_outweighs, with_window }

pub spec fn is_standard(digits: [Int]) -> Bool { digits.last() != 0 and has_lone_ones(digits) }

pub spec fn has_lone_ones(digits: [Int]) -> Bool {
  (every digit in digits { digit == 0 or digit == 1 })
    and every place in 1..digits.size { digits[place - 1] == 0 or digits[place] == 0 }
}

// Returns the standard digits of columns that are worth 0 or more.
pub fn tidy(columns: [i128]) -> List<i128> {
  spec places = Places.fibonacci
  proved require places.value(columns) >= 0, is_within(columns, max_column)
  claim places.value(result) == places.value(columns), is_standard(result)

  bound = largest(columns)
  var padded = copy columns
  padded.grow_by(headroom(bound), 0)
  proof places.leading_zeros(padded, columns.size)
  prove places.value(padded) < places.weight(padded.size) by {
    below_second_place(columns, bound)
    doubles_every_two(columns.size + 1, headroom(bound) / 2)
  }

  var digits = List.filled(padded.size, i128(0))
  proof places.leading_zeros(digits, 0)
  var here: i128 = 0, below: i128 = 0, follows_one = false
  for place in reverse 0..padded.size {
    invariant digits.size == padded.size, has_lone_ones(digits)
    invariant follows_one == (digits.get(place) == 1)
    invariant places.value(digits) + with_window(padded[..place], here, below)
      == places.value(columns)
    invariant 0
      <= with_window(padded[..place], here, below)
      < places.weight(if follows_one { place - 1 } else { place })

    invariant is_steady(here, below)

    proof window_outweighs(padded[..place + 1], here - 1, below, bound)
    proof window_outweighs(padded[..place + 1], here, below, bound)
    proof window_moves_down(padded[..place + 1], here, below)
    proof places.change_digit(digits, place, 1)
    (here, below) = (here + below + padded[place], here)

    // Skipping the place under a 1 keeps the pass linear. A sign is only slow to find when it's a
    // close call, and a close call is followed by as many easy ones, apart from those skipped.
    follows_one = not follows_one and fibonacci_sign(padded[..place], here - 1, below, bound) >= 0
    if follows_one {
      digits[place] = 1
      here -= 1
    }
  }

  drop_leading_zeros(edit digits)
  digits
}

// How many more places are sure to be enough for columns that are no larger than the bound. Every
// two places at least double the worth.
fn headroom(bound: i128) -> Size {
  proved require bound <= max_column
  claim result % 2 == 1, (1 << (result / 2)) >= bound

  var places = 1, room: i128 = 1
  while room < bound {
    invariant places % 2 == 1, room == 1 << (places / 2), 1 <= places <= 241
    decreases bound - room

    places += 2
    room *= 2
  }

  places
}

proof fn doubles_every_two(place: Int, times: Int) {
  require place >= 0, times >= 0
  claim Places.fibonacci.weight(place + 2 * times) >= (1 << times) * Places.fibonacci.weight(place)

  if times > 0 { doubles_every_two(place, times - 1) }
}

pub proof fn standard_is_greedy(digits: [Int]) {
  require is_standard(digits)
  claim Places.fibonacci.is_greedy(digits)
}
