// Finds whether columns are worth more or less than zero, without working out their value.
//
// The top column doesn't settle that, since those below it may outweigh it. So it's traded downward
// until it has either grown too large for them or reached the bottom.

import ./columns { largest }
import ./places { Places, is_within, max_column }
import ./window { is_steady, window_outweighs, with_window }

// Returns -1, 0 or 1.
pub fn sign_of(places: Places, columns: [i128]) -> Int {
  proved require is_within(columns, max_column)
  claim result == places.value(columns).sign()

  bound = largest(columns)
  if places is :fibonacci { return fibonacci_sign(columns, 0, 0, bound) }

  top = fold_top(places, columns, bound)
  proof places.top_outweighs(columns[..top.place], top.amount, bound)
  proof places.weight_sign(top.place)
  is_negative_place = places is :powers(base) and base < 0 and top.place % 2 == 1
  Int(top.amount.sign()) * if is_negative_place { -1 } else { 1 }
}

// What all the columns from some place upward are worth, in units of that place.
pub data Top { place: Size, amount: i128 }

// Merges columns from the top down, until none is left or they're worth more than twice the bound
// in the place below.
pub fn fold_top(places: Places, columns: [i128], bound: i128) -> Top {
  require places is not :fibonacci, 0 <= bound <= 2 * max_column
  proved require is_within(columns, bound)
  claim result.place <= columns.size, -3 * bound <= result.amount <= 3 * bound
  claim result.place == 0
    or not -2 * bound <= result.amount * places.radix(result.place - 1) <= 2 * bound
  claim places.value(columns)
    == places.value(columns[..result.place]) + result.amount * places.weight(result.place)

  var place = columns.size, amount: i128 = 0
  while place > 0 {
    // The amount stands for all the columns that have been merged.
    invariant places.value(columns)
      == places.value(columns[..place]) + amount * places.weight(place)

    // An amount that overflows here is far more than twice the bound.
    lowered = amount.checked_mul(places.radix(place - 1)) else break
    if not -2 * bound <= lowered <= 2 * bound { break }
    place -= 1
    amount = lowered + columns[place]
  }

  Top { place, amount }
}

// The sign of the columns together with two more amounts: one in the place just above them, and one
// in their own top place. No column may be further from zero than the bound.
pub fn fibonacci_sign(columns: [i128], above: i128, on_top: i128, bound: i128) -> Int {
  proved require bound >= 0, every column in columns { -bound <= column <= bound }
  proved require bound <= max_column, is_steady(above, on_top)
  claim result == with_window(columns, above, on_top).sign()

  var here = above, below = on_top
  for at, column in reverse columns {
    invariant with_window(columns[..at], here, below) == with_window(columns, above, on_top)
    invariant is_steady(here, below)

    proof window_outweighs(columns[..at + 1], here, below, bound)
    if here > bound and below > bound { return 1 }
    if here < -bound and below < -bound { return -1 }
    (here, below) = (here + below + column, here)
  }

  Int((here + below).sign())
}
