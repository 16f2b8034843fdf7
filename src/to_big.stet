// Works out what columns are worth, as a big integer.

import big
import ./halves { Splits, max_splits, span, span_leads_up }
import ./places { Places }
import ./window { with_window }

part proofs/to_big

// A number with more places than this is evaluated in two halves.
const max_unsplit_places = 1024

pub fn evaluate(places: Places, columns: [i128]) -> big.Integer {
  claim result.value() == places.value(columns)

  if places is :fibonacci {
    evaluate_fibonacci(columns, max_splits).in_place
  } else {
    evaluate_from(places, columns, 0, max_splits)
  }
}

// What columns that start at this place are worth, in units of it.
fn evaluate_from(places: Places, columns: [i128], from: Size, splits: Splits) -> big.Integer {
  proved require places is not :fibonacci, from + columns.size <= 1 << 56
  claim result.value() * places.weight(from) == places.shifted_value(columns, from)
  decreases splits

  if columns.size > max_unsplit_places and splits > 0 {
    half = columns.size / 2
    low = evaluate_from(places, columns[..half], from, splits - 1)
    high = evaluate_from(places, columns[half..], from + half, splits - 1)
    proof halves_add_up(places, columns, from, half)
    proof span_leads_up(places, from, half)
    return high.mul(span(places, from, half)).add(low)
  }

  var total = big.Integer.from_int(0)
  for at, column in reverse columns {
    invariant total.value() * places.weight(from + at) + places.shifted_value(columns[..at], from)
      == places.shifted_value(columns, from)

    total = plus(total.mul_int(places.radix(from + at)), column)
  }

  total
}

// Most columns fit an Int, which is quicker to add.
fn plus(number: big.Integer, column: i128) -> big.Integer {
  claim result.value() == number.value() + column

  if Int.of(column) is some(small) {
    number.add_int(small)
  } else {
    number.add(big.Integer.from_i128(column))
  }
}

// What Fibonacci columns are worth, and what they would be one place lower. Between them, the two
// give what they're worth in any higher place.
data FibonacciWorths { in_place: big.Integer, lowered: big.Integer }

spec fn FibonacciWorths.is_of(self, columns: [Int], from: Int) -> Bool {
  @in_place.value() == Places.fibonacci.shifted_value(columns, from)
    and @lowered.value() == Places.fibonacci.shifted_value(columns, from - 1)
}

spec fn FibonacciWorths.is_place(self, place: Int) -> Bool {
  @in_place.value() == Places.fibonacci.weight(place)
    and @lowered.value() == Places.fibonacci.weight(place - 1)
}

// Moves the columns up by one more than the place whose worths are given.
fn FibonacciWorths.raised_above(self, place: FibonacciWorths) -> FibonacciWorths {
  two_below = place.in_place.sub(place.lowered)
  FibonacciWorths {
    in_place: @in_place.mul(place.in_place).add(@lowered.mul(place.lowered)),
    lowered: @in_place.mul(place.lowered).add(@lowered.mul(two_below)),
  }
}

// The two worths of a lone 1 in this place.
fn place_worths(place: Size, splits: Splits = max_splits) -> FibonacciWorths {
  claim result.is_place(place)
  decreases splits

  var worths = FibonacciWorths {
    in_place: big.Integer.from_int(1),
    lowered: big.Integer.from_int(1),
  }

  var reached = 0
  if place > 32 and splits > 0 {
    half = (place - 1) / 2
    lower = place_worths(half, splits - 1)
    proof place_moves_up(half, half)
    (worths, reached) = (lower.raised_above(lower), 2 * half + 1)
  }

  for at in reached..place {
    invariant worths.is_place(at)

    worths = FibonacciWorths {
      in_place: worths.in_place.add(worths.lowered),
      lowered: worths.in_place,
    }
  }

  worths
}

fn evaluate_fibonacci(columns: [i128], splits: Splits) -> FibonacciWorths {
  claim result.is_of(columns, 0)
  decreases splits

  if columns.size > max_unsplit_places and splits > 0 {
    half = columns.size / 2
    low = evaluate_fibonacci(columns[..half], splits - 1)
    high = evaluate_fibonacci(columns[half..], splits - 1).raised_above(place_worths(half - 1))
    proof columns_move_up(columns[half..], half - 1)
    proof halves_add_up(:fibonacci, columns, 0, half)
    proof halves_add_up(:fibonacci, columns, -1, half)
    return FibonacciWorths {
      in_place: high.in_place.add(low.in_place),
      lowered: high.lowered.add(low.lowered),
    }
  }

  // This works downward, trading what each place holds for as much in each of the two below it.
  var here = big.Integer.from_int(0), below = big.Integer.from_int(0)
  for place, column in reverse columns {
    invariant with_window(columns[..place], here.value(), below.value())
      == Places.fibonacci.value(columns)
    invariant Places.fibonacci.shifted_value(columns[..place], -1)
        + here.value() * Places.fibonacci.weight(place - 1)
        + below.value() * (Places.fibonacci.weight(place) - Places.fibonacci.weight(place - 1))
      == Places.fibonacci.shifted_value(columns, -1)

    (here, below) = (plus(here.add(below), column), here)
  }

  FibonacciWorths { in_place: here.add(below), lowered: here }
}
