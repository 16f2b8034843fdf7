// Long multiplication, as far as the untidy columns of the product.

import ./columns { add_row, scaled }
import ./factorial
import ./places { Base, Places, Spelling, Whole, held, is_within, max_column }
import ./sign { sign_of }
import ./slots { slot_base, value_in }

part proofs/product

// Factorial digits grow with their place, so the sum of more rows than this might not fit in a
// column. After so many, the sum is tidied before each row is added.
const max_untidy_rows = 1 << 32

// In a base, it's quicker to multiply big integers than to add more digits than this to each
// column.
const max_steps_per_column = 500

// Each column adds up what the rows have in that place, with nothing carried.
pub spec fn is_long_product(places: Places, columns: [Int], left: [Int], right: [Int]) -> Bool {
  every place: Size {
    held(columns, place) == column_sum(places, left, right, place)
  }
}

// Each digit on the right multiplies a row of its own.
spec fn column_sum(places: Places, left: [Int], right: [Int], place: Int) -> Int {
  top = right.last() else return 0
  column_sum(places, left, right[..right.size - 1], place)
    + top * row_digit(places, left, right.size - 1, place)
}

// A digit of the row that's worth the left number times the place `times`.
spec fn row_digit(places: Places, left: [Int], times: Int, place: Int) -> Int {
  number = places.value(left)
  match places {
    :powers(_) => held(left, place - times)
    :factorials =>
      number.sign() * held(places.plain_digits(number.abs() * places.weight(times)), place)
    :fibonacci => fibonacci_row_digit(left, times, place)
  }
}

// The row is shifted, and the rest is the lowered row times the place two below.
spec fn fibonacci_row_digit(row: [Int], times: Int, place: Int) -> Int {
  decreases times

  if times <= 0 { return held(row, place) }
  held(row, place - times) + fibonacci_row_digit(two_places_down(row), times - 2, place)
}

spec fn two_places_down(row: [Int]) -> [Int] {
  claim every place: Whole {
    held(result, place.value)
      == if place.value < 0 {
        0
      } else {
        held(row, place.value + 2) + if place.value == 0 { held(row, 1) } else { 0 }
      }
  }

  if row.size < 2 { [] } else { [row[1] + held(row, 2)] + row[min(3, row.size)..] }
}

// Standard digits can be multiplied at any length, and overfull i32s at a moderate one.
spec fn has_room(places: Places, left: [Int], right: [Int]) -> Bool {
  (places.is_small(left) and places.is_small(right))
    or (is_within(left, 1 << 31) and is_within(right, 1 << 31) and right.size <= 1 << 28)
}

pub fn columns(places: Places, left: [i128], right: [i128]) -> List<i128> {
  proved require has_room(places, left, right)
  claim places.value(result) == places.value(left) * places.value(right)
  claim is_within(result, max_column)
  claim if places is not :factorials or right.size <= max_untidy_rows {
    is_long_product(places, result, left, right)
  }

  match places {
    :powers(_) => power_columns(left, right)
    :factorials => factorial_columns(left, right, max_untidy_rows)
    :fibonacci => fibonacci_columns(left, right)
  }
}

// A number times a place's worth is that number shifted.
fn power_columns(left: [i128], right: [i128]) -> List<i128> {
  proved require is_within(left, 1 << 31), is_within(right, 1 << 31)
  claim is_within(result, max_column)
  claim every base: Base { is_product(:powers(base), result, left, right) }
  claim every base: Base { is_long_product(:powers(base), result, left, right) }

  steps = i128(left.size) * right.count(digit => digit != 0)
  if steps > i128(left.size + right.size) * max_steps_per_column {
    return slot_columns(left, right)
  }

  var total = List<i128>()
  for place, digit in right {
    // The rows so far make the product with the digits so far.
    invariant every base: Base { is_product(:powers(base), total, left, right[..place]) }
    invariant is_within(total, place * (1 << 62))

    proof products_are_within(left, 1 << 31, digit, 1 << 31)
    proof shifts_multiply(left, place)
    if digit != 0 { add_row(edit total, left, digit, place) }
  }

  total
}

// The same columns, from one product of big integers.
fn slot_columns(left: [i128], right: [i128]) -> List<i128> {
  proved require is_within(left, 1 << 31), is_within(right, 1 << 31), left.size > 0, right.size > 0
  claim is_within(result, max_column)
  claim every base: Base { is_product(:powers(base), result, left, right) }
  claim every base: Base { is_long_product(:powers(base), result, left, right) }

  size = left.size + right.size - 1
  spec sums = column_sums(left, right, size)
  proof sums_are_product(left, right, size)
  proof sums_multiply(slot_base(), left, right, size)
  slots.parted(
    slots.joined(left).mul(slots.joined(right)),
    size,
    proof_only(Spelling { digits: sums }),
  )
}

// Shifting multiplies each factorial place by a different amount. So each row is made from the one
// before, by multiplying it by the radix and tidying it. A row has only zeros below its own place,
// and leaves those out, so that a short number's rows stay short.
fn factorial_columns(left: [i128], right: [i128], untidy_rows: Size) -> List<i128> {
  spec places = Places.factorials
  proved require has_room(places, left, right), untidy_rows <= max_untidy_rows
  claim is_product(places, result, left, right), is_within(result, max_column)
  claim if right.size <= untidy_rows { is_long_product(places, result, left, right) }

  sign = sign_of(:factorials, left)
  var total = List<i128>(), untidy_row = scaled(left, sign)
  for place, digit in right {
    invariant is_product(places, total, left, right[..place])
    invariant if place <= untidy_rows { is_long_product(places, total, left, right[..place]) }
    invariant places.shifted_value(untidy_row, place)
      == places.value(left).abs() * places.weight(place)
    invariant is_within(total, if place <= untidy_rows { place * (1 << 81) } else { 1 << 98 })

    if place >= untidy_rows { total = tidied(total) }
    row = factorial.tidy(untidy_row, place)
    proof row_is_plain(row, place)
    proof products_are_within(row, 1 << 49, sign * digit, max(place + 1, 1 << 31))

    // This step only makes the proof quicker.
    prove sign * places.shifted_value(row, place) == places.value(left) * places.weight(place)
    if not row.is_empty() { add_row(edit total, row, sign * digit, place) }
    untidy_row = raised(row, place)
  }

  total
}

// Multiplies a factorial row that starts at this place by the place's radix. That moves its lowest
// digit up a place, so the result starts there.
fn raised(row: [i128], place: Size) -> List<i128> {
  spec places = Places.factorials
  proved require is_within(row, 1 << 49)
  claim places.shifted_value(result, place + 1) == (place + 2) * places.shifted_value(row, place)
  claim is_within(result, max_column)

  lowest = row.first() else return []
  var higher = scaled(row[1..], place + 2)
  add_row(edit higher, [lowest], 1)
  proof raising(row, higher, place)
  higher
}

fn tidied(total: [i128]) -> List<i128> {
  proved require is_within(total, max_column)
  claim Places.factorials.value(result) == Places.factorials.value(total),
    is_within(result, 1 << 48)

  sign = sign_of(:factorials, total)
  scaled(factorial.tidy(scaled(total, sign)), sign)
}

// If w(i) is the worth of place i, then w(i) × w(j) = w(i + j) + w(i - 2) × w(j - 2). So a row
// times place j is that row shifted, plus the row lowered by two places times place j - 2. The
// lowered row joins the one for that place.
fn fibonacci_columns(left: [i128], right: [i128]) -> List<i128> {
  spec places = Places.fibonacci
  proved require has_room(places, left, right)
  claim is_product(places, result, left, right), is_long_product(places, result, left, right)
  claim is_within(result, max_column)

  spec is_short = right.size <= 1 << 28
  proof empty_rows_add_nothing(right.size)
  var total = List<i128>(), row = List<i128>(), next_row = List<i128>()
  for place, digit in reverse right {
    invariant place > 0 or next_row.is_empty()
    invariant places.value(total)
        + places.value(row) * places.weight(place - 1)
        + places.value(next_row) * places.weight(place - 2)
      == places.value(left) * (places.value(right) - places.value(right[..place]))

    invariant every at: Size {
      held(total, at)
          + fibonacci_row_digit(row, place - 1, at)
          + fibonacci_row_digit(next_row, place - 2, at)
        == column_sum(places, left, right, at) - column_sum(places, left, right[..place], at)
    }

    invariant holds_rows(row, right.size - place, is_short)
    invariant holds_rows(next_row, right.size - place, is_short)
    invariant is_within(total, (right.size - place) * if is_short { 1 << 91 } else { 1 << 49 })

    spec most = if is_short { 1 << 31 } else { 1 }
    proof products_are_within(left, most, digit, most)
    spec earlier = row
    if digit != 0 { add_row(edit row, left, digit) }
    prove every at: Size {
      fibonacci_row_digit(row, place, at)
        == fibonacci_row_digit(earlier, place, at) + digit * fibonacci_row_digit(left, place, at)
    } by {
      rows_add_up(row, earlier, digit, left, place, at)
    }

    add_row(edit total, row, 1, place)
    proof row_times_place(row, place)

    // Place -2 is worth 0, so nothing is left over from place 0.
    (row, next_row) = (next_row, if place > 0 { lowered(row) } else { [] })
  }

  // This row is for place -1, which is worth 1.
  add_row(edit total, row, 1)
  total
}

// Moves each Fibonacci digit two places down, where place -1 is worth 1 and place -2 is worth 0.
fn lowered(row: [i128]) -> List<i128> {
  proved require is_within(row, max_column)
  claim Places.fibonacci.value(result) == lowered_value(row), result == two_places_down(row)

  proof lowering(row)
  if row.size < 2 { return [] }

  var lower = copy row[2..]
  add_row(edit lower, [row[1]], 1)
  lower
}
