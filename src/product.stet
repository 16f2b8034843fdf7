// Long multiplication, as far as the untidy columns of the product.

import ./columns { add_row, scaled }
import ./factorial
import ./places { Base, Places }
import ./sign { sign_of }

part proofs/product

pub fn columns(places: Places, left: [i128], right: [i128]) -> List<i128> {
  claim places.value(result) == places.value(left) * places.value(right)

  match places {
    :powers(_) => power_columns(left, right)
    :factorials => factorial_columns(left, right)
    :fibonacci => fibonacci_columns(left, right)
  }
}

// A number times a place's worth is that number shifted.
fn power_columns(left: [i128], right: [i128]) -> List<i128> {
  claim every base: Base { is_product(:powers(base), result, left, right) }

  var total = List<i128>()
  for place, digit in right {
    // The rows so far make the product with the digits so far.
    invariant every base: Base { is_product(:powers(base), total, left, right[..place]) }

    proof shifts_multiply(left, place)
    if digit != 0 { add_row(edit total, left, digit, place) }
  }

  total
}

// Shifting multiplies each factorial place by a different amount. So each row is made from the one
// before, by multiplying it by the radix and tidying it.
fn factorial_columns(left: [i128], right: [i128]) -> List<i128> {
  spec places = Places.factorials
  claim is_product(places, result, left, right)

  sign = sign_of(:factorials, left)
  var total = List<i128>(), row = scaled(left, sign)
  for place, digit in right {
    invariant is_product(places, total, left, right[..place])
    invariant places.value(row) == places.value(left).abs() * places.weight(place - 1)

    if place > 0 { row = factorial.tidy(scaled(row, place + 1)) }
    add_row(edit total, row, sign * digit)
  }

  total
}

// If w(i) is the worth of place i, then w(i) × w(j) = w(i + j) + w(i - 2) × w(j - 2). So a row
// times place j is that row shifted, plus the row lowered by two places times place j - 2. The
// lowered row joins the one for that place.
fn fibonacci_columns(left: [i128], right: [i128]) -> List<i128> {
  spec places = Places.fibonacci
  claim is_product(places, result, left, right)

  var total = List<i128>(), row = List<i128>(), next_row = List<i128>()
  for place, digit in reverse right {
    invariant place > 0 or next_row.is_empty()
    invariant places.value(total)
        + places.value(row) * places.weight(place - 1)
        + places.value(next_row) * places.weight(place - 2)
      == places.value(left) * (places.value(right) - places.value(right[..place]))

    if digit != 0 { add_row(edit row, left, digit) }
    add_row(edit total, row, 1, place)
    proof row_times_place(row, place)

    // Place -2 is worth 0, so nothing is left over from place 0.
    (row, next_row) = (next_row, if place > 0 { lowered(row) } else { [] })
  }

  // This row is for place -1, which is worth 1.
  add_row(edit total, row, 1)
  total
}

// Moves each Fibonacci digit two places down, where place -1 is worth 1 and place -2 is worth 0.
fn lowered(row: [i128]) -> List<i128> {
  claim Places.fibonacci.value(result) == lowered_value(row)

  proof lowering(row)
  if row.size < 2 { return [] }

  var lower = copy row[2..]
  add_row(edit lower, [row[1]], 1)
  lower
}
