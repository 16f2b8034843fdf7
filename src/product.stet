// Long multiplication, as far as the untidy columns of the product.

import ./columns { add_row, scaled }
import ./factorial
import ./places { Places }
import ./sign { sign_of }

pub fn columns(places: Places, left: [i128], right: [i128]) -> List<i128> {
  match places {
    :powers(_) => power_columns(left, right)
    :factorials => factorial_columns(left, right)
    :fibonacci => fibonacci_columns(left, right)
  }
}

// A number times a place's worth is that number shifted.
fn power_columns(left: [i128], right: [i128]) -> List<i128> {
  var total = List<i128>()
  for place, digit in right {
    if digit != 0 { add_row(edit total, left, digit, place) }
  }

  total
}

// Shifting multiplies each factorial place by a different amount. So each row is made from the one
// before, by multiplying it by the radix and tidying it.
fn factorial_columns(left: [i128], right: [i128]) -> List<i128> {
  sign = sign_of(:factorials, left)
  var total = List<i128>(), row = scaled(left, sign)
  for place, digit in right {
    if place > 0 { row = factorial.tidy(scaled(row, place + 1)) }
    add_row(edit total, row, sign * digit)
  }

  total
}

// If w(i) is the worth of place i, then w(i) × w(j) = w(i + j) + w(i - 2) × w(j - 2). So a row
// times place j is that row shifted, plus the row lowered by two places times place j - 2. The
// lowered row joins the one for that place.
fn fibonacci_columns(left: [i128], right: [i128]) -> List<i128> {
  var total = List<i128>(), row = List<i128>(), next_row = List<i128>()
  for place, digit in reverse right {
    if digit != 0 { add_row(edit row, left, digit) }
    add_row(edit total, row, 1, place)

    // Place -2 is worth 0, so nothing is left over from place 0.
    (row, next_row) = (next_row, if place > 0 { lowered(row) } else { [] })
  }

  // This row is for place -1, which is worth 1.
  add_row(edit total, row, 1)
  total
}

// Moves each Fibonacci digit two places down, where place -1 is worth 1 and place -2 is worth 0.
fn lowered(row: [i128]) -> List<i128> {
  if row.size < 2 { return [] }

  var lower = copy row[2..]
  add_row(edit lower, [row[1]], 1)
  lower
}
