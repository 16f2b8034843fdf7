part of product

spec fn is_product(places: Places, columns: [Int], left: [Int], right: [Int]) -> Bool {
  places.value(columns) == places.value(left) * places.value(right)
}

proof fn shifts_multiply(row: [Int], place: Int) {
  require place >= 0
  claim every base: Base {
    Places.powers(base).shifted_value(row, place)
      == Places.powers(base).value(row) * Places.powers(base).weight(place)
  }
}

proof fn zeros_below(digits: [Int], place: Int) {
  spec places = Places.factorials

  require 0 <= place <= digits.size, every i in 0..place { digits[i] == 0 }

  claim places.value(digits) == places.shifted_value(digits[place..], place)

  if digits.size > place { zeros_below(digits[..digits.size - 1], place) }
}

// With zeros below it, a tidy factorial row is the one that row_digit speaks of.
proof fn row_is_plain(row: [Int], from: Int) {
  spec places = Places.factorials

  require from >= 0, factorial.is_standard_from(row, from)

  claim every place: Size {
    held(places.plain_digits(places.shifted_value(row, from)), place) == held(row, place - from)
  }

  if row.size == 0 { return }
  whole = range_list(0, from).map(_ => 0) + row
  zeros_below(whole, from)

  // Standard digits are greedy, and only one greedy list has their value.
  factorial.standard_is_greedy(whole)
  places.plain_is_unique(whole, 1)
}

proof fn raising(row: [Int], higher: [Int], place: Int) {
  spec places = Places.factorials

  require place >= 0, row.size > 0, higher.size == max(row.size - 1, 1)
  require every at, column in higher {
    column == (place + 2) * held(row, at + 1) + if at == 0 { row[0] } else { 0 }
  }

  claim places.shifted_value(higher, place + 1) == (place + 2) * places.shifted_value(row, place)

  if row.size > 2 {
    raising(row[..row.size - 1], higher[..higher.size - 1], place)
  }
}

// The worth of the Fibonacci place that's two below this one.
spec fn two_below(place: Int) -> Int {
  if place <= 0 { 0 } else { Places.fibonacci.weight(place - 2) }
}

spec fn lowered_value(row: [Int]) -> Int {
  top = row.last() else return 0
  lowered_value(row[..row.size - 1]) + top * two_below(row.size - 1)
}

proof fn fibonaccis_multiply(i: Int, j: Int) {
  spec places = Places.fibonacci

  require i >= 0, j >= 0

  claim places.weight(i) * places.weight(j) == places.weight(i + j) + two_below(i) * two_below(j)

  if j < 2 { return }
  fibonaccis_multiply(i, j - 1)
  fibonaccis_multiply(i, j - 2)
}

proof fn row_times_place(row: [Int], place: Int) {
  spec places = Places.fibonacci

  require place >= 0

  claim places.value(row) * places.weight(place)
    == places.shifted_value(row, place) + lowered_value(row) * two_below(place)

  if row.size == 0 { return }
  row_times_place(row[..row.size - 1], place)
  fibonaccis_multiply(row.size - 1, place)
}

proof fn lowering(row: [Int]) {
  claim lowered_value(row)
    == if row.size < 2 { 0 } else { Places.fibonacci.value(row[2..]) + row[1] }

  if row.size > 0 { lowering(row[..row.size - 1]) }
}

proof fn rows_add_up(sum: [Int], a: [Int], factor: Int, b: [Int], times: Int, place: Int) {
  require every at: Whole {
    held(sum, at.value) == held(a, at.value) + factor * held(b, at.value)
  }

  claim fibonacci_row_digit(sum, times, place)
    == fibonacci_row_digit(a, times, place) + factor * fibonacci_row_digit(b, times, place)
  decreases times

  if times <= 0 { return }
  rows_add_up(
    two_places_down(sum),
    two_places_down(a),
    factor,
    two_places_down(b),
    times - 2,
    place,
  )
}

proof fn empty_rows_add_nothing(size: Int) {
  claim every at: Size {
    fibonacci_row_digit([], size - 1, at) == 0 and fibonacci_row_digit([], size - 2, at) == 0
  } by {
    rows_add_up([], [], 1, [], size - 1, at)
    rows_add_up([], [], 1, [], size - 2, at)
  }
}

proof fn products_are_within(row: [Int], bound: Int, factor: Int, most: Int) {
  require is_within(row, bound), -most <= factor <= most
  claim every digit in row { -bound * most <= factor * digit <= bound * most }
}

// The most that so many rows come to, if they're of i32s times i32s, or else of 0s and 1s. Lowering
// a row puts two places' worth in place 0.
spec fn holds_rows(row: [Int], count: Int, is_overfull: Bool) -> Bool {
  most = if is_overfull { count * (1 << 62) } else { count }
  every place, digit in row {
    digit.abs() <= if place == 0 { 2 * most } else { most }
  }
}

// The lowest columns of a long multiplication, which are the same in every base.
spec fn column_sums(left: [Int], right: [Int], size: Int) -> [Int] {
  range_list(0, size).map(place => column_sum(:powers(2), left, right, place))
}

proof fn sum_is_small(base: Base, left: [Int], right: [Int], place: Int) {
  spec sum = column_sum(:powers(base), left, right, place)

  require is_within(left, 1 << 31), is_within(right, 1 << 31)

  claim sum == column_sum(:powers(2), left, right, place), sum.abs() <= right.size * (1 << 62)
  claim if place >= left.size + right.size - 1 { sum == 0 }

  if right.size > 0 { sum_is_small(base, left, right[..right.size - 1], place) }
}

proof fn row_adds(base: Int, sums: [Int], lower: [Int], row: [Int], digit: Int, from: Int) {
  spec fitted = row[..(sums.size - from).clamp(0, row.size)]

  require from >= 0, sums.size == lower.size
  require every place, sum in sums { sum == lower[place] + digit * held(row, place - from) }

  claim value_in(base, sums)
    == value_in(base, lower) + digit * base.power(from) * value_in(base, fitted)

  if sums.size == 0 { return }
  top = sums.size - 1
  row_adds(base, sums[..top], lower[..top], row, digit, from)
  if top >= from { power_of_sum(base, from, top - from) }
}

proof fn sums_multiply(base: Int, left: [Int], right: [Int], size: Int) {
  require size >= 0, size >= left.size + right.size - 1
  claim value_in(base, column_sums(left, right, size))
    == value_in(base, left) * value_in(base, right)

  top = right.last() else {
    zeros_are_nothing(base, column_sums(left, right, size))
    return
  }

  lower = right[..right.size - 1]
  sums_multiply(base, left, lower, size)
  row_adds(
    base,
    column_sums(left, right, size),
    column_sums(left, lower, size),
    left,
    top,
    lower.size,
  )
}

proof fn zeros_are_nothing(base: Int, columns: [Int]) {
  require every column in columns { column == 0 }
  claim value_in(base, columns) == 0
}

proof fn values_agree(base: Base, columns: [Int]) {
  claim Places.powers(base).value(columns) == value_in(base, columns)

  if columns.size == 0 { return }
  values_agree(base, columns[..columns.size - 1])
  places.weight_is_power(base, columns.size - 1)
}

proof fn sums_are_product(left: [Int], right: [Int], size: Int) {
  spec sums = column_sums(left, right, size)

  require is_within(left, 1 << 31), is_within(right, 1 << 31), right.size <= 1 << 56
  require size >= 0, size == left.size + right.size - 1

  claim is_within(sums, max_column)
  claim every base: Base { is_product(:powers(base), sums, left, right) } by {
    sums_multiply(base, left, right, size)
    values_agree(base, sums)
    values_agree(base, left)
    values_agree(base, right)
  }

  claim every base: Base { is_long_product(:powers(base), sums, left, right) } by {
    prove every place: Size {
      held(sums, place) == column_sum(:powers(base), left, right, place)
    } by {
      sum_is_small(base, left, right, place)
    }
  }

  prove every place in 0..size { sums[place].abs() <= max_column } by {
    sum_is_small(2, left, right, place)
  }
}
