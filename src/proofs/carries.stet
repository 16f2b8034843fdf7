part of carries

// How much less the digits below a place are worth than the columns below it.
spec fn loss(places: Places, columns: [Int], digits: [Int], place: Int) -> Int {
  if 0 <= place <= columns.size {
    places.value(columns[..place]) - places.value(digits[..min(place, digits.size)])
  } else {
    0
  }
}

// That loss is the cost of the carries into the place, and into the one above it.
spec fn has_paid(
  places: Places,
  columns: [Int],
  digits: [Int],
  place: Int,
  carry: Int,
  higher: Int,
) -> Bool {
  loss(places, columns, digits, place)
    == carry * places.weight(place)
      + if places is :fibonacci and place > 0 { higher * places.weight(place - 1) } else { 0 }
}

proof fn loss_is_small(places: Places, columns: [Int], digits: [Int], place: Int) {
  require is_within(columns, max_column), is_within(digits, max_column), 0 <= place <= columns.size
  claim loss(places, columns, digits, place).abs()
    <= 2 * max_column * places.weight(if places is :fibonacci { place + 1 } else { place }).abs()

  size = min(place, digits.size)
  if places is :fibonacci {
    below_second_place(columns[..place], max_column)
    below_second_place(digits[..size], max_column)
    places.weight_grows(size + 1, place + 1)
  } else {
    places.below_next_place(columns[..place], max_column)
    places.below_next_place(digits[..size], max_column)
    places.weight_grows(size, place)
  }
}

// A place can't pay more than it had and could take from those below it.
proof fn payment_fits(
  places: Places,
  columns: [Int],
  digits: [Int],
  place: Int,
  next: Int,
  second: Int,
) {
  require is_within(columns, max_column), is_within(digits, max_column), 0 <= place < columns.size
  require has_paid(places, columns, digits, place + 1, next, second)
  claim if places is :fibonacci {
    min(next, second) <= 2 * max_column and max(next, second) >= -2 * max_column
  } else {
    (next * places.ratio(place)).abs() <= 4 * max_column
  }

  if places is :fibonacci {
    loss_is_small(places, columns, digits, place + 1)
    one_is_small(next, places.weight(place + 1), second, places.weight(place), 2 * max_column)
    return
  }

  loss_is_small(places, columns, digits, place)
  lost = columns[place] - held(digits, place)
  factor_is_small(next * places.ratio(place) - lost, places.weight(place), 2 * max_column)
}

proof fn factor_is_small(factor: Int, weight: Int, bound: Int) {
  require weight != 0, (factor * weight).abs() <= bound * weight.abs()
  claim factor.abs() <= bound
}

proof fn one_is_small(a: Int, a_weight: Int, b: Int, b_weight: Int, bound: Int) {
  require a_weight > 0, b_weight > 0
  require (a * a_weight + b * b_weight).abs() <= bound * (a_weight + b_weight)
  claim min(a, b) <= bound, max(a, b) >= -bound
}
