part of to_big

proof fn halves_add_up(places: Places, columns: [Int], from: Int, half: Int) {
  require 0 <= half <= columns.size
  claim places.shifted_value(columns, from)
    == places.shifted_value(columns[..half], from)
      + places.shifted_value(columns[half..], from + half)

  if half < columns.size {
    halves_add_up(places, columns[..columns.size - 1], from, half)
  }
}

// The two rules of FibonacciWorths.raised_above, for a lone 1 in a place that's moved above
// another.
proof fn place_moves_up(place: Int, other: Int) {
  spec places = Places.fibonacci
  spec (worth, lowered) = (places.weight(other), places.weight(other - 1))

  require place >= 0, other >= 0

  claim places.weight(place + other + 1)
    == places.weight(place) * worth + places.weight(place - 1) * lowered
  claim places.weight(place + other)
    == places.weight(place) * lowered + places.weight(place - 1) * (worth - lowered)

  if place > 0 { place_moves_up(place - 1, other) }
}

proof fn columns_move_up(columns: [Int], other: Int) {
  spec places = Places.fibonacci
  spec (worth, lowered) = (places.weight(other), places.weight(other - 1))

  require other >= 0

  claim places.shifted_value(columns, other + 1)
    == places.value(columns) * worth + places.shifted_value(columns, -1) * lowered
  claim places.shifted_value(columns, other)
    == places.value(columns) * lowered + places.shifted_value(columns, -1) * (worth - lowered)

  if columns.size == 0 { return }
  columns_move_up(columns[..columns.size - 1], other)
  place_moves_up(columns.size - 1, other)
}
