fn round_trip(digits: [i32]) -> List<i128> {
  var list = List<i128>()
  Packed(digits).push_reversed(edit list)
  list.reversed()
}

test "packed digits come back as they were" (pattern: List<i32>) {
  digits = List.filled(each(0, 1, 60), pattern.first_items(20).list()).flat_map(part => copy part)
  expect round_trip(digits) == digits.map(digit => i128(digit))
}

test "four different digits take about two bits each" {
  expect Packed(List.filled_by(540, i => i32(998 - i % 4))).words.size == 20
}
