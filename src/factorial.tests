import ./to_big { evaluate }

test "each place carries at its own limit" {
  expect tidy([463]) == [1, 0, 1, 4, 3]
  expect tidy([2, 2, 3, 4]) == [0, 0, 0, 0, 1]
}

test "a negative factorial column borrows" {
  expect tidy([-1, 0, 0, 0, 1]) == [1, 2, 3, 4]
  expect tidy([-2, 1]) == []
}

test "columns that start at a higher place carry at that place's limit" {
  // 19 × 24 is 4 × 24 + 3 × 120.
  expect tidy([19], from: 3) == [4, 3]
}

test "any columns tidy to digits within their limits" (raw: List<u64>) {
  columns = raw.map(digit => i128(digit))
  digits = tidy(columns)
  expect evaluate(:factorials, digits) == evaluate(:factorials, columns)
  expect digits.last() != 0
  for place, digit in digits { expect 0 <= digit <= place + 1 }
}
