import ./to_big { evaluate }

test "columns in a base are the usual ones" {
  expect columns(:powers(10), [2, 1], [4, 3]) == [8, 10, 3]
}

test "5 × 8 in Fibonacci places is 34 + 5 + 1" {
  expect columns(:fibonacci, [0, 0, 0, 1], [0, 0, 0, 0, 1]) == [1, 0, 0, 1, 0, 0, 0, 1]
}

test "the columns are worth the product" (places: Places, a: List<i32>, b: List<i32>) {
  (left, right) = (a.map(digit => i128(digit)), b.map(digit => i128(digit)))
  product = evaluate(places, left).mul(evaluate(places, right))
  expect evaluate(places, columns(places, left, right)) == product
}

test "a factorial product's sum is tidied once it has too many rows" {
  // The rows are 321, 2 × 1320 and 3 × 10300, and the first two come to 2961, which tidies to 4301.
  expect factorial_columns([1, 2, 3], [1, 2, 3], 3) == [1, 6, 18, 2, 3]
  expect factorial_columns([1, 2, 3], [1, 2, 3], 2) == [1, 0, 12, 4, 3]
}

test "tidying a factorial product's sum along the way keeps its value" (
  a: List<i32>,
  b: List<i32>,
) {
  places = Places.factorials
  (left, right) = (a.map(digit => i128(digit)), b.map(digit => i128(digit)))
  product = evaluate(places, left).mul(evaluate(places, right))
  expect evaluate(places, factorial_columns(left, right, each(0, 1, 3))) == product
}

test "long rows in a base give the columns that adding each row would" {
  most = each(1, 9, 1 << 31)
  left = List.filled_by(1100, i => i128(if i < 500 { -most } else { (i * i % 3 - 1) * most }))
  right = List.filled_by(each(1100, 1500), i => i128(if i % 7 == 3 { -most } else { most }))

  var expected = List<i128>()
  for place, digit in right { add_row(edit expected, left, digit, place) }
  expect columns(:powers(10), left, right) == expected
}
