test "columns in a base are the usual ones" {
  expect columns(:powers(10), [2, 1], [4, 3]) == [8, 10, 3]
}

test "5 × 8 in Fibonacci places is 34 + 5 + 1" {
  expect columns(:fibonacci, [0, 0, 0, 1], [0, 0, 0, 0, 1]) == [1, 0, 0, 1, 0, 0, 0, 1]
}

test "the columns are worth the product" (places: Places, a: List<i32>, b: List<i32>) {
  (left, right) = (a.map(digit => i128(digit)), b.map(digit => i128(digit)))
  product = places.evaluate(left).mul(places.evaluate(right))
  expect places.evaluate(columns(places, left, right)) == product
}
