import big

fn worth(places: Places, columns: [i128]) -> Int? { places.evaluate(columns).to_int() }

test "each place has its usual worth" {
  expect worth(:powers(10), [4, 3, 2, 1]) == 1234
  expect worth(:powers(-2), [1, 1, 0, 1]) == 1 - 2 - 8
  expect worth(:factorials, [1, 2, 3, 4]) == 1 + 2 * 2 + 3 * 6 + 4 * 24
  expect worth(:fibonacci, [1, 10, 100, 1000, 10000]) == 1 + 20 + 300 + 5000 + 80000
  expect worth(each(:powers(3), :factorials, :fibonacci), []) == 0
}

test "a number that's spread over places keeps its value" (places: Places, a: Int, b: Int) {
  number = big.Integer.from_int(a).mul_int(b)
  expect places.evaluate(places.spread(number)) == number
}
