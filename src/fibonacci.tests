import ./columns { scaled }
import ./from_big { spread }
import ./places { Places }
import ./to_big { evaluate }

test "neighbors merge, and a 2 splits both ways" {
  expect tidy([1, 1]) == [0, 0, 1]
  expect tidy([2]) == [0, 1]
  expect tidy([0, 2]) == [1, 0, 1]
  expect tidy([0, 0, 0, 2]) == [0, 1, 0, 0, 1]
  expect tidy([100]) == [0, 0, 1, 0, 1, 0, 0, 0, 0, 1]
}

test "a negative Fibonacci column borrows" {
  expect tidy([-1, 0, 0, 0, 0, 1]) == [1, 0, 1, 0, 1]
  expect tidy([1, 1, -1]) == []
}

fn expect_greedy_digits(raw: [i128]) {
  places = Places.fibonacci
  columns = scaled(raw, evaluate(places, raw).sign())
  expect tidy(columns) == spread(places, evaluate(places, columns))
}

test "any columns tidy to the digits that a greedy search finds" (raw: List<Int>) {
  expect_greedy_digits(raw.map(digit => i128(digit)))
}

test "all short lists of small columns tidy to the digits that a greedy search finds" {
  for code in 0..5.pow(6) {
    expect_greedy_digits(List.filled_by(6, place => i128(code / 5.pow(place) % 5 - 2)))
  }
}
