import big

fn worth(places: Places, columns: [i128]) -> Int? { places.evaluate(columns).to_int() }

test "each place has its usual worth" {
  expect worth(:powers(10), [4, 3, 2, 1]) == 1234
  expect worth(:powers(-2), [1, 1, 0, 1]) == 1 - 2 - 8
  expect worth(:factorials, [1, 2, 3, 4]) == 1 + 2 * 2 + 3 * 6 + 4 * 24
  expect worth(:fibonacci, [1, 10, 100, 1000, 10000]) == 1 + 20 + 300 + 5000 + 80000
  expect worth(each(:powers(3), :factorials, :fibonacci), []) == 0
}

test "a number that's spread over places keeps its value" (places: Places, a: Int, b: Int) {
  number = big.Integer.from_int(a).mul_int(b)
  expect places.evaluate(places.spread(number)) == number
}

// Works upward a place at a time, without splitting anything.
fn slow_worth(places: Places, columns: [i128]) -> big.Integer {
  var total = big.Integer.from_int(0)
  var weight = big.Integer.from_int(1), below = big.Integer.from_int(1)
  for place, column in columns {
    total = total.add(weight.mul(big.Integer.from_i128(column)))
    next = match places {
      :powers(base) => weight.mul_int(base)
      :factorials => weight.mul_int(place + 2)
      :fibonacci => weight.add(below)
    }

    (weight, below) = (next, weight)
  }

  total
}

fn any_places() -> Places {
  each(:powers(2), :powers(-3), :powers(-1000), :factorials, :fibonacci)
}

test "columns that are long enough to be split are worth what they were" {
  places = any_places()
  (size, fullest) = (each(1024, 1025, 2051, 4100), each(1, max_column))
  columns = List.filled_by(size, place => (place * place % 7 - 3).sign() * fullest)
  expect places.evaluate(columns) == slow_worth(places, columns)
}

test "a number that's long enough to be split is spread as its plain digits" {
  (places, sign) = (any_places(), each(-1, 1))

  // A place's own worth leaves only zeros under it, and one less fills every place.
  round = slow_worth(places, List.filled(each(70, 513, 1500), i128(0)) + [1]).abs()
  number = each(round, round.add_int(1), round.sub_int(1), round.mul_int(5).shr(3)).mul_int(sign)
  columns = places.spread(number)
  expect slow_worth(places, columns) == number and columns.last() != 0

  // Each place has taken as much as fits, so those under it are left less than it's worth.
  for place in [1, columns.size / 3, columns.size / 2, columns.size - 1] {
    lower = slow_worth(places, columns[..place]).mul_int(sign)
    weight = slow_worth(places, List.filled(place, i128(0)) + [1]).abs()
    expect lower.sign() >= 0 and lower.compare(weight) < 0
  }
}
