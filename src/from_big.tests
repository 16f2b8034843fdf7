import ./slow_worth { any_places, slow_worth }
import ./to_big { evaluate }

test "a number that's spread over places keeps its value" (places: Places, a: Int, b: Int) {
  number = big.Integer.from_int(a).mul_int(b)
  expect evaluate(places, spread(places, number)) == number
}

test "a number that's long enough to be split is spread as its plain digits" {
  (places, sign) = (any_places(), each(-1, 1))

  // A place's own worth leaves only zeros under it, and one less fills every place.
  round = slow_worth(places, List.filled(each(70, 513, 1500), i128(0)) + [1]).abs()
  number = each(round, round.add_int(1), round.sub_int(1), round.mul_int(5).shr(3)).mul_int(sign)
  columns = spread(places, number)
  expect slow_worth(places, columns) == number and columns.last() != 0

  // Each place has taken as much as fits, so those under it are left less than it's worth.
  for place in [1, columns.size / 3, columns.size / 2, columns.size - 1] {
    lower = slow_worth(places, columns[..place]).mul_int(sign)
    weight = slow_worth(places, List.filled(place, i128(0)) + [1]).abs()
    expect lower.sign() >= 0 and lower.compare(weight) < 0
  }
}
