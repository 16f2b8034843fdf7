import ./digit_set { DigitSet }

test "some sets write every integer" {
  expect nearest_gap(-2, [0, 1]) is none
  expect nearest_gap(3, [-1, 0, 1]) is none
  expect nearest_gap(3, [0, 1, -7]) is none
  expect nearest_gap(-2, [1, 2]) is none
  expect nearest_gap(2, [-1, 0, 1]) is none
}

test "the gap nearest zero is reported" {
  expect nearest_gap(2, [0, 1]) == -1
  expect nearest_gap(2, [0, -1]) == 1
  expect nearest_gap(2, [0, 1, 2]) == -1
  expect nearest_gap(3, [0, 1, -4]) == 2
  expect nearest_gap(10, [-2, -1, 0, 1, 2]) == 3
  expect nearest_gap(i32.max_value(), [-1, 0, 1]) == 2
  expect nearest_gap(7, []) == 1
}

test "a set with no multiple of the base misses the base itself" {
  expect nearest_gap(3, [-1, 1]) == 3
  expect nearest_gap(-5, [-2, -1, 1, 2]) == 5
}

// Every value that up to ten digits can have, which is as many as the sets below ever need.
fn short_values(base: Int, digits: [i32]) -> Set<Int> {
  var values = Set.of([0])
  for _ in 0..10 {
    for value in values.keys() {
      for digit in digits { values.add(value * base + digit) }
    }
  }

  values
}

type Small = i32 where -5 <= it <= 5

test "the gap is the first number that listing spellings misses" (a: Small, b: Small, c: Small) {
  base = each(-3, -2, 2, 3)
  values = short_values(base, [a, b, c])
  by_distance = List.filled_by(40, i => if i % 2 == 0 { i / 2 + 1 } else { -(i + 1) / 2 })
  expect nearest_gap(base, [a, b, c]) == by_distance.first_where(n => not values.has(n))
}

test "carrying succeeds up to the gap, and fails there" (a: i8, b: i8, has_zero: Bool) {
  base = each(-3, 3)
  digits: List<i32> = [if has_zero { 0 } else { 3 }, 3 * i32(a) + 1, 3 * i32(b) - 1]
  set = DigitSet.listed(base, digits)
  gap = nearest_gap(base, digits)
  if gap is some(number) { expect set.tidy([number]) is none }

  reach = gap?.abs() else 500
  for number in 1 - reach..reach { expect set.tidy([number]) is not none }
}
