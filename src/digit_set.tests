import ./places { Places }
import ./to_big { evaluate }

test "overfull columns are carried" {
  expect DigitSet.run(10, 0).tidy([25, 9, 9]) == [5, 1, 0, 1]
  expect DigitSet.run(-2, 0).tidy([2]) == [0, 1, 1]
  expect DigitSet.run(3, -1).tidy([2, 1]) == [-1, -1, 1]
  expect DigitSet.listed(3, [0, 1, -7]).tidy([2]) == [-7, 0, 1]
}

test "columns that cancel leave no leading zeros" {
  expect DigitSet.run(-2, 0).tidy([2, 1]) == []
  expect DigitSet.run(10, 0).tidy([7, -10, 1, 0, 0]) == [7]
}

test "a set without 0 stops where the rest is worth nothing" {
  letters = DigitSet.listed(26, List.filled_by(26, i => i32(i + 1)))
  expect letters.tidy([0, 1]) == [26]
  expect letters.tidy([0, 1, 1]) == [26, 26]
  expect DigitSet.listed(-2, [1, 2]).tidy([1, 2, 1, 2, 1]) == [1]
}

test "carrying stops when it would go round in a circle" {
  expect DigitSet.run(10, 0).tidy([-1]) is none
  expect DigitSet.listed(2, [0, 101]).tidy([1]) is none
}

test "a column with no digit for its remainder can't be written" {
  expect DigitSet.listed(3, [0, 2]).tidy([8]) == [2, 2]
  expect DigitSet.listed(3, [0, 2]).tidy([5]) is none
}

test "digits with the same remainder clash, but a repeated digit doesn't" {
  expect DigitSet.listed(2, [-1, 0, 1]) fails Clash { first: -1, second: 1 }
  expect DigitSet.listed(2, [0, 1, 1]).tidy([2]) == [0, 1]
}

test "a negative base tidies any columns" (base: Base, raw: List<Int>) {
  places: Places = :powers(-base.abs())
  columns = raw.map(digit => i128(digit))
  digits = DigitSet.run(-base.abs(), 0).tidy(columns) else panic("it writes every integer")
  expect evaluate(places, digits) == evaluate(places, columns)
  expect digits.all(digit => 0 <= digit < base.abs()) and digits.last() != 0
}

test "very full columns are carried in the largest base" {
  base: Base = -i32.max_value()
  columns = List.filled(3, each(-1, 1) * (i128(1) << 120))
  digits = DigitSet.run(base, 0).tidy(columns) else panic("it writes every integer")
  expect evaluate(:powers(base), digits) == evaluate(:powers(base), columns)
}
