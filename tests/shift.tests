import bases { Numeral, ShiftTooLarge, System, Unwritable }
import big
import ../test/helpers/samples { decimal }
import ./model { Sample }

fn described(numeral: Numeral) -> Text { "{numeral} is {numeral.to_big()}" }

test "in base -2, each place of a shift changes the sign" {
  seven = System.negative(-2).from_int(7)
  expect "{seven}" == "11011"
  expect described(seven.shift(1)) == "110110 is -14"
  expect described(seven.shift(2)) == "1101100 is 28"
  expect described(seven.shift(-2)) == "110 is 2"
}

test "dropping digits rounds to the nearest in balanced ternary, and down in decimal" {
  ternary = System.balanced(3)
  expect "{ternary.from_int(32)}" == "11(-1)(-1)" and "{ternary.from_int(100)}" == "11(-1)01"
  expect described(ternary.from_int(32).shift(-1)) == "11(-1) is 11"
  expect described(ternary.from_int(100).shift(-2)) == "11(-1) is 11"
  expect "{decimal().from_int(1995).shift(-2)}" == "19"
}

test "one Fibonacci place turns miles into kilometres" {
  fibonacci = System.fibonacci()
  fifty = fibonacci.from_int(50)
  expect "{fifty}" == "10100100"
  expect described(fifty.shift(1)) == "101001000 is 81"
  expect described(fifty.shift(-1)) == "1010010 is 31"
  expect described(fibonacci.from_int(-50).shift(1)) == "-101001000 is -81"
}

test "factorial digits take the worth of their new places" {
  number = System.factorial().from_int(23)
  expect "{number}" == "321"
  expect described(number.shift(1)) == "3210 is 86"
}

test "a non-adjacent form shifts both ways" {
  number = System.non_adjacent(4).from_int(23)
  expect "{number}" == "10007"
  expect described(number.shift(3)) == "10007000 is 184"
  expect described(number.shift(-1)) == "1000 is 8"
}

test "a shift by 0 changes nothing, and dropping every digit leaves zero" {
  negabinary = System.negative(-2)
  seven = negabinary.from_int(7)
  expect seven.shift(0) == seven
  expect seven.shift(each(-5, -6, Int.min_value())) == negabinary.from_int(0)
}

test "a shift goes up a million places, and back" {
  far = System.negative(-2).from_int(1).shift(1_000_000)
  expect far.digits.size == 1_000_001
  expect "{far.shift(-1_000_000)}" == "1"

  // The limit is on the count, and not on the answer's length.
  expect far.shift(1).digits.size == 1_000_002
}

test "a shift above a million is refused with its count, even for zero" {
  (number, count) = (System.negative(-2).from_int(each(1, 0)), each(1_000_001, Int.max_value()))
  expect number.shift(count) fails ShiftTooLarge { count }
  expect "{ShiftTooLarge { count }}"
    == "can't shift up by {count} places, since the most is 1000000"
}

test "zero has no digits however it's shifted" {
  zero = each(Sample.all).system().from_int(0)
  expect zero.shift(each(Int.min_value(), -1, 0, 1, 1000)) == zero
}

test "factorial digits that overfill their lower places are carried" {
  // 321 moves down to 32, which is 3 × 2 + 2.
  expect described(System.factorial().from_int(23).shift(-1)) == "110 is 8"
  expect described(System.factorial().from_int(-23).shift(-1)) == "-110 is -8"
}

test "moved digits give way to a sparser spelling" {
  three = System.partial_sparse(2, [0, 1, 6]).from_int(3)
  expect "{three}" == "11"
  expect described(three.shift(1)) == "6 is 6"
}

test "a set without 0 spells the answer in its own digits, or names it if it can't" {
  expect described(System.partial(3, [1, 2, 3]).from_int(2).shift(2)) == "123 is 18"
  expect System.partial(3, [1, 2]).from_int(2).shift(2) fails Unwritable {
    number: big.Integer.from_int(18),
  }
}

test "a set with spare digits but no 0 may shift down where it can't shift up" {
  system = System.partial_sparse(2, [-1, 1])
  (three, five) = (system.from_int(3), system.from_int(5))
  expect "{three}" == "11" and "{five}" == "11(-1)"
  expect three.shift(1) fails Unwritable { number: big.Integer.from_int(6) }
  expect "{five.shift(-1)}" == "11"
}

fn expect_as_modeled(sample: Sample, number: Numeral, count: Int) {
  expect sample.spells(number.shift(count), sample.moved_worth(number.digits, count))
}

test "small numbers shift to the standard spelling of what their moved digits are worth" {
  sample = each(Sample.all)
  system = sample.system()
  for number in -40..=40 {
    for count in -8..=4 { expect_as_modeled(sample, system.from_int(number), count) }
  }
}

test "long numbers shift to the standard spelling of their moved digits" (
  sample: Sample,
  digits: List<Int>,
  count: i8,
) {
  expect_as_modeled(sample, sample.system().tidy(digits.first_items(30)).result, count)
}

test "in a base, shifting up is multiplying by the base that many times" (number: Int) {
  sample = each(Sample.all.filter(sample => sample is not :factorial | :fibonacci))
  (start, base) = (sample.system().from_int(number), sample.system().from_big(sample.weights(2)[1]))
  var product = start
  for count in 1..=4 {
    product = product.mul(base).result
    expect start.shift(count) == product
  }
}

test "numbers that differ only in the dropped digits shift to the same answer" {
  (system, dropped) = (each(Sample.all).system(), each(1..=3))
  var answers = Map<List<Int>, Numeral>()
  for value in -200..=200 {
    number = system.from_int(value)
    (kept, answer) = (number.digits[min(dropped, number.digits.size)..], number.shift(-dropped))
    expect answers.get_or_insert(kept, answer) == answer
  }
}
