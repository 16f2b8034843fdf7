import bases { BadSystem, System, Unwritable, find_unwritable }
import big
import ../test/helpers/samples { from_to }
import ./model { Sample }

test "negative, balanced, factorial and Fibonacci systems give the known spellings" {
  expect System.negative(-2).from_int(6).digits == [0, 1, 0, 1, 1]
  expect System.negative(-10).from_int(-15).digits == [5, 2]
  expect System.balanced(3).from_int(8).digits == [-1, 0, 1]
  expect System.factorial().from_int(463).digits == [1, 0, 1, 4, 3]
  expect System.factorial().from_int(-5).digits == [-1, -2]
  expect System.fibonacci().from_int(12).digits == [1, 0, 1, 0, 1]
  expect System.fibonacci().from_int(-4).digits == [-1, 0, -1]
  expect each(Sample.all).system().from_int(0).digits == []
}

test "every small or extreme integer is spelled in standard form" {
  sample = each(Sample.all)
  system = sample.system()
  for number in List.filled_by(601, i => i - 300) + [Int.min_value(), Int.max_value()] {
    numeral = system.from_int(number)
    expect sample.spells(numeral, big.Integer.from_int(number))
    expect numeral.to_int() == number
  }
}

test "converting there and back is exact" (from: Sample, to: Sample, factors: List<Int>) {
  var number = big.Integer.from_int(1)
  for factor in factors.first_items(6) { number = number.mul_int(factor).add_int(1) }

  numeral = from.system().from_big(number)
  converted = numeral.convert(to.system())
  expect from.spells(numeral, number) and to.spells(converted, number)
  expect converted.to_big() == number and converted.convert(from.system()) == numeral
}

// The longer of these is the first that's converted back in two halves.
test "one less than a long factorial fills every place, and converts back" {
  size = each(1024, 1025)
  var factorial = big.Integer.from_int(1)
  for factor in 2..=size + 1 { factorial = factorial.mul_int(factor) }

  numeral = System.factorial().from_big(factorial.sub_int(1))
  expect numeral.digits == from_to(1, size) and numeral.to_big() == factorial.sub_int(1)
}

test "a number beyond an Int has no to_int" {
  system = each(Sample.all).system()
  expect system.from_big(big.Integer.from_int(Int.max_value()).add_int(1)).to_int() is none
  expect system.from_big(big.Integer.from_int(Int.min_value()).sub_int(1)).to_int() is none
}

test "a base that can't work is refused" {
  base = each(-1, 0, 1, 2_147_483_648, Int.min_value())
  expect System.custom(base, [0, 1]) fails :base_out_of_range(_)
  expect System.balanced(base) fails :base_out_of_range(_)
  expect System.negative(-1) fails :base_out_of_range(-1)
  expect System.negative(2) fails :base_not_negative(2)
  expect System.balanced(4) fails :base_not_odd(4)
}

test "a digit set that can't write some number is reported with that number" {
  expect System.custom(10, from_to(0, 9)) fails :cannot_write(-1)
  expect System.custom(3, [-1, 0, 4]) fails :cannot_write(-2)
  expect System.custom(4, [-1, 0, 1]) fails :cannot_write(2)
  expect System.custom(2, [0, 1, 2]) fails :cannot_write(-1)
  expect System.custom(2, []) fails :cannot_write(1)
}

test "a digit set with two spellings for a number is refused" {
  expect find_unwritable(2, [-1, 0, 1]) is none
  expect System.custom(2, [-1, 0, 1]) fails :same_remainder(-1, 1)
  expect System.partial(2, [0, 1, 2]) fails :same_remainder(0, 2)
}

test "max_digit limits the digits, and can be raised" {
  expect System.partial(2, [0, 1_000_001]) fails :digit_too_large(1_000_001)
  expect System.custom(2, [0, Int.min_value()]) fails :digit_too_large(_)
  expect System.partial(2, [0, 1_000_001], max_digit: 1_000_001).from_int(2_000_002).digits.size
    == 2
}

test "a partial system writes what it can, and names what it can't" {
  cantor = System.partial(3, [0, 2])
  written = List.filled_by(41, i => i - 20).filter(n => cantor.can_write(big.Integer.from_int(n)))
  expect written == [0, 2, 6, 8, 18, 20]

  five = System.fibonacci().from_int(5)
  expect five.convert(cantor) fails Unwritable { number: five.to_big() }
}

test "of two unwritable numbers that are as near, the positive one is reported" {
  expect System.custom(5, [-1, 0, 1]) fails :cannot_write(2)
}

test "the largest bases and digits are taken" {
  sign = each(-1, 1)
  expect System.partial(sign * 2_147_483_647, [0, 1]) succeeds
  expect System.balanced(sign * 2_147_483_647) succeeds
  expect System.partial(3, [0, sign * 1_000_000]) succeeds
}

test "every set of a few small digits is taken, unless it has a clash or a gap" {
  base = each(-3, -2, 2, 3)
  for code in 0..2.pow(7) {
    digits = List.filled_by(7, i => i - 3).filter(digit => (code >> (digit + 3)) % 2 == 1)
    has_clash = digits.any(a => digits.any(b => a != b and (a - b) % base == 0))
    if has_clash {
      expect System.partial(base, digits) fails :same_remainder(_, _)
    } else {
      expect System.partial(base, digits) succeeds
    }

    if find_unwritable(base, digits) is some(gap) {
      expect System.custom(base, digits) fails BadSystem.cannot_write(gap)
    } else if has_clash {
      expect System.custom(base, digits) fails :same_remainder(_, _)
    } else {
      expect System.custom(base, digits) == System.partial(base, digits)
    }
  }
}

test "the order of a set's digits, and any repeats, make no difference" {
  (one, another) = (System.custom(3, [0, 1, -7]), System.custom(3, [-7, 1, 0, 1]))
  expect one == another and one.from_int(100) == another.from_int(100)
}

test "a custom system isn't a built-in one, though their numerals compare" {
  (custom, built_in) = (System.custom(-2, [0, 1]).from_int(5), System.negative(-2).from_int(5))
  expect custom.digits == built_in.digits and custom != built_in and custom.compare(built_in) == 0
}

fn similar_systems() -> List<System> {
  [
    System.balanced(3),
    System.balanced(-3),
    System.custom(3, [-1, 0, 1]),
    System.negative(-3),
    System.factorial(),
    System.fibonacci(),
  ]
}

test "a system is the same as one made in the same way, and not as one that's only similar" {
  for i, one in similar_systems() {
    for j, other in similar_systems() { expect (one == other) == (i == j) }
  }
}

test "repeating a set's digits doesn't slow its check" {
  digits: List<Int> = [0, 1, -531_439]
  expect System.custom(3, List.filled_by(300_000, i => digits[i % 3])) == System.custom(3, digits)
}
