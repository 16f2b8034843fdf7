import bases { BadSystem, NotStandard, System, Unreadable, read_digits }
import ./model { Sample }

test "a numeral prints from its highest place" {
  expect "{System.negative(-2).from_int(6)}" == "11010"
  expect "{System.balanced(3).from_int(-8)}" == "(-1)01"
  expect "{System.factorial().from_int(-463)}" == "-34101"
  expect "{System.factorial().from_int(39_916_799)}" == "(10)987654321"
  expect "{System.fibonacci().from_int(-12)}" == "-10101"
  expect "{each(Sample.all).system().from_int(0)}" == "0"
}

test "what's printed parses back" (sample: Sample, digits: List<Int>) {
  numeral = sample.system().tidy(digits).result
  expect sample.system().parse("{numeral}") == numeral
}

test "parse takes leading zeros, but no other untidy digits" {
  fibonacci = System.fibonacci()
  expect fibonacci.parse("00101") == fibonacci.from_int(4)
  expect fibonacci.parse(each("11", "2", "10(-1)")) fails NotStandard {}
  expect System.negative(-2).parse("-1") fails NotStandard {}
  expect System.partial(2, [0, 1]).parse("(-1)") fails NotStandard {}
  expect fibonacci.parse("1 0") fails Unreadable { offset: 1 }
}

test "untidy text can be read and then tidied" {
  expect "{System.fibonacci().tidy(read_digits("2(-1)1")).result}" == "1000"
}

test "from_digits takes just the standard spellings, and no two have the same value" {
  sample = each(Sample.all)
  system = sample.system()
  var values = Set<Int>()
  for code in 0..5.pow(4) {
    padded = List.filled_by(4, place => code / 5.pow(place) % 5 - 2)
    var digits = copy padded
    while digits.last() == 0 { _ = digits.pop() }

    if sample.is_standard(digits) {
      expect system.from_digits(padded).digits == digits
      if sample.worth(digits).to_int() is some(value) { expect values.add(value) }
    } else {
      expect system.from_digits(padded) fails NotStandard {}
    }
  }
}

test "a working prints as a table" {
  negabinary = System.negative(-2)
  sum = negabinary.parse("111").add(negabinary.parse("11"))
  expect "{sum}".trim_end() == """
    place     2   1  0
    column    1   2  2
    carry in     -1
    digit     1   1  0
    """
}

test "from_digits takes long spellings with leading zeros" (sample: Sample, digits: List<Int>) {
  numeral = sample.system().tidy(digits).result
  expect sample.system().from_digits(numeral.digits + [0, 0]) == numeral
}

test "a working's table has a column for each place, even above the result's digits" {
  ternary = System.balanced(3)
  difference = ternary.from_int(5).sub(ternary.from_int(4))
  expect "{difference}".lines().map(line => line.words().list().join(" "))
    == ["place 2 1 0", "column 1 -2 -2", "carry in -1 -1", "digit 1"]
}

test "only factorial and Fibonacci numerals print with a sign" {
  expect "{System.negative(-2).from_int(-1)}" == "11"
  expect "{System.custom(3, [0, 1, -7]).from_int(-7)}" == "(-7)"
  expect "{System.fibonacci().from_int(4)}" == "101"
}

test "a minus sign negates every digit in any system" {
  expect System.balanced(3).parse("-1(-1)0").to_int() == -6
}

test "each refusal's message names what was wrong" {
  expect "{BadSystem.base_out_of_range(1)}" == "base 1 isn't from 2 to 2147483647, or minus that"
  expect "{BadSystem.base_not_negative(2)}" == "base 2 isn't negative"
  expect "{BadSystem.base_not_odd(4)}" == "base 4 is even, so its digits can't be balanced"
  expect "{BadSystem.digit_too_large(-9)}" == "the digit -9 is further from zero than max_digit"
  expect "{BadSystem.cannot_write(-2)}" == "these digits can't write -2"
  expect "{BadSystem.same_remainder(-1, 1)}"
    == "the digits -1 and 1 differ by a multiple of the base"
  expect "{BadSystem.width_out_of_range(9)}" == "width 9 isn't from 2 to 8"
  expect "{NotStandard {}}" == "these digits aren't in the system's standard form"
  expect "{Unreadable { offset: 3 }}" == "expected a digit, such as 7 or (-12), at byte 3"

  message = "{System.partial(2, [0, 1]).from_int(5).neg()}" catch e { "{e}" }
  expect message == "these digits can't write -5"
}
