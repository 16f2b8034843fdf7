import bases { BadSystem, NotStandard, System, Unwritable, find_unwritable, read_digits }
import big
import ../test/helpers/samples { decimal, from_to, unwritable }
import ./sparsest_model { best_spelling, nonzeros, wins }

fn spelled(system: System, numbers: [Int]) -> List<Text> {
  numbers.map(number => "{system.from_int(number)}")
}

test "base 2 with -1, 0 and 1 gives the known spellings" {
  system = System.sparse(2, [-1, 0, 1])
  expect spelled(system, [3, -7, 11, 255]) == ["10(-1)", "(-1)001", "10(-1)0(-1)", "10000000(-1)"]
}

test "a spelling that isn't the standard one is refused, and tidying mends it" {
  system = System.sparse(2, [-1, 0, 1])
  expect system.parse(each("11", "1(-1)")) fails NotStandard {}

  working = system.tidy(read_digits("111"))
  expect "{working.result}" == "100(-1)" and working.carries == [0, 1, 1, 1]
}

test "base 10 with -6 to 6, and a negative base with spare digits, give the known spellings" {
  expect spelled(System.sparse(10, from_to(-6, 6)), [7, 15, -15, 96, 955, 1995])
    == ["1(-3)", "15", "(-1)(-5)", "10(-4)", "10(-4)(-5)", "200(-5)"]
  expect spelled(System.sparse(-2, [-1, 0, 1]), [6]) == ["(-1)010"]
}

test "spare digits may still miss a number" {
  expect System.sparse(2, [0, 1, 2]) fails :cannot_write(-1)

  system = System.partial_sparse(2, [0, 1, 2])
  expect spelled(system, [2, 7]) == ["10", "111"]
  expect system.from_int(2).sub(system.from_int(7)) fails unwritable(-5)
}

test "a set with spare digits needn't have 0" {
  partial = System.partial_sparse(2, [-1, 1, 2])
  expect spelled(partial, [2, 3, 4, 5]) == ["2", "11", "12", "21"]
  expect partial.from_int(-2) fails unwritable(-2)

  expect spelled(System.sparse(2, [-5, -2, 2, 3]), [-1]) == ["2(-5)"]
}

test "sparse and partial_sparse limit digits to 1,000, unless that's raised" {
  expect System.sparse(2, [-1, 0, 1, 1001]) fails :digit_too_large(1001)
  expect System.partial_sparse(2, [-1001, 0, 1]) fails :digit_too_large(-1001)
  expect System.partial_sparse(2, [0, 1001]) fails :digit_too_large(1001)
  expect System.sparse(2, [-1000, -1, 0, 1, 1000]) succeeds
  expect spelled(System.sparse(2, [-1, 0, 1, 1001], max_digit: 1001), [2002]) == ["(1001)0"]
}

test "sparse and partial_sparse take any base that's allowed, and no other" {
  base = each(-1, 0, 1, 2_147_483_648, Int.min_value())
  expect System.sparse(base, [-1, 0, 1]) fails BadSystem.base_out_of_range(base)
  expect System.partial_sparse(base, [-1, 0, 1]) fails BadSystem.base_out_of_range(base)

  most = Int(i32.max_value())
  system = System.partial_sparse(each(-most, most), [-most, 0, 1, most], i32.max_value())
  expect spelled(system, [most * most, most * most + 1]) == ["100", "101"]
  expect system.from_int(2) fails unwritable(2)
}

test "a set without spare digits gives the same system as custom or partial" {
  expect System.sparse(3, [0, 1, -7]) == System.custom(3, [0, 1, -7])
  expect System.sparse(-2, [1, 2]) == System.custom(-2, [1, 2])
  expect System.partial_sparse(10, from_to(0, 9)) == decimal()
}

test "sparse and partial_sparse give the same system, however the digits are listed" {
  expect System.sparse(2, [1, 0, -1, 1]) == System.partial_sparse(2, [-1, 0, 1])
}

// Expects the model's answer for what the columns are worth, even if it's that there's none.
fn expect_as_modeled(base: Int, digits: [Int], columns: [Int]) {
  var number = big.Integer.from_int(0)
  for column in reverse columns { number = number.mul_int(base).add_int(column) }

  system = System.partial_sparse(base, digits)
  if best_spelling(base, digits, number) is some(best) {
    expect system.tidy(columns).result.digits == best
    expect system.from_big(number) == system.from_digits(best)
  } else {
    expect system.tidy(columns) fails Unwritable { number }
    expect not system.can_write(number)
  }
}

test "every set of a few small digits spells small numbers as the model does" {
  (base, code) = (each(-3, -2, 2, 3), each(0..2.pow(7)))
  digits = from_to(-3, 3).filter(digit => (code >> (digit + 3)) % 2 == 1)
  for number in -12..=12 { expect_as_modeled(base, digits, [number]) }

  if find_unwritable(base, digits) is some(gap) {
    expect System.sparse(base, digits) fails BadSystem.cannot_write(gap)
  } else {
    expect System.sparse(base, digits) == System.partial_sparse(base, digits)
  }
}

type Digit = Int where -20 <= it <= 20

test "drawn sets of spare digits spell longer numbers as the model does" (
  a: Digit,
  b: Digit,
  c: Digit,
  columns: List<i8>,
) {
  (base, one_more) = (each(-3, -2, 2, 4), each(0, 1))
  digits: List<Int> = [a, b, c, a + base, one_more]
  expect_as_modeled(base, digits, columns.first_items(20).map(column => Int(column)))
}

test "no list of up to six digits beats the spelling given, and parse takes no other" {
  base = each(-2, 2, 3)
  digits = each(from_to(-1, 2), from_to(-3, 0), [-5, -2, 2, 3], [-1, 1, 2, 3], [-4, 0, 1, 5])
  system = System.partial_sparse(base, digits)
  for size in 1..=6 {
    for code in 0..4.pow(size) {
      rival = List.filled_by(size, place => digits[code / 4.pow(place) % 4])
      if rival.last() == 0 { continue }

      best = system.tidy(rival).result.digits
      expect nonzeros(best) <= nonzeros(rival)
      if rival != best {
        expect wins(best, rival) and system.from_digits(rival) fails NotStandard {}
      }
    }
  }
}
