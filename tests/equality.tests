// What == on numerals finds, and that it finds it without reading through a large digit set.
import bases { System }
import ../test/helpers/samples { from_to }

test "a digit is equal only in the same set, though it compares as the same number in any" {
  digits = from_to(0, 999_999)
  seven = System.partial(1_000_000, digits).from_int(7)
  other = System.partial(1_000_000, digits[..999_999].list() + each([], [-1])).from_int(7)
  expect seven != other and other != seven and seven.compare(other) == 0
}

test "a numeral is soon found among many in a large digit set" {
  digits = from_to(0, 999_999)
  system = System.partial(1_000_000, digits)
  numerals = List.filled_by(10_000, i => system.from_int(i))
  expect numerals.find(system.from_int(9999)) == 9999
  expect numerals.find(System.partial(1_000_000, digits.reversed()).from_int(9999)) == 9999
}

type Digit = Int where -3 <= it <= 3

test "numerals are equal just if their bases, sets and numbers are" (some_digits: List<Digit>) {
  digits = some_digits.map(digit => Int(digit)) + [1]
  (base, other_base, extra) = (each(2, 7), each(2, 7), each(0, 1, -3))
  one = System.partial_sparse(base, digits).from_int(1)
  other = System.partial_sparse(other_base, [extra] + digits.reversed()).from_int(each(0, 1))

  is_same_system = base == other_base and digits.has(extra)
  expect (one.system == other.system) == is_same_system
  expect (one == other) == (is_same_system and other.to_int() == 1)
}
