// Carrying in factorial places, where place 0 holds up to 1, place 1 up to 2, and so on.

import ./columns { drop_leading_zeros }
import ./places { Places, is_within, max_column }

pub spec fn is_standard(digits: [Int]) -> Bool { is_standard_from(digits, 0) }

// The same, if the lowest digit is in the given place.
pub spec fn is_standard_from(digits: [Int], from: Int) -> Bool {
  digits.last() != 0 and every at, digit in digits { 0 <= digit <= from + at + 1 }
}

// Returns the standard digits of columns that are worth 0 or more. Both start at the given place.
pub fn tidy(columns: [i128], from: Size = 0) -> List<i128> {
  spec places = Places.factorials
  spec whole = places.shifted_value(columns, from)
  proved require whole >= 0, is_within(columns, max_column)
  claim places.shifted_value(result, from) == whole, is_standard_from(result, from)

  var digits = List<i128>(), carry: i128 = 0
  for at, column in columns {
    invariant digits.size == at, every i, digit in digits { 0 <= digit <= from + i + 1 }
    invariant places.shifted_value(digits, from) + carry * places.weight(from + at)
      == places.shifted_value(columns[..at], from)

    // Every radix is 2 or more, so a carry never outgrows the columns.
    invariant -max_column <= carry <= max_column

    (total, radix) = (column + carry, from + at + 2)
    carry = total.floor_div(radix)
    digits.push(total - carry * radix)
  }

  // A negative carry would outweigh all the digits.
  prove carry >= 0 by { below_next_place(digits, from) }

  while carry > 0 {
    invariant places.shifted_value(digits, from) + carry * places.weight(from + digits.size)
      == whole
    decreases carry

    radix = from + digits.size + 2
    digits.push(carry % radix)
    carry /= radix
  }

  spec padded = digits
  drop_leading_zeros(edit digits)
  proof places.shifted_leading_zeros(padded, digits.size, from)
  digits
}

proof fn below_next_place(digits: [Int], from: Int) {
  spec places = Places.factorials

  require from >= 0, every at, digit in digits { 0 <= digit <= from + at + 1 }

  claim 0 <= places.shifted_value(digits, from) < places.weight(from + digits.size)

  if digits.size > 0 { below_next_place(digits[..digits.size - 1], from) }
}

pub proof fn standard_is_greedy(digits: [Int]) {
  require is_standard(digits)
  claim Places.factorials.is_greedy(digits)
}
