// Carrying in factorial places, where place 0 holds up to 1, place 1 up to 2, and so on.

import ./columns { drop_leading_zeros }
import ./places { Places, is_within, max_column }

pub spec fn is_standard(digits: [Int]) -> Bool {
  digits.last() != 0 and every place, digit in digits { 0 <= digit <= place + 1 }
}

// Returns the standard digits of columns that are worth 0 or more.
pub fn tidy(columns: [i128]) -> List<i128> {
  spec places = Places.factorials
  proved require places.value(columns) >= 0, is_within(columns, max_column)
  claim places.value(result) == places.value(columns), is_standard(result)

  var digits = List<i128>(), carry: i128 = 0
  for place, column in columns {
    invariant digits.size == place, every at, digit in digits { 0 <= digit <= at + 1 }
    invariant places.value(digits) + carry * places.weight(place) == places.value(columns[..place])

    // Every radix is 2 or more, so a carry never outgrows the columns.
    invariant -max_column <= carry <= max_column

    total = column + carry
    carry = total.floor_div(place + 2)
    digits.push(total - carry * (place + 2))
  }

  // A negative carry would outweigh all the digits.
  prove carry >= 0 by { below_next_place(digits) }

  while carry > 0 {
    invariant places.value(digits) + carry * places.weight(digits.size) == places.value(columns)
    decreases carry

    radix = digits.size + 2
    digits.push(carry % radix)
    carry /= radix
  }

  drop_leading_zeros(edit digits)
  digits
}

proof fn below_next_place(digits: [Int]) {
  require every place, digit in digits { 0 <= digit <= place + 1 }
  claim 0 <= Places.factorials.value(digits) < Places.factorials.weight(digits.size)

  if digits.size > 0 { below_next_place(digits[..digits.size - 1]) }
}

pub proof fn standard_is_greedy(digits: [Int]) {
  require is_standard(digits)
  claim Places.factorials.is_greedy(digits)
}
