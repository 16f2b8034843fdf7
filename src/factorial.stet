// Carrying in factorial places, where place 0 holds up to 1, place 1 up to 2, and so on.

import ./columns { drop_leading_zeros }

// Returns the standard digits of columns that are worth 0 or more.
pub fn tidy(columns: [i128]) -> List<i128> {
  var digits = List<i128>(), carry: i128 = 0
  for place, column in columns {
    total = column + carry
    carry = total.floor_div(place + 2)
    digits.push(total - carry * (place + 2))
  }

  while carry > 0 {
    radix = digits.size + 2
    digits.push(carry % radix)
    carry /= radix
  }

  drop_leading_zeros(edit digits)
  digits
}
