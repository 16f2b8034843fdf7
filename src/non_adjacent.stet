// Base 2 with 0 and every odd digit nearer zero than 2^(width - 1).
//
// Its sparsest spelling needs no search. An odd number keeps the one digit that leaves zeros in the
// next width - 1 places, and no other choice does better.

import ./columns { drop_leading_zeros }
import ./places { Places, held, is_within, max_column }
import ./sparsest

pub const max_width = 8

pub type Width = Int where 2 <= it <= max_width

pub spec fn is_digit(width: Width, digit: Int) -> Bool {
  digit == 0 or (digit % 2 != 0 and digit.abs() < 1 << (width - 1))
}

pub spec fn digit_set(width: Width) -> [Int] {
  range_list(-128, 128).filter(digit => is_digit(width, digit))
}

// Any width places in a row have at most one nonzero digit.
pub spec fn is_spaced(width: Int, digits: [Int]) -> Bool {
  every place, digit in digits {
    digit == 0 or every above in place + 1..place + width { held(digits, above) == 0 }
  }
}

pub fn tidy(width: Width, columns: [i128]) -> List<i128> {
  proved require is_within(columns, max_column)
  claim Places.powers(2).value(result) == Places.powers(2).value(columns)
  claim sparsest.is_standard(2, digit_set(width), result)

  var digits = List<i128>(), carry: i128 = 0
  while digits.size < columns.size or carry != 0 {
    total = carry + (columns.get(digits.size) else 0)
    digit = if total % 2 == 0 {
      0
    } else {
      odd_digit(width, carry + low_bits(columns, digits.size))
    }

    digits.push(digit)
    carry = (total - digit) / 2
  }

  drop_leading_zeros(edit digits)
  digits
}

// The digit that differs from an odd number by a multiple of 2^width.
fn odd_digit(width: Width, number: i128) -> i128 {
  half = 1 << (width - 1)
  (number + half).floor_mod(2 * half) - half
}

// The lowest max_width bits of what the columns from this place upward are worth.
fn low_bits(columns: [i128], from: Size) -> i128 {
  var bits: i128 = 0
  for place in reverse from..from + max_width {
    bits = (2 * bits + (columns.get(place) else 0)).floor_mod(1 << max_width)
  }

  bits
}
