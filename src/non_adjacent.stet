// Base 2 with 0 and every odd digit nearer zero than 2^(width - 1).
//
// Its sparsest spelling needs no search. An odd number keeps the one digit that leaves zeros in the
// next width - 1 places, and no other choice does better.

import ./columns { drop_leading_zeros }
import ./places { Places, Spelling, Whole, held, is_within, max_column }
import ./sparsest { above, has_same_zeros, nonzeros, wins_on_zeros }

part proofs/non_adjacent

pub const max_width = 8

pub type Width = Int where 2 <= it <= max_width

pub spec fn is_digit(width: Width, digit: Int) -> Bool {
  digit == 0 or (digit % 2 != 0 and digit.abs() < 1 << (width - 1))
}

pub spec fn digit_set(width: Width) -> [Int] {
  range_list(-128, 128).filter(digit => is_digit(width, digit))
}

// Any width places in a row have at most one nonzero digit.
pub spec fn is_spaced(width: Int, digits: [Int]) -> Bool {
  every place, digit in digits {
    digit == 0 or every higher in place + 1..place + width { held(digits, higher) == 0 }
  }
}

pub fn tidy(width: Width, columns: [i128]) -> List<i128> {
  proved require is_within(columns, max_column)
  claim Places.powers(2).value(result) == Places.powers(2).value(columns)
  claim sparsest.is_standard(2, digit_set(width), result)

  var digits = List<i128>(), carry: i128 = 0
  while digits.size < columns.size or carry != 0 {
    invariant leads(width, value(columns), digits, carry + above(2, columns, digits.size))
    invariant -2 * max_column <= carry <= 2 * max_column
    decreases (max(columns.size - digits.size, 0), carry.abs())

    total = carry + (columns.get(digits.size) else 0)
    digit = if total % 2 == 0 {
      0
    } else {
      odd_digit(width, carry + low_bits(columns, digits.size))
    }

    spec rest = carry + above(2, columns, digits.size)
    proof sparsest.above_splits(2, columns, digits.size)
    prove digit == last_digit(width, rest)
    prove rest_of(width, rest) == (total - digit) / 2 + above(2, columns, digits.size + 1)
    digits.push(digit)
    carry = (total - digit) / 2
  }

  spec untrimmed = digits
  drop_leading_zeros(edit digits)
  proof leads_to_form(width, value(columns), untrimmed, digits)
  proof form_is_standard(width, value(columns))
  digits
}

// The digit that differs from an odd number by a multiple of 2^width.
fn odd_digit(width: Width, number: i128) -> i128 {
  proved require -4 * max_column <= number <= 4 * max_column
  claim every same: Whole {
    if same.value % 2 != 0 and (number - same.value) % 256 == 0 {
      result == last_digit(width, same.value)
    }
  } by {
    low_bits_decide(width, number, same.value)
  }

  half = 1 << (width - 1)
  (number + half).floor_mod(2 * half) - half
}

// The lowest max_width bits of what the columns from this place upward are worth.
fn low_bits(columns: [i128], from: Size) -> i128 {
  proved require is_within(columns, max_column)
  claim 0 <= result < 256, (above(2, columns, from) - result) % 256 == 0

  var bits: i128 = 0
  for place in reverse from..from + max_width {
    invariant (above(2, columns, place) - bits) % (1 << (from + max_width - place)) == 0

    proof sparsest.above_splits(2, columns, place)
    spec before = bits
    bits = (2 * bits + (columns.get(place) else 0)).floor_mod(1 << max_width)
    proof one_more_bit(
      above(2, columns, place + 1),
      before,
      held(columns, place),
      from + max_width - place,
    )
  }

  bits
}
