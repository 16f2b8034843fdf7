// Carrying in a base whose digits all leave different remainders, so that each column has at most
// one digit that it can keep.

import ./columns { largest }
import ./places { Base }
import ./sign { fold_top }

// No digit is further from zero than the reach.
pub type DigitSet { pub readonly base: Base, reach: Int, digits: Digits }

DigitSet is Equal

// A run has one digit for every remainder, so it needs no table however large the base is. A list
// is keyed by remainder, and may lack some.
type Digits = run(i32) | listed(Frozen<Map<Int, i32>>)

// Two digits that differ by a multiple of the base.
pub data Clash { first: i32, second: i32 }

// The digits from the lowest upward, one for each remainder.
pub fn DigitSet.run(base: Base, lowest: i32) -> DigitSet {
  require -base.abs() < lowest <= 0

  DigitSet { base, reach: base.abs(), digits: :run(lowest) }
}

pub fn DigitSet.listed(base: Base, digits: [i32]) -> DigitSet fails Clash {
  var by_remainder = Map<Int, i32>(), reach = 0
  for digit in digits {
    remainder = Int(digit).floor_mod(base.abs())
    if by_remainder.get(remainder) is some(first) and first != digit {
      fail Clash { first, second: digit }
    }

    by_remainder[remainder] = digit
    reach = max(reach, Int(digit).abs())
  }

  DigitSet { base, reach, digits: :listed(Frozen.of(by_remainder)) }
}

// What a column keeps, and what it passes to the next place.
data Split { digit: i128, carry: i128 }

// Returns none if no digit leaves the same remainder as the total.
fn DigitSet.split(self, total: i128) -> Split? {
  modulus = @base.abs()
  digit: i128 = match @digits {
    :run(lowest) => lowest + (total - lowest).floor_mod(modulus)
    :listed(by_remainder) => try by_remainder.get(Int(total.floor_mod(modulus)))
  }

  Split { digit, carry: (total - digit) / @base }
}

// Returns the standard digits, or none if the set can't write what the columns are worth.
pub fn DigitSet.tidy(self, columns: [i128]) -> List<i128>? {
  // The top is folded until no carry from below could cancel it. Then every place under it needs a
  // digit, and there are no leading zeros to drop, which a set without 0 couldn't have written.
  top = fold_top(:powers(@base), columns, largest(columns) + @reach)

  var digits = List<i128>(), carry: i128 = 0
  for column in columns[..top.place] {
    split = try @split(column + carry)
    digits.push(split.digit)
    carry = split.carry
  }

  digits.append(try @spell(top.amount + carry))
  digits
}

// Carries one amount upward until nothing is left. A carry decides all that follow it, so one that
// comes back would do so forever, as -1 does in ordinary decimal.
fn DigitSet.spell(self, amount: i128) -> List<i128>? {
  var digits = List<i128>(), carry = amount, seen = Set<i128>()
  while carry != 0 {
    if seen.has(carry) { return none }
    seen.add(carry)
    split = try @split(carry)
    digits.push(split.digit)
    carry = split.carry
  }

  digits
}
