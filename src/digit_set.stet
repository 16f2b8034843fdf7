// Carrying in a base whose digits all leave different remainders, so that each column has at most
// one digit that it can keep.

import ./columns { largest }
import ./fingerprint
import ./places { Base, Places, Spelling, Whole, is_within, lowest_digit, max_column }
import ./sign { fold_top }

part proofs/digit_set

// No digit is further from zero than the reach.
pub type DigitSet { pub readonly base: Base, reach: Int, digits: Digits }
  claim 0 <= @reach <= 1 << 31
  claim match @digits {
    :run(lowest) => -@base.abs() < lowest <= 0 and @reach == @base.abs()
    :listed(by_remainder) => every remainder, digit in by_remainder {
      Int(digit).floor_mod(@base.abs()) == remainder and -@reach <= digit <= @reach
    }
  }

DigitSet is Equal

// A run has one digit for every remainder, so it needs no table however large the base is. A list
// is keyed by remainder, and may lack some.
type Digits = run(i32) | listed(Frozen<Map<Int, i32>>)

// Two digits that differ by a multiple of the base.
pub data Clash { first: i32, second: i32 }

pub spec fn is_clash(base: Int, a: Int, b: Int) -> Bool {
  base != 0 and a != b and (a - b) % base == 0
}

pub spec fn DigitSet.has(self, digit: Int) -> Bool {
  match @digits {
    :run(lowest) => lowest <= digit < lowest + @base.abs()
    :listed(by_remainder) =>
      by_remainder.get(digit.floor_mod(@base.abs())) is some(d) and d == digit
  }
}

pub spec fn DigitSet.is_run(self, lowest: Int) -> Bool {
  every digit: Whole {
    @has(digit.value) == (lowest <= digit.value < lowest + @base.abs())
  }
}

pub spec fn DigitSet.value(self, digits: [Int]) -> Int { Places.powers(@base).value(digits) }

// The digits are all in the set, and no leading ones are worth nothing together. If the set has 0,
// that just rules out leading zeros.
pub spec fn DigitSet.is_standard(self, digits: [Int]) -> Bool {
  every place, digit in digits { @has(digit) and @value(digits[place..]) != 0 }
}

pub spec fn DigitSet.can_write(self, number: Int) -> Bool {
  any spelling: Spelling {
    @value(spelling.digits) == number and every digit in spelling.digits { @has(digit) }
  }
}

// The digits from the lowest upward, one for each remainder.
pub fn DigitSet.run(base: Base, lowest: i32) -> DigitSet {
  // `must not panic` refuses a call of abs in a require.
  require -max(base, -base) < lowest <= 0
  claim result.base == base
  claim result.is_run(lowest)

  DigitSet { base, reach: base.abs(), digits: :run(lowest) }
}

pub fn DigitSet.listed(base: Base, digits: [i32]) -> DigitSet fails Clash {
  claim if succeeds {
    result.base == base and every digit in digits { result.has(digit) }
  }

  claim if succeeds {
    every digit: Int {
      if result.has(digit) {
        any d in digits { d == digit }
      }
    }
  }

  claim if succeeds {
    every a in digits {
      every b in digits { not is_clash(base, a, b) }
    }
  }

  claim if fails Clash(clash) {
    digits.has(clash.first)
      and digits.has(clash.second)
      and is_clash(base, clash.first, clash.second)
  }

  var by_remainder = Map<Int, i32>(), reach = 0
  for at, digit in digits {
    invariant every d in digits[..at] { by_remainder.get(Int(d).floor_mod(base.abs())) == d }

    remainder = Int(digit).floor_mod(base.abs())
    if by_remainder.get(remainder) is some(first) and first != digit {
      fail Clash { first, second: digit }
    }

    by_remainder[remainder] = digit
    reach = max(reach, Int(digit).abs())
  }

  proof clashes_share_remainders(base, digits)
  DigitSet { base, reach, digits: :listed(Frozen.of(by_remainder)) }
}

// A run is known by its lowest digit.
pub inline fn DigitSet.fingerprint(self) -> u64 {
  match @digits {
    :run(lowest) => fingerprint.of_set(@base, [lowest])
    :listed(by_remainder) => fingerprint.of_map(@base, by_remainder)
  }
}

// What a column keeps, and what it passes to the next place.
data Split { digit: i128, carry: i128 }

// Returns none if no digit leaves the same remainder as the total.
fn DigitSet.split(self, total: i128) -> Split? {
  proved require -8 * max_column <= total <= 8 * max_column
  claim if result is some(split) {
    @has(split.digit) and split.digit + @base * split.carry == total
  }

  claim if result is none { @lacks_remainder(total) }

  modulus = @base.abs()
  digit: i128 = match @digits {
    :run(lowest) => lowest + (total - lowest).floor_mod(modulus)
    :listed(by_remainder) => try by_remainder.get(Int(total.floor_mod(modulus)))
  }

  prove (total - digit) % @base == 0
  Split { digit, carry: (total - digit) / @base }
}

// Returns the standard digits, or none if the set can't write what the columns are worth.
pub fn DigitSet.tidy(self, columns: [i128]) -> List<i128>? {
  proved require is_within(columns, max_column)
  claim if result is some(digits) { @value(digits) == @value(columns) and @is_standard(digits) }
  claim (result is not none) == @can_write(@value(columns))

  // The top is folded until no carry from below could cancel it. Then every place under it needs a
  // digit, and there are no leading zeros to drop, which a set without 0 couldn't have written.
  bound = largest(columns) + @reach
  top = fold_top(:powers(@base), columns, bound)

  var digits = List<i128>(), carry: i128 = 0
  spec whole = @value(columns)
  spec folded = columns[..top.place] + [top.amount]
  for place, column in columns[..top.place] {
    invariant -bound <= carry <= bound
    invariant @leads(whole, digits, carry + @value(folded[place..]))

    spec rest = carry + @value(folded[place..])
    proof @top_outweighs(folded[place..], bound)
    proof lowest_digit(@base, folded[place..])

    // If the whole can be written then so can the rest, so a rest with no last digit is final.
    proof @leads_on(whole, digits, rest)
    prove if @lacks_remainder(column + carry) { not @can_write(rest) } by {
      @needs_remainder(column + carry, @value(folded[place + 1..]))
    }

    split = try @split(column + carry)
    proof @carry_stays_small(column + carry, split.digit, split.carry, bound)
    digits.push(split.digit)
    carry = split.carry
  }

  proof @leads_on(whole, digits, top.amount + carry)
  higher = try @spell(top.amount + carry)
  proof @leads_through(whole, digits, top.amount + carry, higher, 0)
  digits.append(higher)
  proof @leads_to_standard(whole, digits)
  digits
}

// Carries one amount upward until nothing is left. A carry decides all that follow it, so one that
// comes back would do so forever, as -1 does in ordinary decimal.
fn DigitSet.spell(self, amount: i128) -> List<i128>? {
  proved require -8 * max_column <= amount <= 8 * max_column
  claim if result is some(digits) { @leads(amount, digits, 0) } else { not @can_write(amount) }

  spec bound = max(max(amount, -amount), @reach)
  var digits = List<i128>(), carry = amount, seen = Set<i128>()
  while carry != 0 {
    // The carry is what's left of the amount once these digits are taken off.
    invariant @leads(amount, digits, carry)
    invariant @is_trail(seen.keys(), carry)
    invariant -bound <= carry <= bound, every earlier in seen { -bound <= earlier <= bound }
    decreases 2 * bound + 1 - seen.size

    proof pigeonhole_in_range(seen.keys(), earlier => earlier, -bound, bound + 1)
    proof @leads_on(amount, digits, carry)
    proof @needs_remainder(carry, 0)
    prove if seen.has(carry) { not @can_write(carry) } by { @circle_never_ends(seen.keys(), carry) }
    if seen.has(carry) { return none }
    seen.add(carry)
    split = try @split(carry)
    proof @carry_stays_small(carry, split.digit, split.carry, bound)
    digits.push(split.digit)
    carry = split.carry
  }

  digits
}
