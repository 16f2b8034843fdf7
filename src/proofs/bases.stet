part of bases

// What's proved of every system or numeral, which a caller's own proofs may use.

// No integer has two standard spellings.
pub proof fn System.standard_is_unique(self, a: [Int], b: [Int]) {
  require @is_standard(a), @is_standard(b), @value(a) == @value(b)
  claim a == b

  match @kind {
    :radix(set) => set.standard_is_unique(a, b)
    :spare(set) => sparsest.standard_is_unique(set.base, set.digits, a, b)
    :non_adjacent(width) => sparsest.standard_is_unique(2, non_adjacent.digit_set(width), a, b)
    :factorial | :fibonacci => @signed_is_unique(a, b)
  }
}

// In any base, a numeral's digits are in its set, and no other list of them that's worth as much
// has fewer nonzero digits. Unless that list has leading zeros, it also loses by the rules for
// ties.
pub proof fn Numeral.is_sparsest(self, other: [Int]) {
  require @system.places() is :powers(_)
  require @system.value(other) == @value(), every digit in other { @system.has_digit(digit) }
  claim every digit in @digits { @system.has_digit(digit) }
  claim @digits.count(digit => digit != 0) <= other.count(digit => digit != 0)
  claim other == @digits or other.last() == 0 or sparsest.beats(@digits, other)

  @system.standard_is_lightest(@digits, other)
}

// In a non-adjacent form, any width places in a row have at most one nonzero digit.
pub proof fn Numeral.is_spaced(self, width: Int) {
  require @system.is_non_adjacent(width)
  claim every high in 0..@digits.size {
    every low in 0..high {
      if @digits[low] != 0 and @digits[high] != 0 { high - low >= width }
    }
  }

  if @system.kind is :non_adjacent(own) { non_adjacent.standard_is_spaced(own, @digits) }
}

// In a base, moving the digits up multiplies the number by the base once for each place.
pub proof fn Numeral.moving_multiplies(self, base: Int, count: Int) {
  require @system.has_base(base), count >= 0
  claim @moved_value(count) == @value() * base.power(count)

  if @system.places() is :powers(own) { places.moving_multiplies(own, @digits, count) }
}

// Only the digits that stay at or above place 0 count toward a moved value.
pub proof fn Numeral.moving_ignores_dropped(self, other: Numeral, count: Int) {
  require identical(@system, other.system), @agrees_from(other, -count)
  claim @moved_value(count) == other.moved_value(count)
}

// The lemmas behind those, and behind the claims in bases.stet.

proof fn System.magnitude_is_greedy(self, digits: [Int]) {
  require @is_magnitude(digits)
  claim @places().is_greedy(digits), digits.last() != 0, (@value(digits) > 0) == (digits.size > 0)
  claim @value(digits) >= 0

  // Uniqueness rests on this: both kinds of standard digits are what a greedy choice would give.
  if @kind is :factorial {
    factorial.standard_is_greedy(digits)
  } else {
    fibonacci.standard_is_greedy(digits)
  }
}

// The standard digits of a number that's 0 or more, in a system with a sign.
spec fn System.is_magnitude(self, digits: [Int]) -> Bool {
  (@kind is :factorial and factorial.is_standard(digits))
    or (@kind is :fibonacci and fibonacci.is_standard(digits))
}

proof fn System.signed_is_unique(self, a: [Int], b: [Int]) {
  require @kind is :factorial | :fibonacci, @is_standard(a), @is_standard(b), @value(a) == @value(b)
  claim a == b

  magnitude_a = if @is_magnitude(a) { a } else { negated(a) }
  magnitude_b = if @is_magnitude(b) { b } else { negated(b) }
  @places().scale(a, negated(a), -1)
  @places().scale(b, negated(b), -1)
  @magnitude_is_greedy(magnitude_a)
  @magnitude_is_greedy(magnitude_b)
  @places().greedy_is_unique(magnitude_a, magnitude_b)
}

proof fn System.standard_is_lightest(self, digits: [Int], other: [Int]) {
  require @places() is :powers(_), @is_standard(digits), @value(other) == @value(digits)
  require every digit in other { @has_digit(digit) }
  claim every digit in digits { @has_digit(digit) }
  claim sparsest.nonzeros(digits) <= sparsest.nonzeros(other)
  claim other == digits or other.last() == 0 or sparsest.beats(digits, other)

  match @kind {
    // Without spare digits, any other spelling is the standard one under digits that are worth 0.
    :radix(set) => {
      sparsest.tightening_only_helps(set.base, other)
      set.standard_is_unique(digits, sparsest.tightened(set.base, other))
    }
    :spare(set) => sparsest.standard_is_lightest(set.base, set.digits, digits, other)
    :non_adjacent(width) => {
      non_adjacent.set_spells(width, digits)
      sparsest.standard_is_lightest(2, non_adjacent.digit_set(width), digits, other)
    }
    :factorial | :fibonacci => {}
  }
}

proof fn trims_to(digits: [Int], kept: [Int]) {
  require is_padded(digits, kept), kept.last() != 0
  claim trimmed(digits) == kept

  if digits.size > kept.size { trims_to(digits[..digits.size - 1], kept) }
}
