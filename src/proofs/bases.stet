part of bases

proof fn System.magnitude_is_greedy(self, digits: [Int]) {
  require @is_magnitude(digits)
  claim @places().is_greedy(digits), digits.last() != 0, (@value(digits) > 0) == (digits.size > 0)
  claim @value(digits) >= 0

  // Uniqueness rests on this: both kinds of standard digits are what a greedy choice would give.
  if @kind is :factorial {
    factorial.standard_is_greedy(digits)
  } else {
    fibonacci.standard_is_greedy(digits)
  }
}

// The standard digits of a number that's 0 or more, in a system with a sign.
spec fn System.is_magnitude(self, digits: [Int]) -> Bool {
  (@kind is :factorial and factorial.is_standard(digits))
    or (@kind is :fibonacci and fibonacci.is_standard(digits))
}

proof fn System.signed_is_unique(self, a: [Int], b: [Int]) {
  require @kind is :factorial | :fibonacci, @is_standard(a), @is_standard(b), @value(a) == @value(b)
  claim a == b

  magnitude_a = if @is_magnitude(a) { a } else { negated(a) }
  magnitude_b = if @is_magnitude(b) { b } else { negated(b) }
  @places().scale(a, negated(a), -1)
  @places().scale(b, negated(b), -1)
  @magnitude_is_greedy(magnitude_a)
  @magnitude_is_greedy(magnitude_b)
  @places().greedy_is_unique(magnitude_a, magnitude_b)
}

proof fn System.standard_is_lightest(self, digits: [Int], other: [Int]) {
  require @places() is :powers(_), @is_standard(digits), @value(other) == @value(digits)
  require every digit in other { @has_digit(digit) }
  claim every digit in digits { @has_digit(digit) }
  claim sparsest.nonzeros(digits) <= sparsest.nonzeros(other)
  claim other == digits or other.last() == 0 or sparsest.beats(digits, other)

  match @kind {
    // Without spare digits, any other spelling is the standard one under digits that are worth 0.
    :radix(set) => {
      sparsest.tightening_only_helps(set.base, other)
      set.standard_is_unique(digits, sparsest.tightened(set.base, other))
    }
    :spare(set) => sparsest.standard_is_lightest(set.base, set.digits, digits, other)
    :non_adjacent(width) => {
      non_adjacent.set_spells(width, digits)
      sparsest.standard_is_lightest(2, non_adjacent.digit_set(width), digits, other)
    }
    :factorial | :fibonacci => {}
  }
}

proof fn trims_to(digits: [Int], kept: [Int]) {
  require is_padded(digits, kept), kept.last() != 0
  claim trimmed(digits) == kept

  if digits.size > kept.size { trims_to(digits[..digits.size - 1], kept) }
}
