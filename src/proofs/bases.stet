part of bases

proof fn System.writes_what_its_digits_do(self, base: Int, digits: [Int], number: Int) {
  require @is_made_of(base, digits), can_be_written(base, digits, number)
  claim @is_writable(number)

  if @kind is :radix(set) {
    prove every digit in digits { set.has(digit) } by {
      prove set.has(Whole { value: digit }.value)
    }
  }
}

proof fn System.plain_is_greedy(self, digits: [Int]) {
  require @is_plain(digits)
  claim @places().is_greedy(digits), digits.last() != 0, (@value(digits) > 0) == (digits.size > 0)
  claim @value(digits) >= 0

  if @kind is :factorial { factorial.standard_is_greedy(digits) }
  if @kind is :fibonacci { fibonacci.standard_is_greedy(digits) }
  if digits.size > 0 {
    prove @value(digits[..digits.size - 1]) >= 0 and digits[digits.size - 1] >= 1
  }
}

// The standard digits of a number that's 0 or more, in a system with a sign.
spec fn System.is_plain(self, digits: [Int]) -> Bool {
  (@kind is :factorial and factorial.is_standard(digits))
    or (@kind is :fibonacci and fibonacci.is_standard(digits))
}

proof fn System.signed_is_unique(self, a: [Int], b: [Int]) {
  require @kind is not :radix(_), @is_standard(a), @is_standard(b), @value(a) == @value(b)
  claim a == b

  plain_a = if @is_plain(a) { a } else { negated(a) }
  plain_b = if @is_plain(b) { b } else { negated(b) }
  @places().scale(a, negated(a), -1)
  @places().scale(b, negated(b), -1)
  @plain_is_greedy(plain_a)
  @plain_is_greedy(plain_b)
  @places().greedy_is_unique(plain_a, plain_b)
  prove every place, digit in a { digit == b[place] } by { prove plain_a[place] == plain_b[place] }
}

pub proof fn Numeral.is_writable(self) {
  claim @system.is_writable(@value())

  if @system.kind is :radix(set) { set.writes_standard(@digits) }
}
