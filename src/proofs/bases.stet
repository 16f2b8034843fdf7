part of bases

proof fn System.writes_what_its_digits_do(self, base: Int, digits: [Int], number: Int) {
  require @is_made_of(base, digits), can_be_written(base, digits, number)
  claim @is_writable(number)

  if @kind is :radix(set) {
    prove every digit in digits { set.has(digit) } by {
      prove set.has(Whole { value: digit }.value)
    }
  }
}
