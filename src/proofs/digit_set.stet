part of digit_set

// No digit of the set leaves the same remainder as the number.
spec fn DigitSet.lacks_remainder(self, number: Int) -> Bool {
  @digits is :listed(by_remainder) and not by_remainder.has(number.floor_mod(@base.abs()))
}

// Taking these digits of the set off the start, one at a time, leaves the rest and never 0 before
// it.
spec fn DigitSet.leads(self, start: Int, digits: [Int], rest: Int) -> Bool {
  digit = digits.last() else return start == rest
  before = digit + @base * rest
  @has(digit) and before != 0 and @leads(start, digits[..digits.size - 1], before)
}

// Each carry isn't 0, and is followed by what's left when its digit is taken off.
spec fn DigitSet.is_trail(self, carries: [Int], next: Int) -> Bool {
  every i, carry in carries {
    carry != 0 and @has(carry - @base * if i + 1 < carries.size { carries[i + 1] } else { next })
  }
}

proof fn DigitSet.carry_stays_small(self, total: Int, digit: Int, carry: Int, bound: Int) {
  require @has(digit), digit + @base * carry == total, total.abs() + @reach <= 2 * bound
  claim -bound <= carry <= bound
}

proof fn same_remainder(base: Base, number: Int, times: Int) {
  claim (number + base * times).floor_mod(base.abs()) == number.floor_mod(base.abs())
}

proof fn clashes_share_remainders(base: Base, digits: [Int]) {
  claim every a in digits {
    every b in digits {
      if is_clash(base, a, b) { a.floor_mod(base.abs()) == b.floor_mod(base.abs()) }
    }
  }
}

// A number has just one possible last digit.
proof fn DigitSet.splits_one_way(self, a: Int, a_rest: Int, b: Int, b_rest: Int) {
  require @has(a), @has(b), a + @base * a_rest == b + @base * b_rest
  claim a == b and a_rest == b_rest

  same_remainder(@base, a, a_rest)
  same_remainder(@base, b, b_rest)
}

spec fn DigitSet.spells(self, digits: [Int], number: Int) -> Bool {
  @value(digits) == number and every digit in digits { @has(digit) }
}

proof fn DigitSet.needs_remainder(self, number: Int, times: Int) {
  spec total = number + @base * times
  claim if @lacks_remainder(number) and total != 0 { not @can_write(total) }

  same_remainder(@base, number, times)
  prove every spelling: Spelling {
    if @spells(spelling.digits, total) and total != 0 { not @lacks_remainder(number) }
  } by {
    lowest_digit(@base, spelling.digits)
    same_remainder(@base, spelling.digits[0], @value(spelling.digits[1..]))
  }
}

// If the start can be written, so can what it leads to.
proof fn DigitSet.leads_on(self, start: Int, digits: [Int], rest: Int) {
  require @leads(start, digits, rest)
  claim if @can_write(start) { @can_write(rest) }

  digit = digits.last() else return
  before = digit + @base * rest
  @leads_on(start, digits[..digits.size - 1], before)
  prove every spelling: Spelling {
    if @spells(spelling.digits, before) { @can_write(rest) }
  } by {
    lowest_digit(@base, spelling.digits)
    @splits_one_way(digit, rest, spelling.digits[0], @value(spelling.digits[1..]))
  }
}

proof fn DigitSet.leads_through(self, start: Int, low: [Int], middle: Int, high: [Int], rest: Int) {
  require @leads(start, low, middle), @leads(middle, high, rest)
  claim @leads(start, low + high, rest)

  digit = high.last() else return
  @leads_through(start, low, middle, high[..high.size - 1], digit + @base * rest)
}

proof fn DigitSet.leads_under(self, start: Int, low: [Int], high: [Int]) {
  require @leads(start, low, @value(high)), @is_standard(high)
  claim @value(low + high) == start, @is_standard(low + high)

  digit = low.last() else return
  lowest_digit(@base, [digit] + high)
  @leads_under(start, low[..low.size - 1], [digit] + high)
}

proof fn DigitSet.leads_to_standard(self, start: Int, digits: [Int]) {
  require @leads(start, digits, 0)
  claim @value(digits) == start, @is_standard(digits), @can_write(start)

  @leads_under(start, digits, [])
}

proof fn DigitSet.top_outweighs(self, columns: [Int], bound: Int) {
  require columns.size > 1, (columns[columns.size - 1] * @base).abs() > 2 * bound
  require every i in 0..columns.size - 1 { -bound <= columns[i] <= bound }
  claim @value(columns).abs() > bound

  lowest_digit(@base, columns)
  if columns.size > 2 { @top_outweighs(columns[1..], bound) }
}

// Any spelling of a carry in a circle would have a shorter spelling of the next one inside it.
proof fn DigitSet.misses_circle(self, carries: [Int], next: Int, digits: [Int], at: Int) {
  require @is_trail(carries, next), carries.has(next), 0 <= at < carries.size
  claim not @spells(digits, carries[at])
  decreases digits.size

  if not @spells(digits, carries[at]) { return }
  following = if at + 1 < carries.size { at + 1 } else { carries.find(next) else 0 }
  rest = carries[following]
  lowest_digit(@base, digits)
  @splits_one_way(carries[at] - @base * rest, rest, digits[0], @value(digits[1..]))
  @misses_circle(carries, next, digits[1..], following)
}

proof fn DigitSet.circle_never_ends(self, carries: [Int], next: Int) {
  require @is_trail(carries, next), carries.has(next)
  claim not @can_write(next)

  prove every spelling: Spelling { not @spells(spelling.digits, next) } by {
    @misses_circle(carries, next, spelling.digits, carries.find(next) else 0)
  }
}

pub proof fn DigitSet.standard_is_unique(self, a: [Int], b: [Int]) {
  require @is_standard(a), @is_standard(b), @value(a) == @value(b)
  claim a == b

  if a.size == 0 { return }
  lowest_digit(@base, b)
  @splits_one_way(a[0], @value(a[1..]), b[0], @value(b[1..]))
  @standard_is_unique(a[1..], b[1..])
}

proof fn DigitSet.add_digit(self, number: Int, digit: Int) {
  require @can_write(number), @has(digit)
  claim @can_write(digit + @base * number)

  prove every spelling: Spelling {
    if @spells(spelling.digits, number) { @can_write(digit + @base * number) }
  } by {
    lowest_digit(@base, [digit] + spelling.digits)
  }
}

// The digits are those of a negative base, or are balanced.
pub spec fn DigitSet.is_complete_run(self, lowest: Int) -> Bool {
  @is_run(lowest) and ((@base < 0 and lowest == 0) or @base.abs() == 1 - 2 * lowest)
}

// Each carry is nearer zero than the last, except that -1 may be followed by 1.
proof fn DigitSet.run_writes(self, lowest: Int, number: Int) {
  require @is_complete_run(lowest)
  claim @can_write(number)
  decreases 2 * number.abs() + if number < 0 { 1 } else { 0 }

  if number == 0 { return }

  digit = Whole { value: lowest + (number - lowest).floor_mod(@base.abs()) }
  rest = (number - lowest).floor_div(@base.abs()) * @base.sign()
  @run_writes(lowest, rest)
  @add_digit(rest, digit.value)
}

pub proof fn DigitSet.writes_everything(self, lowest: Int) {
  require @is_complete_run(lowest)
  claim every number: Whole { @can_write(number.value) } by { @run_writes(lowest, number.value) }
}
