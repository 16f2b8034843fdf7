part of places

pub proof fn Places.change_digit(self, digits: [Int], place: Int, digit: Int) {
  require 0 <= place < digits.size
  claim @value(digits.with_item_at(place, digit))
    == @value(digits) + (digit - digits[place]) * @weight(place)

  if place < digits.size - 1 { @change_digit(digits[..digits.size - 1], place, digit) }
}

pub proof fn Places.leading_zeros(self, digits: [Int], size: Int) {
  require 0 <= size <= digits.size, every i in size..digits.size { digits[i] == 0 }
  claim @value(digits) == @value(digits[..size])
}

pub proof fn Places.shifted_leading_zeros(self, digits: [Int], size: Int, from: Int) {
  require 0 <= size <= digits.size, every i in size..digits.size { digits[i] == 0 }
  claim @shifted_value(digits, from) == @shifted_value(digits[..size], from)

  if size < digits.size {
    @shifted_leading_zeros(digits[..digits.size - 1], size, from)
  }
}

pub proof fn Places.scale(self, digits: [Int], scaled: [Int], factor: Int) {
  require scaled.size == digits.size, every i, digit in digits { scaled[i] == factor * digit }
  claim @value(scaled) == factor * @value(digits)

  if digits.size > 0 {
    @scale(digits[..digits.size - 1], scaled[..digits.size - 1], factor)
  }
}

pub proof fn Places.moving_splices(self, digits: [Int], count: Int) {
  claim @moved_value(digits, count) == @shifted_value(from_place(digits, -count), max(count, 0))

  if digits.size > 0 { @moving_splices(digits[..digits.size - 1], count) }
}

pub proof fn moving_multiplies(base: Base, digits: [Int], count: Int) {
  spec places = Places.powers(base)

  require count >= 0

  claim places.moved_value(digits, count) == places.value(digits) * base.power(count)

  if digits.size == 0 { return }
  moving_multiplies(base, digits[..digits.size - 1], count)

  // The top digit's old place and its new one are powers of the base that are count apart.
  weight_is_power(base, digits.size - 1)
  weight_is_power(base, digits.size - 1 + count)
  power_of_sum(base, digits.size - 1, count)
}

pub proof fn weight_is_power(base: Base, place: Int) {
  claim Places.powers(base).weight(place) == base.power(place)

  if place > 0 { weight_is_power(base, place - 1) }
}

pub proof fn Places.weight_sign(self, place: Int) {
  require place >= 0
  claim (@weight(place) < 0) == (self is :powers(base) and base < 0 and place % 2 == 1)
}

// Where each place is worth at least twice the last, all the lower ones come to less than it does.
pub proof fn Places.below_next_place(self, columns: [Int], bound: Int) {
  require self is not :fibonacci, bound >= 0, every column in columns { -bound <= column <= bound }
  claim @value(columns).abs() <= bound * @weight(columns.size).abs()

  top = columns.last() else return
  place = columns.size - 1
  @below_next_place(columns[..place], bound)
  prove @weight(place + 1).abs() >= 2 * @weight(place).abs()
  prove (top * @weight(place)).abs() <= bound * @weight(place).abs()
}

// An amount that's worth more than twice the bound in the columns' top place outweighs them all.
pub proof fn Places.top_outweighs(self, columns: [Int], amount: Int, bound: Int) {
  spec place = columns.size - 1
  spec radix = @ratio(place)

  require self is not :fibonacci, bound >= 0, every column in columns { -bound <= column <= bound }

  claim if place >= 0 and (amount * radix).abs() > 2 * bound {
    @value(columns).abs() < (amount * @weight(columns.size)).abs()
  }

  top = columns.last() else return
  @below_next_place(columns[..place], bound)
  prove (top * @weight(place)).abs() <= bound * @weight(place).abs()
  prove (amount * @weight(columns.size)).abs() == (amount * radix).abs() * @weight(place).abs()
}

// Each digit is as large as it could be, since those below it come to less than its place is worth.
pub spec fn Places.is_greedy(self, digits: [Int]) -> Bool {
  every size in 0..digits.size + 1 { 0 <= @value(digits[..size]) < @weight(size) }
}

// If two greedy lists of one size have the same value, their top digits can't differ.
proof fn Places.greedy_digits_match(self, a: [Int], b: [Int]) {
  require a.size == b.size, @is_greedy(a), @is_greedy(b), @value(a) == @value(b)
  claim a == b

  if a.size == 0 { return }
  top = a.size - 1
  prove a[top] == b[top]
  @greedy_digits_match(a[..top], b[..top])
}

pub proof fn Places.weight_grows(self, low: Int, high: Int) {
  require 0 <= low <= high
  claim @weight(low).abs() <= @weight(high).abs()

  if low < high { @weight_grows(low, high - 1) }
}

proof fn Places.longer_is_larger(self, a: [Int], b: [Int]) {
  require self is not :powers(_), @is_greedy(a), @is_greedy(b), b.last() != 0, a.size < b.size
  claim @value(a) < @value(b)

  top = b.size - 1
  @weight_grows(a.size, top)
}

pub proof fn Places.greedy_is_unique(self, a: [Int], b: [Int]) {
  require self is not :powers(_), @is_greedy(a), @is_greedy(b), a.last() != 0, b.last() != 0
  require @value(a) == @value(b)
  claim a == b

  if a.size < b.size { @longer_is_larger(a, b) }
  if b.size < a.size { @longer_is_larger(b, a) }
  @greedy_digits_match(a, b)
}

// In a base, the lowest digit can be taken off as well as the highest.
pub proof fn lowest_digit(base: Base, digits: [Int]) {
  require digits.size > 0
  claim Places.powers(base).value(digits)
    == digits[0] + base * Places.powers(base).value(digits[1..])

  if digits.size > 1 { lowest_digit(base, digits[..digits.size - 1]) }
}

// These are plain_digits, apart from any leading zeros. It's is_greedy for a number of either sign
// and places of either sign.
pub spec fn Places.is_plain(self, digits: [Int], sign: Int) -> Bool {
  (sign == 1 or sign == -1) and every size in 0..digits.size + 1 {
    0 <= sign * @value(digits[..size]) < @weight(size).abs()
  }
}

pub proof fn divides_exactly(number: Int, sign: Int, weight: Int, quotient: Int, remainder: Int) {
  require sign == 1 or sign == -1, number == remainder + quotient * weight
  require 0 <= sign * remainder < weight.abs(), sign * number >= 0
  claim number / weight == quotient, number % weight == remainder
  claim quotient == 0 or number.abs() >= weight.abs()
}

proof fn Places.shares_out(self, digits: [Int], sign: Int) {
  require @is_plain(digits, sign)
  claim @shared_out(@value(digits), digits.size) == digits

  top = digits.last() else return
  lower = digits[..digits.size - 1]
  divides_exactly(@value(digits), sign, @weight(lower.size), top, @value(lower))
  @shares_out(lower, sign)
}

proof fn Places.finds_first_above(self, number: Int, from: Int, size: Int) {
  require 0 <= from <= size, number.abs() < @weight(size).abs()
  require size == 0 or @weight(size - 1).abs() <= number.abs()
  claim @first_above(number, from) == size
  decreases size - from

  if from == size { return }
  @weight_grows(from, size - 1)
  @finds_first_above(number, from + 1, size)
}

pub proof fn Places.plain_is_unique(self, digits: [Int], sign: Int) {
  require @is_plain(digits, sign), digits.last() != 0
  claim digits == @plain_digits(@value(digits))

  @shares_out(digits, sign)
  @finds_first_above(@value(digits), 0, digits.size)
}
