// The terms that the claims in bases.stet are written in. They're never compiled.

part of bases

// The sum of each digit times the worth of its place.
pub spec fn System.value(self, digits: [Int]) -> Int { @places().value(digits) }

pub spec fn System.is_standard(self, digits: [Int]) -> Bool {
  match @kind {
    :radix(set) => set.is_standard(digits)
    :spare(set) => sparsest.is_standard(set.base, set.digits, digits)
    :non_adjacent(width) => sparsest.is_standard(2, non_adjacent.digit_set(width), digits)
    :factorial => factorial.is_standard(digits) or factorial.is_standard(negated(digits))
    :fibonacci => fibonacci.is_standard(digits) or fibonacci.is_standard(negated(digits))
  }
}

// Some list of the system's digits is worth the number.
pub spec fn System.is_writable(self, number: Int) -> Bool {
  match @kind {
    :radix(set) => set.can_write(number)
    :spare(set) => gaps.can_write(set.base, set.digits, number)
    :non_adjacent(_) | :factorial | :fibonacci => true
  }
}

pub spec fn System.writes_everything(self) -> Bool {
  every number: Whole { @is_writable(number.value) }
}

pub spec fn System.has_base(self, base: Int) -> Bool { @places() is :powers(own) and own == base }

// The system has this base, and a digit for each remainder, counting up from the lowest.
pub spec fn System.is_run(self, base: Int, lowest: Int) -> Bool {
  @kind is :radix(set) and @has_base(base) and set.is_run(lowest)
}

// The system has base 2, with 0 and every odd digit nearer zero than 2^(width - 1).
pub spec fn System.is_non_adjacent(self, width: Int) -> Bool {
  @kind is :non_adjacent(own) and own == width
}

// The system has this base, and just these digits.
pub spec fn System.is_made_of(self, base: Int, digits: [Int]) -> Bool {
  @has_base(base) and every digit: Whole { @has_digit(digit.value) == digits.has(digit.value) }
}

// The system has a base, and this is one of its digits.
pub spec fn System.has_digit(self, digit: Int) -> Bool {
  match @kind {
    :radix(set) => set.has(digit)
    :spare(set) => set.digits.has(digit)
    :non_adjacent(width) => non_adjacent.is_digit(width, digit)
    :factorial | :fibonacci => false
  }
}

// Some list of these digits is worth the number in this base.
pub spec fn can_be_written(base: Int, digits: [Int], number: Int) -> Bool {
  is_base(base) and gaps.can_write(base, digits, number)
}

pub spec fn is_complete(base: Int, digits: [Int]) -> Bool {
  every number: Whole { can_be_written(base, digits, number.value) }
}

// It's the first of 0, 1, -1, 2, -2, … that these digits can't write.
pub spec fn is_first_gap(base: Int, digits: [Int], gap: Int) -> Bool {
  not can_be_written(base, digits, gap)
    and (every nearer in 1 - gap.abs()..gap.abs() { can_be_written(base, digits, nearer) })
    and (gap > 0 or can_be_written(base, digits, -gap))
}

pub spec fn is_base(base: Int) -> Bool { 2 <= base.abs() <= 2_147_483_647 }

pub spec fn are_small(digits: [Int], max_digit: Int) -> Bool {
  every digit in digits { digit.abs() <= max_digit }
}

pub spec fn any_clash(base: Int, digits: [Int]) -> Bool {
  any a in digits {
    any b in digits { is_clash(base, a, b) }
  }
}

// The reason for refusing this base and these digits is a true one.
pub spec fn is_true_of(reason: BadSystem, base: Int, digits: [Int], max_digit: Int) -> Bool {
  match reason {
    :base_out_of_range(named) => named == base and not is_base(base)
    :base_not_negative(_) | :base_not_odd(_) | :width_out_of_range(_) => false
    :digit_too_large(digit) => digits.has(digit) and digit.abs() > max_digit
    :cannot_write(number) => is_base(base) and is_first_gap(base, digits, number)
    :same_remainder(a, b) => digits.has(a) and digits.has(b) and is_clash(base, a, b)
  }
}

pub spec fn Numeral.value(self) -> Int { @system.value(@digits) }

// What the digits are worth once each has moved by the count.
pub spec fn Numeral.moved_value(self, count: Int) -> Int {
  @system.places().moved_value(@digits, count)
}

pub spec fn Numeral.spells(self, system: System, number: Int) -> Bool {
  identical(@system, system) and @value() == number
}

// The digits that this numeral brings to a sum or a product that's worked out in these places.
spec fn Numeral.row_in(self, places: Places) -> [Int] {
  if places == @system.places() { @digits } else { places.plain_digits(@value()) }
}

// Each of this numeral's digits, plus the factor times the other's in that place.
pub spec fn Numeral.digit_sums(self, other: Numeral, factor: Int) -> [Int] {
  row = other.row_in(@system.places())
  range_list(0, max(@digits.size, row.size)).map(i => held(@digits, i) + factor * held(row, i))
}

// Each column adds up what the rows of the long multiplication have in that place. That leaves out
// a factorial product with billions of rows, whose columns are tidied along the way so that they
// fit.
pub spec fn Numeral.multiplies_out(self, other: Numeral, columns: [Int]) -> Bool {
  places = @system.places()
  row = other.row_in(places)
  (places is :factorials and row.size > 1 << 32)
    or product.is_long_product(places, columns, @digits, row)
}

// The working has just these columns, and zeros above them as far as its result goes.
pub spec fn Working.starts_from(self, columns: [Int]) -> Bool {
  is_padded(@columns, columns) and @columns.size == max(columns.size, @result.digits.size)
}

// The two have the same digits from this place upward.
pub spec fn Numeral.agrees_from(self, other: Numeral, place: Int) -> Bool {
  from_place(@digits, place) == from_place(other.digits, place)
}

// The digits without their leading zeros.
pub spec fn trimmed(digits: [Int]) -> [Int] {
  if digits.last() == 0 { trimmed(digits[..digits.size - 1]) } else { digits }
}

spec fn negated(digits: [Int]) -> [Int] { digits.map(digit => -digit) }

spec fn is_padded(columns: [Int], digits: [Int]) -> Bool {
  digits.is_prefix_of(columns) and every place in digits.size..columns.size { columns[place] == 0 }
}
