// What each place is worth, and so what number a list of digits stands for.
//
// Every list in this package starts at the lowest place. A list of "columns" is one whose digits
// may be overfull or negative. Columns are i128s, so that a product's have room.

import big
import ./window { with_window }

part proofs/places

pub type Base = Int where (it <= -2 or it >= 2) and -i32.max_value() <= it <= i32.max_value()

pub type Places = powers(Base) | factorials | fibonacci

// The places are worth 1, b, b², … or 1, 2, 6, 24, … or 1, 2, 3, 5, 8, … The Fibonacci rule also
// reaches down to place -1, which is worth 1.
pub spec fn Places.weight(self, place: Int) -> Int {
  claim result != 0, result.abs() > place
  claim if self is not :powers(_) { result >= 1 }

  if place <= 0 { return 1 }

  match self {
    :powers(base) => base * @weight(place - 1)
    :factorials => (place + 1) * @weight(place - 1)
    :fibonacci => @weight(place - 1) + @weight(place - 2)
  }
}

// The sum of each digit times the worth of its place.
pub spec fn Places.value(self, digits: [Int]) -> Int {
  top = digits.last() else return 0
  @value(digits[..digits.size - 1]) + top * @weight(digits.size - 1)
}

// The same, if the lowest digit is in the given place.
pub spec fn Places.shifted_value(self, digits: [Int], from: Int) -> Int {
  claim if from == 0 { result == @value(digits) }

  top = digits.last() else return 0
  @shifted_value(digits[..digits.size - 1], from) + top * @weight(from + digits.size - 1)
}

// The same, if each digit moves up by the count, and those that end below place 0 are left out.
pub spec fn Places.moved_value(self, digits: [Int], count: Int) -> Int {
  top = digits.last() else return 0
  place = digits.size - 1 + count
  @moved_value(digits[..digits.size - 1], count) + if place < 0 { 0 } else { top * @weight(place) }
}

// What a list has from a place upward.
pub spec fn from_place(list: [Int], place: Int) -> [Int] { list[min(max(place, 0), list.size)..] }

// What a list has in a place, which is 0 outside it.
pub spec fn held(list: [Int], place: Int) -> Int { list.get(place) else 0 }

// No column is ever further from zero than this, which leaves room in an i128 to carry it.
pub const max_column: i128 = 1 << 120

pub spec fn is_within(columns: [Int], bound: Int) -> Bool {
  every column in columns { -bound <= column <= bound }
}

// No digit is further from zero than a standard one in its place could be.
pub spec fn Places.is_small(self, digits: [Int]) -> Bool {
  match self {
    :powers(_) => is_within(digits, 1 << 31)
    :factorials => every place, digit in digits { -(place + 1) <= digit <= place + 1 }
    :fibonacci => is_within(digits, 1)
  }
}

// What each place gets if, from the top down, it takes as much of the number as fits.
pub spec fn Places.plain_digits(self, number: Int) -> [Int] {
  @shared_out(number, @first_above(number, 0))
}

spec fn Places.shared_out(self, number: Int, size: Int) -> [Int] {
  if size <= 0 { return [] }
  @shared_out(number % @weight(size - 1), size - 1) + [number / @weight(size - 1)]
}

// The first place, from this one up, that's too large for the number.
spec fn Places.first_above(self, number: Int, from: Int) -> Int {
  decreases number.abs() - from

  if @weight(from).abs() > number.abs() { from } else { @first_above(number, from + 1) }
}

// An integer and a list with no limit on their size, for claims about all of them.
pub spec data Whole { value: Int }
pub spec data Spelling { digits: List<Int> }

// How many of this place make one of the next. Fibonacci places have no such whole number.
pub fn Places.radix(self, place: Size) -> Int {
  require self is not :fibonacci
  claim result == @ratio(place), @weight(place + 1) == result * @weight(place)

  if self is :powers(base) { base } else { place + 2 }
}

// The same for proofs, whose places have no limit.
pub spec fn Places.ratio(self, place: Int) -> Int {
  if self is :powers(base) { base } else { place + 2 }
}

// Converting a place at a time takes the square of the length. Long big integers multiply and
// divide much faster than that, so a number with more places than this is converted in two halves.
const max_unsplit_places = 1024

// How many more times a number may be split, which bounds the stack. No number needs them all.
type Splits = Int where 0 <= it <= max_splits

const max_splits = 64

// How many of one place make one of the place that's count above it.
fn Places.span(self, from: Size, count: Size, splits: Splits = max_splits) -> big.Integer {
  proved require self is not :fibonacci, from + count <= 1 << 56
  claim result.value() == @ratio_across(from, count), result.value() != 0
  decreases splits

  if self is :powers(base) {
    proof span_is_power(base, from, count)
    return big.Integer.from_int(base).pow(count)
  }

  if count > 32 and splits > 0 {
    half = count / 2
    proof @spans_join(from, half, count - half)
    return @span(from, half, splits - 1).mul(@span(from + half, count - half, splits - 1))
  }

  var product = big.Integer.from_int(1)
  for place in from..from + count { product = product.mul_int(@radix(place)) }

  product
}

pub fn Places.evaluate(self, columns: [i128]) -> big.Integer {
  claim result.value() == @value(columns)

  if self is :fibonacci {
    evaluate_fibonacci(columns, max_splits).worth
  } else {
    @evaluate_from(columns, 0, max_splits)
  }
}

// What columns that start at this place are worth, in units of it.
fn Places.evaluate_from(self, columns: [i128], from: Size, splits: Splits) -> big.Integer {
  proved require self is not :fibonacci, from + columns.size <= 1 << 56
  claim result.value() * @weight(from) == @shifted_value(columns, from)
  decreases splits

  if columns.size > max_unsplit_places and splits > 0 {
    half = columns.size / 2
    low = @evaluate_from(columns[..half], from, splits - 1)
    high = @evaluate_from(columns[half..], from + half, splits - 1)
    proof @halves_add_up(columns, from, half)
    proof @span_leads_up(from, half)
    return high.mul(@span(from, half)).add(low)
  }

  var total = big.Integer.from_int(0)
  for at, column in reverse columns {
    invariant total.value() * @weight(from + at) + @shifted_value(columns[..at], from)
      == @shifted_value(columns, from)

    total = plus(total.mul_int(@radix(from + at)), column)
  }

  total
}

// Most columns fit an Int, which is quicker to add.
fn plus(number: big.Integer, column: i128) -> big.Integer {
  claim result.value() == number.value() + column

  if Int.of(column) is some(small) {
    number.add_int(small)
  } else {
    number.add(big.Integer.from_i128(column))
  }
}

// What Fibonacci columns are worth, and what they would be one place lower. Between them, the two
// give what they're worth in any higher place.
data Pair { worth: big.Integer, lowered: big.Integer }

spec fn Pair.is_of(self, columns: [Int], from: Int) -> Bool {
  @worth.value() == Places.fibonacci.shifted_value(columns, from)
    and @lowered.value() == Places.fibonacci.shifted_value(columns, from - 1)
}

spec fn Pair.is_place(self, place: Int) -> Bool {
  @worth.value() == Places.fibonacci.weight(place)
    and @lowered.value() == Places.fibonacci.weight(place - 1)
}

// Moves the columns up by one more than the place whose pair is given.
fn Pair.raised_above(self, place: Pair) -> Pair {
  two_below = place.worth.sub(place.lowered)
  Pair {
    worth: @worth.mul(place.worth).add(@lowered.mul(place.lowered)),
    lowered: @worth.mul(place.lowered).add(@lowered.mul(two_below)),
  }
}

// The pair for a lone 1 in this place.
fn place_pair(place: Size, splits: Splits = max_splits) -> Pair {
  claim result.is_place(place)
  decreases splits

  var pair = Pair { worth: big.Integer.from_int(1), lowered: big.Integer.from_int(1) }, reached = 0
  if place > 32 and splits > 0 {
    half = (place - 1) / 2
    lower = place_pair(half, splits - 1)
    proof place_moves_up(half, half)
    (pair, reached) = (lower.raised_above(lower), 2 * half + 1)
  }

  for at in reached..place {
    invariant pair.is_place(at)

    pair = Pair { worth: pair.worth.add(pair.lowered), lowered: pair.worth }
  }

  pair
}

fn evaluate_fibonacci(columns: [i128], splits: Splits) -> Pair {
  claim result.is_of(columns, 0)
  decreases splits

  if columns.size > max_unsplit_places and splits > 0 {
    half = columns.size / 2
    low = evaluate_fibonacci(columns[..half], splits - 1)
    high = evaluate_fibonacci(columns[half..], splits - 1).raised_above(place_pair(half - 1))
    proof columns_move_up(columns[half..], half - 1)
    proof Places.fibonacci.halves_add_up(columns, 0, half)
    proof Places.fibonacci.halves_add_up(columns, -1, half)
    return Pair { worth: high.worth.add(low.worth), lowered: high.lowered.add(low.lowered) }
  }

  // This works downward, trading what each place holds for as much in each of the two below it.
  var here = big.Integer.from_int(0), below = big.Integer.from_int(0)
  for place, column in reverse columns {
    invariant with_window(columns[..place], here.value(), below.value())
      == Places.fibonacci.value(columns)
    invariant Places.fibonacci.shifted_value(columns[..place], -1)
        + here.value() * Places.fibonacci.weight(place - 1)
        + below.value() * (Places.fibonacci.weight(place) - Places.fibonacci.weight(place - 1))
      == Places.fibonacci.shifted_value(columns, -1)

    (here, below) = (plus(here.add(below), column), here)
  }

  Pair { worth: here.add(below), lowered: here }
}

// Returns small columns that are worth the number. They still need tidying.
pub fn Places.spread(self, number: big.Integer) -> List<i128> {
  claim @value(result) == number.value(), result == @plain_digits(number.value()), @is_small(result)

  if self is :fibonacci { return spread_fibonacci(number) }

  spec sign = if number.value() < 0 { -1 } else { 1 }
  var columns = List<i128>()
  @spread_above(edit columns, number, proof_only(sign), max_splits)
  proof @plain_is_unique(columns, sign)
  columns
}

// A number with more bits than this is divided in two before it's spread.
const max_unsplit_bits = 512

// Adds the digits of a number that's in units of the place just above the columns.
fn Places.spread_above(
  self,
  edit columns: List<i128>,
  number: big.Integer,
  sign: ProofOnly<Int>,
  splits: Splits,
) {
  spec whole = @value(old columns) + number.value() * @weight((old columns).size)
  proved require self is not :fibonacci, @is_plain(columns, sign), @is_small(columns)
  proved require sign * number.value() * @weight(columns.size) >= 0
  claim @value(columns) == whole, @is_plain(columns, sign), @is_small(columns)
  claim if number.value() == 0 {
    columns == old columns
  } else {
    columns.size > (old columns).size and columns.last() != 0
  }

  decreases splits

  bits = number.magnitude.bit_length()
  if bits > max_unsplit_bits and splits > 0 {
    // These places hold up to half of the bits.
    count = bits / 2 / (@radix(columns.size + bits).abs() - 1).bit_width()
    end = columns.size + count
    division = number.div_rem_truncated(@span(columns.size, count)) else panic("a span is never 0")
    proof @divides_at(
      columns,
      sign,
      count,
      number.value(),
      division.quotient.value(),
      division.remainder.value(),
    )
    @spread_above(edit columns, division.remainder, sign, splits - 1)
    if division.quotient.is_zero() { return }

    spec lower = columns
    columns.grow_to(end, 0)
    proof @padding_stays_plain(lower, columns, sign, end)
    @spread_above(edit columns, division.quotient, sign, splits - 1)
    return
  }

  var rest = number
  while not rest.is_zero() {
    invariant @value(columns) + rest.value() * @weight(columns.size) == whole

    // Division rounds toward zero, so no part of the number has the other sign.
    invariant @is_plain(columns, sign), sign * rest.value() * @weight(columns.size) >= 0
    invariant if columns.size == (old columns).size {
      columns == old columns and rest.value() == number.value()
    } else {
      number.value() != 0 and (rest.value() != 0 or columns.last() != 0)
    }

    decreases rest.value().abs()

    radix = big.Integer.from_int(@radix(columns.size))
    division = rest.div_rem_truncated(radix) else panic("a radix is never 0")
    proof @stays_plain(
      columns,
      sign,
      rest.value(),
      division.quotient.value(),
      division.remainder.value(),
    )
    columns.push(division.remainder.to_i128() else panic("a remainder is less than its radix"))
    proof quotient_shrinks(
      rest.value(),
      radix.value(),
      division.quotient.value(),
      division.remainder.value(),
    )
    rest = division.quotient
  }
}

// Climbs to a place that's worth more than the number, and takes each that fits on the way down.
fn spread_fibonacci(number: big.Integer) -> List<i128> {
  spec places = Places.fibonacci
  claim places.value(result) == number.value(), result == places.plain_digits(number.value())
  claim is_within(result, 1)

  sign = if number.negative { -1 } else { 1 }
  var rest = number.abs(), columns = List<i128>()
  var weight = big.Integer.from_int(1), below = big.Integer.from_int(1)
  while weight.compare(rest) <= 0 {
    invariant weight.value() == places.weight(columns.size)
    invariant below.value() == places.weight(columns.size - 1)
    invariant places.value(columns) == 0, every column in columns { column == 0 }
    invariant places.first_above(number.value(), columns.size)
      == places.first_above(number.value(), 0)
    decreases rest.value() + 1 - weight.value()

    (weight, below) = (weight.add(below), weight)
    columns.push(0)
  }

  for place in reverse 0..columns.size {
    invariant weight.value() == places.weight(place), below.value() == places.weight(place - 1)
    invariant 0 <= rest.value() < weight.value()
    invariant places.value(columns) + sign * rest.value() == number.value()
    invariant places.shared_out(sign * rest.value(), place) + columns[place..]
      == places.plain_digits(number.value())

    proof places.change_digit(columns, place, sign)
    proof fits_once(rest.value(), sign, places.weight(place))
    (weight, below) = (below, weight.sub(below))
    if weight.compare(rest) <= 0 {
      rest = rest.sub(weight)
      columns[place] = sign
    }
  }

  columns
}
