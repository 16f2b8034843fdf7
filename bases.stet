// Integers in negative bases, signed digits, factorial places and Fibonacci places.
//
// Pick a System, and make Numerals in it. A list of digits always starts at the lowest place, so
// that digits[i] is place i.
//
// This file has every call that a user can make. The private steps behind them are in
// src/internals.stet, and the terms that their claims use are defined in src/terms.stet.

pub module

import big
import ./src/carries
import ./src/columns { add_row, drop_leading_zeros, scaled }
import ./src/comparison { Extent }
import ./src/digit_set { Clash, DigitSet, is_clash }
import ./src/factorial
import ./src/fibonacci
import ./src/fingerprint
import ./src/from_big { spread }
import ./src/gaps
import ./src/non_adjacent { Width, max_width }
import ./src/notation
import ./src/places { Base, Places, Whole, from_place, held, is_within, max_column }
import ./src/product
import ./src/search
import ./src/sign { sign_of }
import ./src/spare_set { SpareSet }
import ./src/sparsest
import ./src/to_big { evaluate }
import ./src/working_table

part src/internals, src/terms, src/proofs/bases

must terminate
must not panic

// A way of writing integers, in which none has more than one standard spelling.
pub type System {
  fingerprint: u64,  // The order of these fields matters: see src/fingerprint.stet.
  kind: Kind,
}
  claim @fingerprint == @kind.fingerprint()

System is Equal

// Why a base, a digit set or a width was refused.
pub type BadSystem =
  | base_out_of_range(Int)
  | base_not_negative(Int)
  | base_not_odd(Int)
  | digit_too_large(Int)
  | cannot_write(Int)
  | same_remainder(Int, Int)
  | width_out_of_range(Int)

BadSystem is Shown {
  fn text(self) -> Text {
    match self {
      :base_out_of_range(base) => "base {base} isn't from 2 to {i32.max_value()}, or minus that"
      :base_not_negative(base) => "base {base} isn't negative"
      :base_not_odd(base) => "base {base} is even, so its digits can't be balanced"
      :digit_too_large(digit) => "the digit {digit} is further from zero than max_digit"
      :cannot_write(number) => "these digits can't write {number}"
      :same_remainder(a, b) => "the digits {a} and {b} differ by a multiple of the base"
      :width_out_of_range(width) => "width {width} isn't from 2 to {max_width}"
    }
  }
}

// A number that the system has no spelling for. Only a partial or partial_sparse one has any.
pub data Unwritable { number: big.Integer }

Unwritable is Shown {
  fn text(self) -> Text { "these digits can't write {@number}" }
}

// Digits that aren't a standard spelling, although System.tidy may turn them into one.
pub data NotStandard {}

NotStandard is Shown {
  fn text(self) -> Text { "these digits aren't in the system's standard form" }
}

// A count of places that's above max_shift.
pub data ShiftTooLarge { count: Int }

ShiftTooLarge is Shown {
  fn text(self) -> Text {
    "can't shift up by {@count} places, since the most is {max_shift}"
  }
}

// Text that isn't a list of digits. Its offset is the byte where it goes wrong.
pub type Unreadable = notation.Unreadable

// Checking a digit set visits every integer up to twice its largest digit, and a carry may do so
// before it repeats. Raise max_digit if you can spare the time and memory for that.
pub const default_max_digit: i32 = 1_000_000

// With spare digits, each place may have about as many carries to try as its digits span.
pub const default_max_sparse_digit: i32 = 1_000

// The most places that one shift may move digits up. They may move down by any number.
pub const max_shift = 1_000_000

// Making a system.

// A base of -2 or less, with the digits from 0 up. System.negative(-2) is negabinary.
pub fn System.negative(base: Int) -> System fails BadSystem {
  claim succeeds == (-i32.max_value() <= base <= -2)
  claim if succeeds { result.writes_everything() and result.is_run(base, 0) }
  claim if fails BadSystem(reason) {
    reason == if base >= 0 { :base_not_negative(base) } else { :base_out_of_range(base) }
  }

  if base >= 0 { fail :base_not_negative(base) }
  set = DigitSet.run(checked_base(base), 0)
  proof set.writes_everything(0)
  System.of_kind(:radix(set))
}

// An odd base, with as many digits below 0 as above. System.balanced(3) has -1, 0 and 1.
pub fn System.balanced(base: Int) -> System fails BadSystem {
  spec half = max(base, -base) / 2
  claim succeeds
    == (base % 2 != 0 and (3 <= base <= i32.max_value() or 3 <= -base <= i32.max_value()))
  claim if succeeds { result.writes_everything() and result.is_run(base, -half) }
  claim if fails BadSystem(reason) {
    reason == if is_base(base) { :base_not_odd(base) } else { :base_out_of_range(base) }
  }

  checked = checked_base(base)
  if base % 2 == 0 { fail :base_not_odd(base) }
  set = DigitSet.run(checked, i32(-(base.abs() / 2)))
  proof set.writes_everything(-(base.abs() / 2))
  System.of_kind(:radix(set))
}

// Base 2 with 0 and every odd digit nearer zero than 2^(width - 1), for a width from 2 to 8. Any
// width places in a row have at most one nonzero digit.
pub fn System.non_adjacent(width: Int) -> System fails BadSystem {
  claim succeeds == (2 <= width <= 8)
  claim if succeeds { result.writes_everything() and result.is_non_adjacent(width) }
  claim if fails BadSystem(reason) { reason == :width_out_of_range(width) }

  System.of_kind(:non_adjacent(Width.of(width) else fail :width_out_of_range(width)))
}

// Places worth 1, 2, 6, 24, … that hold up to 1, 2, 3, 4, … A negative number's digits are negated.
pub fn System.factorial() -> System {
  claim result.writes_everything(), result.places() is :factorials

  System.of_kind(:factorial)
}

// Places worth 1, 2, 3, 5, 8, … that hold 0 or 1, with no two 1s together. A negative number's
// digits are negated.
pub fn System.fibonacci() -> System {
  claim result.writes_everything(), result.places() is :fibonacci

  System.of_kind(:fibonacci)
}

// Your own base and digits, which have to write every integer. If they don't, this fails with
// :cannot_write and the number that find_unwritable gives.
pub fn System.custom(base: Int, digits: [Int], max_digit: i32 = default_max_digit) -> System
    fails BadSystem {
  spec is_in_range = is_base(base) and are_small(digits, max_digit)
  claim succeeds == (is_in_range and is_complete(base, digits) and not any_clash(base, digits))
  claim if succeeds {
    result.writes_everything() and result.is_made_of(base, digits)
  }

  claim if is_in_range and not is_complete(base, digits) { fails :cannot_write(_) }
  claim if fails BadSystem(reason) { is_true_of(reason, base, digits, max_digit) }

  if find_unwritable(base, digits, max_digit) is some(number) { fail :cannot_write(number) }
  System.partial(base, digits, max_digit)
}

// Your own base and digits, which needn't write every integer, as 0 to 9 in base 10 don't. A call
// whose answer they can't write fails with Unwritable.
pub fn System.partial(base: Int, digits: [Int], max_digit: i32 = default_max_digit) -> System
    fails BadSystem {
  claim succeeds == (is_base(base) and are_small(digits, max_digit) and not any_clash(base, digits))
  claim if succeeds { result.is_made_of(base, digits) }
  claim if fails BadSystem(reason) { is_true_of(reason, base, digits, max_digit) }

  // Two digits with the same remainder would leave a column a choice of which to keep.
  set = DigitSet.listed(checked_base(base), checked_digits(digits, max_digit)) catch Clash(clash) {
    fail :same_remainder(clash.first, clash.second)
  }

  System.of_kind(:radix(set))
}

// As custom, but the set may have spare digits, as base 2 with -1, 0 and 1 does. A number's
// standard spelling is then the one with the fewest nonzero digits, and README.md says how ties are
// settled.
pub fn System.sparse(base: Int, digits: [Int], max_digit: i32 = default_max_sparse_digit) -> System
    fails BadSystem {
  spec is_in_range = is_base(base) and are_small(digits, max_digit)
  claim succeeds == (is_in_range and is_complete(base, digits))
  claim if succeeds {
    result.writes_everything() and result.is_made_of(base, digits)
  }

  claim if is_in_range and not is_complete(base, digits) { fails :cannot_write(_) }
  claim if fails BadSystem(reason) { is_true_of(reason, base, digits, max_digit) }

  if find_unwritable(base, digits, max_digit) is some(number) { fail :cannot_write(number) }
  System.partial_sparse(base, digits, max_digit)
}

// As partial, but the set may have spare digits.
pub fn System.partial_sparse(
  base: Int,
  digits: [Int],
  max_digit: i32 = default_max_sparse_digit,
) -> System fails BadSystem {
  claim succeeds == (is_base(base) and are_small(digits, max_digit))
  claim if succeeds { result.is_made_of(base, digits) }
  claim if fails BadSystem(reason) { is_true_of(reason, base, digits, max_digit) }

  (checked, listed) = (checked_base(base), checked_digits(digits, max_digit))
  set = DigitSet.listed(checked, listed) catch Clash(_) {
    return System.of_kind(:spare(SpareSet(checked, listed)))
  }

  System.of_kind(:radix(set))
}

// Returns the integer nearest zero that the digits can't write, or none if they write them all. Of
// two that are as near, it's the positive one.
pub fn find_unwritable(base: Int, digits: [Int], max_digit: i32 = default_max_digit) -> Int?
    fails BadSystem {
  claim succeeds == (is_base(base) and are_small(digits, max_digit))
  claim if succeeds {
    if result is some(gap) { is_first_gap(base, digits, gap) } else { is_complete(base, digits) }
  }

  claim if fails BadSystem(reason) { is_true_of(reason, base, digits, max_digit) }

  gaps.nearest_gap(checked_base(base), checked_digits(digits, max_digit))
}

// Writing a number in a system.

// The standard spelling of an Int.
pub fn System.from_int(self, number: Int) -> Numeral fails Unwritable {
  claim succeeds == @is_writable(number)
  claim if succeeds { result.spells(self, number) }
  claim if fails Unwritable(e) { e.number.value() == number }

  @spell([number])
}

// The standard spelling of an integer of any size.
pub fn System.from_big(self, number: big.Integer) -> Numeral fails Unwritable {
  claim succeeds == @is_writable(number.value())
  claim if succeeds { result.spells(self, number.value()) }
  claim if fails Unwritable(e) { e.number.value() == number.value() }

  @spell(spread(@places(), number))
}

// Takes digits that are already standard, apart from any leading zeros.
pub fn System.from_digits(self, digits: [Int]) -> Numeral fails NotStandard {
  claim succeeds == @is_standard(trimmed(digits))
  claim if succeeds {
    result.spells(self, @value(digits)) and result.digits == trimmed(digits)
  }

  var columns = widened(digits)
  drop_leading_zeros(edit columns)
  proof trims_to(digits, columns)
  standard = @standard_digits(columns)
  proof if @is_standard(columns) and standard is some(found) { @standard_is_unique(found, columns) }

  if standard != columns { fail NotStandard {} }
  @numeral(digits[..columns.size])
}

// Reads a standard spelling, as a Numeral prints it.
pub fn System.parse(self, text: Str) -> Numeral fails Unreadable | NotStandard {
  claim if read_digits(text) returns digits {
    if @is_standard(trimmed(digits)) {
      succeeds and result.spells(self, @value(digits))
    } else {
      fails NotStandard(_)
    }
  } else {
    fails Unreadable(_)
  }

  @from_digits(read_digits(text))
}

// Reads any digits, such as "1(-1)(25)", for System.tidy. The text starts at the highest place, and
// the list at the lowest. A minus sign in front negates every digit.
pub fn read_digits(text: Str) -> List<Int> fails Unreadable { notation.read(text) }

// Carries digits of any size or sign into standard form.
pub fn System.tidy(self, digits: [Int]) -> Working fails Unwritable {
  claim succeeds == @is_writable(@value(digits))
  claim if succeeds { result.result.spells(self, @value(digits)) }
  claim if succeeds { result.starts_from(digits) }
  claim if fails Unwritable(e) { e.number.value() == @value(digits) }

  @work_out(widened(digits))
}

// Whether the number has a spelling. Only a partial or partial_sparse system ever says no.
pub fn System.can_write(self, number: big.Integer) -> Bool {
  claim result == @is_writable(number.value())

  @standard_digits(spread(@places(), number)) is not none
}

// Reading, converting and comparing numerals.

// An integer in its standard spelling, which for zero has no digits. Two numerals are == if they
// have the same system and the same value.
pub type Numeral {
  fingerprint: u64,  // The order of these fields matters: see src/fingerprint.stet.
  pub readonly digits: List<Int>,
  pub readonly system: System,
}
  claim @system.is_standard(@digits), @system.places().is_small(@digits)
  claim @fingerprint == @system.fingerprint

Numeral is Equal

// The highest place comes first, and a digit outside 0 to 9 is in parentheses, as in 1(-1)0.
Numeral is Shown {
  fn text(self) -> Text {
    has_sign = @system.places() is not :powers(_) and @sign() < 0
    if has_sign {
      "-{notation.write(@digits.map(digit => -digit))}"
    } else {
      notation.write(@digits)
    }
  }
}

// What the digits are worth.
pub fn Numeral.to_big(self) -> big.Integer {
  claim result.value() == @value()

  evaluate(@system.places(), widened(@digits))
}

// Returns none if the number doesn't fit.
pub fn Numeral.to_int(self) -> Int? {
  claim if result is some(n) {
    n == @value()
  } else {
    not Int.min_value() <= @value() <= Int.max_value()
  }

  // Converting a long number is slower than comparing it, so one that won't fit is ruled out first.
  if @compare_int(Int.min_value()) < 0 or @compare_int(Int.max_value()) > 0 { return none }
  @to_big().to_int()
}

// The same number in another system.
pub fn Numeral.convert(self, system: System) -> Numeral fails Unwritable {
  claim succeeds == system.is_writable(@value())
  claim if succeeds { result.spells(system, @value()) }
  claim if fails Unwritable(e) { e.number.value() == @value() }

  system.spell(@columns_in(system.places()))
}

// Returns -1, 0 or 1, as this number is less than, equal to or greater than the other.
pub fn Numeral.compare(self, other: Numeral) -> Int {
  claim result == (@value() - other.value()).sign()

  match comparison.quickest_way(@extent(), other.extent()) {
    :in_first_places => sign_of(@system.places(), @columns_plus(other, -1))
    :in_second_places => -sign_of(other.system.places(), other.columns_plus(self, -1))
    :as_big_integers => @to_big().compare(other.to_big())
  }
}

// Returns -1, 0 or 1, as this number is negative, zero or positive.
pub fn Numeral.sign(self) -> Int {
  claim result == @value().sign()

  sign_of(@system.places(), widened(@digits))
}

// Arithmetic.

// An answer, and how it was reached. In each place, the result's digit is the column, plus the
// carry into that place, less what the place paid for carries above it:
// - In base b, a carry of 1 costs b in the place below.
// - In factorial places, a carry of 1 into place i costs i + 1 in the place below.
// - In Fibonacci places, it costs 1 in each of the two places below, or 2 in place 0 if it goes
//   into place 1. Carries there go both ways, and each is the net amount.
// A negative carry is a borrow. The two lists have the same size, and cover all of the result.
pub type Working {
  pub readonly columns: List<i128>,
  pub readonly carries: List<i128>,
  pub readonly result: Numeral,
}
  claim carries.explain(@result.system.places(), @columns, @carries, @result.digits)

// A table with the highest place on the left, and blanks where nothing was carried.
Working is Shown {
  fn text(self) -> Text { working_table.write(@columns, @carries, @result.digits) }
}

// Arithmetic answers in this numeral's system. If the other's places differ, it's first spread over
// this one's.
pub fn Numeral.add(self, other: Numeral) -> Working fails Unwritable {
  claim succeeds == @system.is_writable(@value() + other.value())
  claim if succeeds { result.result.spells(@system, @value() + other.value()) }
  claim if succeeds { result.starts_from(@digit_sums(other, 1)) }
  claim if fails Unwritable(e) { e.number.value() == @value() + other.value() }

  @system.work_out(@columns_plus(other, 1))
}

pub fn Numeral.sub(self, other: Numeral) -> Working fails Unwritable {
  claim succeeds == @system.is_writable(@value() - other.value())
  claim if succeeds { result.result.spells(@system, @value() - other.value()) }
  claim if succeeds { result.starts_from(@digit_sums(other, -1)) }
  claim if fails Unwritable(e) { e.number.value() == @value() - other.value() }

  @system.work_out(@columns_plus(other, -1))
}

// The carries are those made in adding up the rows of the long multiplication.
pub fn Numeral.mul(self, other: Numeral) -> Working fails Unwritable {
  claim succeeds == @system.is_writable(@value() * other.value())
  claim if succeeds { result.result.spells(@system, @value() * other.value()) }
  claim if succeeds { @multiplies_out(other, result.columns) }
  claim if fails Unwritable(e) { e.number.value() == @value() * other.value() }

  places = @system.places()
  @system.work_out(product.columns(places, widened(@digits), other.columns_in(places)))
}

pub fn Numeral.neg(self) -> Working fails Unwritable {
  claim succeeds == @system.is_writable(-@value())
  claim if succeeds { result.result.spells(@system, -@value()) }
  claim if succeeds { result.starts_from(negated(@digits)) }
  claim if fails Unwritable(e) { e.number.value() == -@value() }

  @system.work_out(scaled(widened(@digits), -1))
}

// Moves every digit up by count places, or down if it's negative, and drops those that fall below
// place 0. The answer is the standard spelling of what the rest are worth in their new places.
pub fn Numeral.shift(self, count: Int) -> Numeral fails ShiftTooLarge | Unwritable {
  spec moved = @moved_value(count)
  claim succeeds == (count <= 1_000_000 and @system.is_writable(moved))
  claim if count <= 0 { succeeds }
  claim if succeeds { result.spells(@system, moved) }
  claim if fails ShiftTooLarge(e) { count > 1_000_000 and e.count == count }
  claim if fails Unwritable(e) { count <= 1_000_000 and e.number.value() == moved }

  if count > max_shift { fail ShiftTooLarge { count } }

  kept = @digits.last_items(max(@digits.size + count, 0))
  var columns = List<i128>()
  add_row(edit columns, widened(kept), 1, from: max(count, 0))
  proof @system.places().moving_splices(@digits, count)

  // Moved digits may not be standard. A factorial one can overfill a lower place, a set may lack 0,
  // and one with spare digits may now have a sparser spelling.
  @system.spell(columns)
}
