// Integers in negative bases, signed digits, factorial places and Fibonacci places.
//
// Pick a System, and make Numerals in it. A list of digits always starts at the lowest place, so
// that digits[i] is place i.

pub module

import big
import unicode
import ./src/carries
import ./src/columns { add_row, drop_leading_zeros, scaled }
import ./src/digit_set { Clash, DigitSet }
import ./src/factorial
import ./src/fibonacci
import ./src/gaps
import ./src/notation
import ./src/places { Base, Places }
import ./src/product
import ./src/sign { sign_of }

// A way of writing integers, in which none has more than one standard spelling.
pub type System { kind: Kind }

System is Equal

type Kind = radix(DigitSet) | factorial | fibonacci

// Why a base or a digit set was refused.
pub type BadSystem =
  | base_out_of_range(Int)
  | base_not_negative(Int)
  | base_not_odd(Int)
  | digit_too_large(Int)
  | cannot_write(Int)
  | same_remainder(Int, Int)

BadSystem is Shown {
  fn text(self) -> Text {
    match self {
      :base_out_of_range(base) => "base {base} isn't from 2 to {i32.max_value()}, or minus that"
      :base_not_negative(base) => "base {base} isn't negative"
      :base_not_odd(base) => "base {base} is even, so its digits can't be balanced"
      :digit_too_large(digit) => "the digit {digit} is further from zero than max_digit"
      :cannot_write(number) => "these digits can't write {number}"
      :same_remainder(a, b) => "the digits {a} and {b} differ by a multiple of the base"
    }
  }
}

// A number that the system has no spelling for. Only a System.partial has any.
pub data Unwritable { number: big.Integer }

Unwritable is Shown {
  fn text(self) -> Text { "these digits can't write {@number}" }
}

// Digits that aren't a standard spelling, although System.tidy may turn them into one.
pub data NotStandard {}

NotStandard is Shown {
  fn text(self) -> Text { "these digits aren't in the system's standard form" }
}

// Text that isn't a list of digits. Its offset is the byte where it goes wrong.
pub type Unreadable = notation.Unreadable

// Checking a digit set visits every integer up to its largest digit, and a carry may do so before
// it repeats. Raise max_digit if you can spare the time and memory for that.
pub const default_max_digit: i32 = 1_000_000

// A base of -2 or less, with the digits from 0 up. System.negative(-2) is negabinary.
pub fn System.negative(base: Int) -> System fails BadSystem {
  if base >= 0 { fail :base_not_negative(base) }
  System { kind: :radix(DigitSet.run(checked_base(base), 0)) }
}

// An odd base, with as many digits below 0 as above. System.balanced(3) has -1, 0 and 1.
pub fn System.balanced(base: Int) -> System fails BadSystem {
  checked = checked_base(base)
  if base % 2 == 0 { fail :base_not_odd(base) }
  System { kind: :radix(DigitSet.run(checked, i32(-(base.abs() / 2)))) }
}

// Places worth 1, 2, 6, 24, … that hold up to 1, 2, 3, 4, … A negative number's digits are negated.
pub fn System.factorial() -> System { System { kind: :factorial } }

// Places worth 1, 2, 3, 5, 8, … that hold 0 or 1, with no two 1s together. A negative number's
// digits are negated.
pub fn System.fibonacci() -> System { System { kind: :fibonacci } }

// Your own base and digits, which have to write every integer. If they don't, this fails with
// :cannot_write and the number that find_unwritable gives.
pub fn System.custom(base: Int, digits: [Int], max_digit: i32 = default_max_digit) -> System
    fails BadSystem {
  if find_unwritable(base, digits, max_digit) is some(number) { fail :cannot_write(number) }
  System.partial(base, digits, max_digit)
}

// Your own base and digits, which needn't write every integer, as 0 to 9 in base 10 don't. A call
// whose answer they can't write fails with Unwritable.
pub fn System.partial(base: Int, digits: [Int], max_digit: i32 = default_max_digit) -> System
    fails BadSystem {
  // Two digits with the same remainder would leave a column a choice of which to keep.
  set = DigitSet.listed(checked_base(base), checked_digits(digits, max_digit)) catch Clash(clash) {
    fail :same_remainder(clash.first, clash.second)
  }

  System { kind: :radix(set) }
}

// Returns the integer nearest zero that the digits can't write, or none if they write them all. Of
// two that are as near, it's the positive one.
pub fn find_unwritable(base: Int, digits: [Int], max_digit: i32 = default_max_digit) -> Int?
    fails BadSystem {
  gaps.nearest_gap(checked_base(base), checked_digits(digits, max_digit))
}

fn checked_base(base: Int) -> Base { Base.of(base) else fail BadSystem.base_out_of_range(base) }

fn checked_digits(digits: [Int], max_digit: i32) -> List<i32> {
  if digits.first_where(digit => not -Int(max_digit) <= digit <= max_digit) is some(digit) {
    fail BadSystem.digit_too_large(digit)
  }

  digits.map(digit => i32(digit))
}

fn System.places(self) -> Places {
  match @kind {
    :radix(set) => :powers(set.base)
    :factorial => :factorials
    :fibonacci => :fibonacci
  }
}

// Returns the standard digits of what the columns are worth, or none if there aren't any.
fn System.standard_digits(self, columns: [i128]) -> List<i128>? {
  if @kind is :radix(set) { return set.tidy(columns) }

  sign = sign_of(@places(), columns)
  size = scaled(columns, sign)
  scaled(if @kind is :factorial { factorial.tidy(size) } else { fibonacci.tidy(size) }, sign)
}

fn System.spell(self, columns: [i128]) -> Numeral fails Unwritable {
  digits = @standard_digits(columns) else fail Unwritable { number: @places().evaluate(columns) }
  Numeral { system: self, digits: digits.map(digit => Int(digit)) }
}

pub fn System.from_int(self, number: Int) -> Numeral fails Unwritable { @spell([number]) }

pub fn System.from_big(self, number: big.Integer) -> Numeral fails Unwritable {
  @spell(@places().spread(number))
}

// Takes digits that are already standard, apart from any leading zeros.
pub fn System.from_digits(self, digits: [Int]) -> Numeral fails NotStandard {
  var columns = widened(digits)
  drop_leading_zeros(edit columns)
  if @standard_digits(columns) != columns { fail NotStandard {} }
  Numeral { system: self, digits: digits[..columns.size] }
}

// Reads a standard spelling, as a Numeral prints it.
pub fn System.parse(self, text: Str) -> Numeral fails Unreadable | NotStandard {
  @from_digits(read_digits(text))
}

// Reads any digits, such as "1(-1)(25)", for System.tidy. The text starts at the highest place, and
// the list at the lowest. A minus sign in front negates every digit.
pub fn read_digits(text: Str) -> List<Int> fails Unreadable { notation.read(text) }

pub fn System.can_write(self, number: big.Integer) -> Bool {
  @standard_digits(@places().spread(number)) is not none
}

// An integer in its standard spelling, which for zero has no digits. Two numerals are == if they
// have the same system and the same value.
pub type Numeral { pub readonly system: System, pub readonly digits: List<Int> }

Numeral is Equal

// The highest place comes first, and a digit outside 0 to 9 is in parentheses, as in 1(-1)0.
Numeral is Shown {
  fn text(self) -> Text {
    has_sign = @system.kind is not :radix(_) and @sign() < 0
    if has_sign {
      "-{notation.write(@digits.map(digit => -digit))}"
    } else {
      notation.write(@digits)
    }
  }
}

pub fn Numeral.to_big(self) -> big.Integer { @system.places().evaluate(widened(@digits)) }

// Returns none if the number doesn't fit.
pub fn Numeral.to_int(self) -> Int? { @to_big().to_int() }

// The same number in another system.
pub fn Numeral.convert(self, system: System) -> Numeral fails Unwritable {
  system.spell(@columns_in(system.places()))
}

fn Numeral.columns_in(self, places: Places) -> List<i128> {
  if places == @system.places() { widened(@digits) } else { places.spread(@to_big()) }
}

// An answer, and how it was reached. In each place, the result's digit is the column, plus the
// carry into that place, less what the place paid for carries above it:
// - In base b, a carry of 1 costs b in the place below.
// - In factorial places, a carry of 1 into place i costs i + 1 in the place below.
// - In Fibonacci places, it costs 1 in each of the two places below, or 2 in place 0 if it goes
//   into place 1. Carries there go both ways, and each is the net amount.
// A negative carry is a borrow. The two lists have the same size, and cover all of the result.
pub type Working {
  pub readonly columns: List<i128>,
  pub readonly carries: List<i128>,
  pub readonly result: Numeral,
}

// A table with the highest place on the left, and blanks where nothing was carried.
Working is Shown {
  fn text(self) -> Text {
    var rows: List<List<Text>> = [["place"], ["column"], ["carry in"], ["digit"]]
    for place, column in reverse @columns {
      carry = @carries[place]
      rows[0].push("{place}")
      rows[1].push("{column}")
      rows[2].push(if carry == 0 { "" } else { "{carry}" })
      rows[3].push(if @result.digits.get(place) is some(digit) { "{digit}" } else { "" })
    }

    unicode.format_table(rows, [:left] + List.filled(@columns.size, unicode.Align.right))
  }
}

// Carries digits of any size or sign into standard form.
pub fn System.tidy(self, digits: [Int]) -> Working fails Unwritable { @work_out(widened(digits)) }

fn System.work_out(self, take columns: List<i128>) -> Working fails Unwritable {
  numeral = @spell(columns)
  columns.grow_to(numeral.digits.size, 0)
  Working { carries: carries.between(@places(), columns, numeral.digits), columns, result: numeral }
}

// Arithmetic answers in this numeral's system. If the other's places differ, it's first spread over
// this one's.
pub fn Numeral.add(self, other: Numeral) -> Working fails Unwritable {
  @system.work_out(@columns_plus(other, 1))
}

pub fn Numeral.sub(self, other: Numeral) -> Working fails Unwritable {
  @system.work_out(@columns_plus(other, -1))
}

// The carries are those made in adding up the rows of the long multiplication.
pub fn Numeral.mul(self, other: Numeral) -> Working fails Unwritable {
  places = @system.places()
  @system.work_out(product.columns(places, widened(@digits), other.columns_in(places)))
}

pub fn Numeral.neg(self) -> Working fails Unwritable {
  @system.work_out(scaled(widened(@digits), -1))
}

// Returns -1, 0 or 1, as this number is less than, equal to or greater than the other.
pub fn Numeral.compare(self, other: Numeral) -> Int {
  sign_of(@system.places(), @columns_plus(other, -1))
}

// Returns -1, 0 or 1, as this number is negative, zero or positive.
pub fn Numeral.sign(self) -> Int { sign_of(@system.places(), widened(@digits)) }

fn Numeral.columns_plus(self, other: Numeral, factor: Int) -> List<i128> {
  var columns = widened(@digits)
  add_row(edit columns, other.columns_in(@system.places()), factor)
  columns
}

fn widened(digits: [Int]) -> List<i128> { digits.map(digit => i128(digit)) }
