// The private steps that the calls in bases.stet share.

part of bases

type Kind = radix(DigitSet) | spare(SpareSet) | non_adjacent(Width) | factorial | fibonacci

fn checked_base(base: Int) -> Base { Base.of(base) else fail BadSystem.base_out_of_range(base) }

fn checked_digits(digits: [Int], max_digit: i32) -> List<i32> {
  claim if succeeds { result == digits }

  if digits.first_where(digit => not -Int(max_digit) <= digit <= max_digit) is some(digit) {
    fail BadSystem.digit_too_large(digit)
  }

  digits.map(digit => i32(digit))
}

// This is inlined, with the fingerprint, so that a built-in system's is worked out as it's
// compiled.
inline fn System.of_kind(take kind: Kind) -> System {
  System { fingerprint: kind.fingerprint(), kind }
}

inline fn Kind.fingerprint(self) -> u64 {
  match self {
    :radix(set) => set.fingerprint()
    :spare(set) => fingerprint.of_set(set.base, set.digits)
    :non_adjacent(width) => fingerprint.of_non_adjacent(width)
    :factorial => fingerprint.of_factorial
    :fibonacci => fingerprint.of_fibonacci
  }
}

fn System.places(self) -> Places {
  match @kind {
    :radix(set) => :powers(set.base)
    :spare(set) => :powers(set.base)
    :non_adjacent(_) => :powers(2)
    :factorial => :factorials
    :fibonacci => :fibonacci
  }
}

// Returns the standard digits of what the columns are worth, or none if there aren't any.
fn System.standard_digits(self, columns: [i128]) -> List<i128>? {
  proved require is_within(columns, max_column)
  claim (result is not none) == @is_writable(@value(columns))
  claim if result is some(digits) { @value(digits) == @value(columns) and @is_standard(digits) }

  if @kind is :radix(set) { return set.tidy(columns) }
  if @kind is :spare(set) { return search.tidy(set, columns) }
  if @kind is :non_adjacent(width) { return non_adjacent.tidy(width, columns) }

  sign = if sign_of(@places(), columns) < 0 { -1 } else { 1 }
  magnitude = scaled(columns, sign)
  unsigned = if @kind is :factorial { factorial.tidy(magnitude) } else { fibonacci.tidy(magnitude) }
  scaled(unsigned, sign)
}

fn System.numeral(self, take digits: List<Int>) -> Numeral {
  proved require @is_standard(digits), @places().is_small(digits)

  Numeral { fingerprint: @fingerprint, digits, system: self }
}

fn System.spell(self, columns: [i128]) -> Numeral fails Unwritable {
  proved require is_within(columns, max_column)
  claim succeeds == @is_writable(@value(columns))
  claim if succeeds { result.spells(self, @value(columns)) }
  claim if fails Unwritable(e) { e.number.value() == @value(columns) }

  digits = @standard_digits(columns) else fail Unwritable { number: evaluate(@places(), columns) }
  @numeral(digits.map(digit => Int(digit)))
}

fn System.work_out(self, take columns: List<i128>) -> Working fails Unwritable {
  proved require is_within(columns, max_column)
  claim succeeds == @is_writable(@value(old columns))
  claim if succeeds { result.result.spells(self, @value(old columns)) }
  claim if succeeds { result.starts_from(old columns) }
  claim if fails Unwritable(e) { e.number.value() == @value(old columns) }

  numeral = @spell(columns)
  columns.grow_to(numeral.digits.size, 0)
  proof @places().leading_zeros(columns, (old columns).size)
  Working { carries: carries.between(@places(), columns, numeral.digits), columns, result: numeral }
}

fn Numeral.columns_in(self, places: Places) -> List<i128> {
  claim places.value(result) == @value(), result == @row_in(places), places.is_small(result)

  if places == @system.places() { widened(@digits) } else { spread(places, @to_big()) }
}

fn Numeral.columns_plus(self, other: Numeral, factor: Int) -> List<i128> {
  proved require factor == 1 or factor == -1
  claim @system.value(result) == @value() + factor * other.value()
  claim result == @digit_sums(other, factor), is_within(result, max_column)

  var columns = widened(@digits)
  add_row(edit columns, other.columns_in(@system.places()), factor)
  columns
}

fn Numeral.compare_int(self, number: Int) -> Int {
  claim result == (@value() - number).sign()

  var columns = widened(@digits)
  add_row(edit columns, [number], -1)
  sign_of(@system.places(), columns)
}

fn Numeral.extent(self) -> Extent { Extent { places: @system.places(), size: @digits.size } }

fn widened(digits: [Int]) -> List<i128> {
  claim result == digits

  digits.map(digit => i128(digit))
}
