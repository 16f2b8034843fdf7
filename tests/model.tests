// What the tests take each system to mean, written without any of the package's arithmetic.
import bases { Numeral, System, Working }
import big
import ./sparsest_model { best_spelling }

pub type Sample =
  | negabinary
  | negadecimal
  | huge_negative
  | balanced_ternary
  | balanced_negative
  | factorial
  | fibonacci
  | far_digit
  | without_zero
  | signed_binary
  | signed_decimal
  | spare_negative
  | spare_without_zero
  | non_adjacent

pub fn Sample.system(self) -> System {
  match self {
    :negabinary => System.negative(-2)
    :negadecimal => System.negative(-10)
    :huge_negative => System.negative(-2_147_483_647)
    :balanced_ternary => System.balanced(3)
    :balanced_negative => System.balanced(-5)
    :factorial => System.factorial()
    :fibonacci => System.fibonacci()
    :far_digit => System.custom(3, [0, 1, -7])
    :without_zero => System.custom(-2, [1, 2])
    :signed_binary | :spare_without_zero => System.sparse(2, @spare_digits())
    :signed_decimal => System.sparse(10, @spare_digits())
    :spare_negative => System.sparse(-2, @spare_digits())
    :non_adjacent => System.non_adjacent(3)
  }
}

// The whole set if it has spare digits, and otherwise nothing.
fn Sample.spare_digits(self) -> List<Int> {
  match self {
    :signed_binary | :spare_negative => [-1, 0, 1]
    :signed_decimal => List.filled_by(13, i => i - 6)
    :spare_without_zero => [-5, -2, 2, 3]
    :non_adjacent => [-3, -1, 0, 1, 3]
    else => []
  }
}

// The worth of each of the lowest places.
pub fn Sample.weights(self, count: Int) -> List<big.Integer> {
  var weights: List<big.Integer> = [big.Integer.from_int(1)]
  for place in 1..count {
    last = weights[place - 1]
    weights.push(match self {
      :negabinary | :without_zero | :spare_negative => last.mul_int(-2)
      :signed_binary | :spare_without_zero | :non_adjacent => last.mul_int(2)
      :signed_decimal => last.mul_int(10)
      :negadecimal => last.mul_int(-10)
      :huge_negative => last.mul_int(-2_147_483_647)
      :balanced_ternary | :far_digit => last.mul_int(3)
      :balanced_negative => last.mul_int(-5)
      :factorial => last.mul_int(place + 1)
      :fibonacci => if place == 1 { big.Integer.from_int(2) } else { last.add(weights[place - 2]) }
    })
  }

  weights
}

pub fn Sample.worth(self, digits: [Int]) -> big.Integer {
  weights = @weights(digits.size)
  var total = big.Integer.from_int(0)
  for place, digit in digits { total = total.add(weights[place].mul_int(digit)) }
  total
}

// What the digits are worth once each has moved by the count, without those that fall below
// place 0.
pub fn Sample.moved_worth(self, digits: [Int], count: Int) -> big.Integer {
  weights = @weights(digits.size + count)
  var total = big.Integer.from_int(0)
  for place, digit in digits {
    if place + count >= 0 { total = total.add(weights[place + count].mul_int(digit)) }
  }

  total
}

pub fn Sample.is_standard(self, digits: [Int]) -> Bool {
  if not @spare_digits().is_empty() {
    base = @weights(2)[1].to_int() else panic("a base is small")
    return best_spelling(base, @spare_digits(), @worth(digits)) == digits
  }

  is_negated = self is :factorial | :fibonacci and digits.any(digit => digit < 0)
  unsigned = digits.map(digit => if is_negated { -digit } else { digit })
  for place, digit in unsigned {
    is_allowed = match self {
      :negabinary => 0 <= digit <= 1
      :negadecimal => 0 <= digit <= 9
      :huge_negative => 0 <= digit < 2_147_483_647
      :balanced_ternary => -1 <= digit <= 1
      :balanced_negative => -2 <= digit <= 2
      :factorial => 0 <= digit <= place + 1
      :fibonacci => digit == 0 or (digit == 1 and unsigned.get(place + 1) != 1)
      :far_digit => digit is 0 | 1 | -7
      :without_zero => digit is 1 | 2 and not @worth(unsigned[place..]).is_zero()
      else => panic("its set has spare digits")
    }

    if not is_allowed { return false }
  }

  unsigned.last() != 0
}

pub fn Sample.spells(self, numeral: Numeral, number: big.Integer) -> Bool {
  numeral.system == @system() and @is_standard(numeral.digits) and @worth(numeral.digits) == number
}

// Makes each carry in turn, and checks that the columns end up as the result's digits.
pub fn Sample.is_explained(self, working: Working) -> Bool {
  if working.carries.size != working.columns.size { return false }

  weights = @weights(working.columns.size)
  var columns = copy working.columns
  for place, carry in working.carries {
    if carry == 0 { continue }
    if place == 0 { return false }

    columns[place] += carry
    if self is :fibonacci {
      columns[place - 1] -= carry
      columns[max(place - 2, 0)] -= carry
    } else {
      radix = weights[place].div_rem_floor(weights[place - 1])?.quotient.to_int() else return false
      columns[place - 1] -= carry * radix
    }
  }

  while columns.last() == 0 { _ = columns.pop() }
  columns == working.result.digits.map(digit => i128(digit))
}

// The digits that the other numeral brings to a sum or a product in this system. They're its own if
// the places are worth the same. If not, each place from the top takes as much as fits.
pub fn Sample.row_of(self, other: Sample, digits: [Int]) -> List<Int> {
  if @weights(4) == other.weights(4) { copy digits } else { @plain_digits(other.worth(digits)) }
}

fn Sample.plain_digits(self, number: big.Integer) -> List<Int> {
  var count = 1
  while @weights(count)[count - 1].abs().compare(number.abs()) <= 0 { count *= 2 }

  var digits = List.filled(count, 0), rest = number
  for place, weight in reverse @weights(count) {
    division = rest.div_rem_truncated(weight) else panic("no place is worth 0")
    digits[place] = division.quotient.to_int() else panic("a digit is small")
    rest = division.remainder
  }

  while digits.last() == 0 { _ = digits.pop() }
  digits
}

// Long multiplication, with nothing carried between the rows and no leading zeros.
pub fn Sample.product_columns(self, left: [Int], right: [Int]) -> List<i128> {
  var columns = List.filled(left.size + right.size, i128(0))
  for j, factor in right {
    if self is :factorial {
      row = @plain_digits(@worth(left).mul(@weights(j + 1)[j]))
      columns.grow_to(row.size, 0)
      for place, digit in row { columns[place] += i128(digit) * factor }
      continue
    }

    for i, digit in left {
      for place in @places_of_product(i, j) { columns[place] += i128(digit) * factor }
    }
  }

  while columns.last() == 0 { _ = columns.pop() }
  columns
}

// The places that add up to the product of two places. In Fibonacci places, 5 × 8 is 34 + 5 + 1.
fn Sample.places_of_product(self, i: Int, j: Int) -> List<Int> {
  if self is not :fibonacci or i == 0 or j == 0 { return [i + j] }
  [i + j] + @places_of_product(max(i - 2, 0), max(j - 2, 0))
}
