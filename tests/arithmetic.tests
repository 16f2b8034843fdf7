import bases { Numeral, System, Working }
import big
import ../test/helpers/samples { decimal, unwritable }
import ./model { Sample }

fn numeral(sample: Sample, digits: [Int]) -> Numeral { sample.system().tidy(digits).result }

fn expect_answer(sample: Sample, working: Working, number: big.Integer) {
  expect sample.spells(working.result, number)
  expect sample.is_explained(working)
}

// The columns are these, with zeros on top only where the result is longer.
fn expect_columns(working: Working, left: [Int], factor: Int, right: [Int]) {
  size = max(max(left.size, right.size), working.result.digits.size)
  expect working.columns
    == List.filled_by(size, i => i128((left.get(i) else 0) + factor * (right.get(i) else 0)))
}

// Each record starts from the digits that were given, and not from the answer's.
fn expect_own_columns(sample: Sample, left: Numeral, other: Sample, right: Numeral) {
  row = sample.row_of(other, right.digits)
  expect_columns(left.add(right), left.digits, 1, row)
  expect_columns(left.sub(right), left.digits, -1, row)
  expect_columns(left.neg(), [], -1, left.digits)

  var columns = left.mul(right).columns
  while columns.last() == 0 { _ = columns.pop() }
  expect columns == sample.product_columns(left.digits, row)
}

// The right one may be in any system.
fn expect_exact(sample: Sample, left: Numeral, right: Numeral, y: big.Integer) {
  x = sample.worth(left.digits)
  expect_answer(sample, left.add(right), x.add(y))
  expect_answer(sample, left.sub(right), x.sub(y))
  expect_answer(sample, left.mul(right), x.mul(y))
  expect_answer(sample, left.neg(), x.neg())
  expect left.compare(right) == x.compare(y)
  expect left.sign() == x.sign()
}

test "a sum shows its columns and carries" {
  ternary = System.balanced(3)
  sum = ternary.from_int(4).add(ternary.from_int(1))
  expect sum.columns == [2, 1, 0] and sum.carries == [0, 1, 1]
  expect sum.result.digits == [-1, -1, 1]
}

test "a difference shows its borrows" {
  difference = decimal().from_int(503).sub(decimal().from_int(78))
  expect difference.columns == [-5, -7, 5] and difference.carries == [0, -1, -1]
  expect difference.result.digits == [5, 2, 4]
}

test "a product shows the columns of its long multiplication" {
  product = decimal().from_int(47).mul(decimal().from_int(36))
  expect product.columns == [42, 45, 12, 0] and product.carries == [0, 4, 4, 1]

  // 5 is 21 and 10 is 120, so 5 × 5 has the columns of 21 + 2 × 120.
  five = System.factorial().from_int(5)
  expect five.mul(five).columns == [1, 6, 2, 0] and five.mul(five).carries == [0, 0, 2, 1]

  // (3 + 1) × (3 + 1) is (8 + 1) + 3 + 3 + 1.
  four = System.fibonacci().from_int(4)
  expect four.mul(four).columns == [2, 0, 2, 0, 1, 0]
}

test "a negation carries its negated digits" {
  negation = System.negative(-2).from_int(1).neg()
  expect negation.columns == [-1, 0] and negation.carries == [0, 1]
}

test "the columns of small numbers come from their digits" {
  (sample, other) = (each(Sample.all), each(Sample.all))
  for x in [-23, -4, 0, 1, 12] {
    for y in [-100, -7, -1, 0, 2, 33] {
      expect_own_columns(sample, sample.system().from_int(x), other, other.system().from_int(y))
    }
  }
}

test "the columns of long numbers come from their digits" (
  sample: Sample,
  a: List<i8>,
  b: List<i8>,
) {
  left = numeral(sample, a.first_items(30).map(digit => Int(digit)))
  right = numeral(sample, b.first_items(30).map(digit => Int(digit)))
  expect_own_columns(sample, left, sample, right)
}

test "the columns of numbers in two systems come from their digits" (
  left: Sample,
  right: Sample,
  a: Int,
  b: Int,
) {
  expect_own_columns(left, numeral(left, [a, b]), right, numeral(right, [b, a]))
}

test "arithmetic on small numbers is exact" {
  sample = each(Sample.all)
  system = sample.system()
  for x in -9..=9 {
    for y in -9..=9 {
      expect_exact(sample, system.from_int(x), system.from_int(y), big.Integer.from_int(y))
    }
  }
}

test "arithmetic on long numbers is exact" (sample: Sample, a: List<Int>, b: List<Int>) {
  expect_exact(sample, numeral(sample, a), numeral(sample, b), sample.worth(b))
}

test "arithmetic across systems is exact" (left: Sample, right: Sample, a: Int, b: Int) {
  expect_exact(left, numeral(left, [a, b]), numeral(right, [b, a]), right.worth([b, a]))
}

test "long numbers that differ by 1 are told apart" (sample: Sample, digits: List<Int>) {
  number = numeral(sample, digits)
  next = number.add(sample.system().from_int(1)).result
  expect number.compare(next) == -1 and next.compare(number) == 1 and next.compare(next) == 0
  expect next.sub(number).result.to_int() == 1
}

test "a partial system only fails if the answer can't be written" {
  binary = System.partial(2, [0, 1])
  (two, five) = (binary.from_int(2), binary.from_int(5))
  expect two.sub(five) fails unwritable(-3)
  expect two.compare(five) == -1
  expect five.add(System.fibonacci().from_int(-3)).result == two
}

test "each call that fails names the answer that it couldn't write" {
  cantor = System.partial(3, [0, 2])
  (two, six) = (cantor.from_int(2), cantor.from_int(6))
  expect cantor.from_int(5) fails unwritable(5)
  expect cantor.from_big(big.Integer.from_int(-7)) fails unwritable(-7)
  expect six.add(six) fails unwritable(12)
  expect six.sub(two) fails unwritable(4)
  expect six.mul(six) fails unwritable(36)
  expect six.neg() fails unwritable(-6)
  expect six.add(System.factorial().from_int(-1)) fails unwritable(5)
  expect six.mul(System.fibonacci().from_int(-4)) fails unwritable(-24)
}
