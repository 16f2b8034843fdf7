import bases { Numeral, System, Unwritable, Working }
import big
import ./model { Sample }

fn numeral(sample: Sample, digits: [Int]) -> Numeral { sample.system().tidy(digits).result }

fn expect_answer(sample: Sample, working: Working, number: big.Integer) {
  expect sample.spells(working.result, number)
  expect sample.is_explained(working)
}

// The right one may be in any system.
fn expect_exact(sample: Sample, left: Numeral, right: Numeral, y: big.Integer) {
  x = sample.worth(left.digits)
  expect_answer(sample, left.add(right), x.add(y))
  expect_answer(sample, left.sub(right), x.sub(y))
  expect_answer(sample, left.mul(right), x.mul(y))
  expect_answer(sample, left.neg(), x.neg())
  expect left.compare(right) == x.compare(y)
  expect left.sign() == x.sign()
}

test "a sum shows its columns and carries" {
  ternary = System.balanced(3)
  sum = ternary.from_int(4).add(ternary.from_int(1))
  expect sum.columns == [2, 1, 0] and sum.carries == [0, 1, 1]
  expect sum.result.digits == [-1, -1, 1]
}

test "arithmetic on small numbers is exact" {
  sample = each(Sample.all)
  system = sample.system()
  for x in -9..=9 {
    for y in -9..=9 {
      expect_exact(sample, system.from_int(x), system.from_int(y), big.Integer.from_int(y))
    }
  }
}

test "arithmetic on long numbers is exact" (sample: Sample, a: List<Int>, b: List<Int>) {
  expect_exact(sample, numeral(sample, a), numeral(sample, b), sample.worth(b))
}

test "arithmetic across systems is exact" (left: Sample, right: Sample, a: Int, b: Int) {
  expect_exact(left, numeral(left, [a, b]), numeral(right, [b, a]), right.worth([b, a]))
}

test "long numbers that differ by 1 are told apart" (sample: Sample, digits: List<Int>) {
  number = numeral(sample, digits)
  next = number.add(sample.system().from_int(1)).result
  expect number.compare(next) == -1 and next.compare(number) == 1 and next.compare(next) == 0
  expect next.sub(number).result.to_int() == 1
}

test "a partial system only fails if the answer can't be written" {
  binary = System.partial(2, [0, 1])
  (two, five) = (binary.from_int(2), binary.from_int(5))
  expect two.sub(five) fails Unwritable { number: big.Integer.from_int(-3) }
  expect two.compare(five) == -1
  expect five.add(System.fibonacci().from_int(-3)).result == two
}
