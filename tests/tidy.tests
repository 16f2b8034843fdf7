import bases { System }
import ../test/helpers/samples { decimal, unwritable }
import ./model { Sample }

test "decimal carries are the ones taught at school" {
  working = decimal().tidy([25, 9, 9])
  expect working.result.digits == [5, 1, 0, 1]
  expect working.columns == [25, 9, 9, 0]
  expect working.carries == [0, 2, 1, 1]
}

test "a negative base carries with the opposite sign" {
  working = System.negative(-2).tidy([2])
  expect working.result.digits == [0, 1, 1] and working.carries == [0, -1, 1]
}

test "two Fibonacci neighbors carry into the place above them" {
  working = System.fibonacci().tidy([0, 1, 1])
  expect working.result.digits == [0, 0, 0, 1] and working.carries == [0, 0, 0, 1]
}

test "a negative factorial number carries as the positive one does" {
  working = System.factorial().tidy([-2, -2])
  expect working.result.digits == [0, 0, -1] and working.carries == [0, -1, -1]
}

fn expect_tidied(sample: Sample, digits: [Int]) {
  working = sample.system().tidy(digits)
  expect sample.spells(working.result, sample.worth(digits))
  expect working.columns[..digits.size] == digits.map(digit => i128(digit))
  expect sample.is_explained(working)

  again = sample.system().tidy(working.result.digits)
  expect again.result == working.result and again.carries.all(carry => carry == 0)
}

test "tidying keeps the value, and its carries lead to the digits" (
  sample: Sample,
  digits: List<Int>,
) {
  expect_tidied(sample, digits)
}

test "tidying every short list of small digits keeps its value, and shows its carries" {
  sample = each(Sample.all)
  for code in 0..7.pow(3) {
    expect_tidied(sample, List.filled_by(3, place => code / 7.pow(place) % 7 - 3))
  }
}

test "tidying the fullest digits there are keeps their value, and shows the carries" {
  extremes = [Int.min_value(), Int.max_value()]
  (even, odd) = (each(extremes), each(extremes))
  expect_tidied(each(Sample.all), List.filled_by(150, i => if i % 2 == 0 { even } else { odd }))
}

test "digits whose carry never ends are reported with their value" {
  binary = System.partial(2, [0, 1])
  expect binary.tidy([1, 0, -1]) fails unwritable(-3)
}
