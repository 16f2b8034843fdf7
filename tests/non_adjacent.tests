import bases { BadSystem, NotStandard, System, read_digits }

test "the non-adjacent form of width 2 gives the known spellings" {
  system = System.non_adjacent(2)
  expect [3, -7, 11, 255].map(number => "{system.from_int(number)}")
    == ["10(-1)", "(-1)001", "10(-1)0(-1)", "10000000(-1)"]
}

test "wider non-adjacent forms give the known spellings" {
  expect "{System.non_adjacent(3).from_int(23)}" == "300(-1)"
  expect "{System.non_adjacent(4).from_int(23)}" == "10007"
  expect "{System.non_adjacent(4).from_int(1_122_334_455)}" == "10000100070000500070007000(-1)0007"
}

test "a width that isn't from 2 to 8 is refused by name" {
  width = each(1, 9, 0, -2, Int.min_value(), Int.max_value())
  expect System.non_adjacent(width) fails BadSystem.width_out_of_range(width)
}

test "adjacent nonzero digits are refused, and tidying mends them" {
  system = System.non_adjacent(2)
  expect system.parse(each("11", "1(-1)")) fails NotStandard {}

  working = system.tidy(read_digits("111"))
  expect "{working.result}" == "100(-1)" and working.carries == [0, 1, 1, 1]
}

test "a non-adjacent product shows its columns and carries" {
  seven = System.non_adjacent(2).from_int(7)
  product = seven.mul(seven)
  expect "{product.result}" == "10(-1)0001"
  expect product.columns == [1, 0, 0, -2, 0, 0, 1] and product.carries == [0, 0, 0, 0, -1, 0, 0]
}

test "a sum takes an operand from another system, and converts there and back" {
  system = System.non_adjacent(2)
  sum = system.from_int(7).add(System.fibonacci().parse("101")).result
  expect "{sum}" == "10(-1)0(-1)"

  converted = sum.convert(System.negative(-2))
  expect "{converted}" == "11111" and converted.convert(system) == sum
}

// The same digits, in a system that searches for its spellings.
fn searching(width: Int) -> System {
  half = 2.pow(width - 1)
  System.sparse(2, List.filled_by(half, i => 2 * i + 1 - half) + [0])
}

fn expect_sparsest_and_spaced(width: Int, columns: [Int]) {
  digits = System.non_adjacent(width).tidy(columns).result.digits
  expect digits == searching(width).tidy(columns).result.digits
  for place in 0..digits.size {
    expect digits[place..].first_items(width).count(digit => digit != 0) <= 1
  }
}

test "small numbers get the spelling that a search finds, with its nonzero digits apart" {
  width = each(2..=8)
  for number in -300..=300 { expect_sparsest_and_spaced(width, [number]) }
}

test "any columns get the spelling that a search finds, with its nonzero digits apart" (
  columns: List<Int>,
) {
  expect_sparsest_and_spaced(each(2..=8), columns.first_items(20))
}

test "a non-adjacent form isn't the same system as one that's made from its digits" {
  (built_in, own) = (System.non_adjacent(2), searching(2))
  expect built_in == System.non_adjacent(2) and built_in != System.non_adjacent(3)
  expect built_in != own and built_in.from_int(5).compare(own.from_int(5)) == 0
}
