import ./to_big { evaluate }

fn spelled(base: Base, digits: [i32], number: Int) -> List<i128>? {
  tidy(SpareSet(base, digits), [number])
}

test "the spelling with the fewest nonzero digits wins" {
  expect spelled(2, [-1, 0, 1], 7) == [-1, 0, 0, 1]
  expect spelled(2, [-1, 1, 2], 2) == [2]
  expect spelled(2, [-1, 0, 1], 0) == []
}

test "of two spellings as sparse, the one with the lowest 0 wins, even if it's longer" {
  expect spelled(2, [-1, 0, 1], 3) == [-1, 0, 1]
  expect spelled(2, [0, 1, 2], 2) == [0, 1]
}

test "with the same zeros, the highest differing digit wins if nearer zero, or else positive" {
  expect spelled(2, [-1, 1, 2], 3) == [1, 1]
  expect spelled(2, [-5, -2, 2, 3], -1) == [-5, 2]
}

test "a choice that leads nowhere doesn't make a number unwritable" {
  // Keeping 1 leaves 1 to carry and so ends. Keeping 5 leaves -1, which goes round in a circle.
  expect spelled(2, [0, 1, 5], 3) == [1, 1]

  // Keeping 0 leaves 2, for whose remainder there's no digit.
  expect spelled(3, [0, 1, 3], 6) == [3, 1]
}

test "the search stops when every choice goes round in a circle, or has no digit" {
  expect spelled(2, [0, 1, 2], -5) is none
  expect spelled(2, [-1, 1, 2], -2) is none
  expect spelled(3, [0, 1, 3], 2) is none
}

test "columns that cancel leave no leading digits, even in a set without 0" {
  cancelling: List<i128> = List.filled(100, 0) + [2, -1]
  expect tidy(SpareSet(2, [-1, 0, 1]), [3] + cancelling) == [-1, 0, 1]
  expect tidy(SpareSet(2, [-1, 1, 2]), [3] + cancelling) == [1, 1]
  expect tidy(SpareSet(2, [-1, 1, 2]), cancelling) == []
}

test "very full columns are carried in a set with spare digits" {
  base: Base = each(2, -2)
  columns = List.filled(3, each(-1, 1) * max_column)
  digits = tidy(SpareSet(base, [-1, 0, 1]), columns) else panic("it writes every integer")
  expect evaluate(:powers(base), digits) == evaluate(:powers(base), columns)
}

test "the order of a spare set's digits, and any repeats, make no difference" {
  expect SpareSet(2, [1, 0, -1, 1]) == SpareSet(2, [-1, 0, 1])
  expect SpareSet(2, [3, 0, -1]) != SpareSet(2, [-1, 0, 1])
}

test "digits are packed if there are many strands, or enough for the paths, in a long search" {
  expect is_worth_packing(26, 2000, 100_000) and not is_worth_packing(25, 2000, 100_000)
  expect is_worth_packing(11, 80, 1_000_000) and not is_worth_packing(10, 80, 1_000_000)
  expect is_worth_packing(5, 5, 1_000_000) and not is_worth_packing(4, 4, 1_000_000)
  expect is_worth_packing(1000, 1000, 1001) and not is_worth_packing(1000, 1000, 1000)
}
