test "a set's fingerprint ignores the order of its digits" (base: Base, digits: List<i32>) {
  distinct = Set.of(digits).keys()
  expect of_set(base, distinct) == of_set(base, distinct.reversed())
}

test "a set has the same fingerprint in a list and in a map" {
  expect of_map(3, Map.of_pairs([(1, i32(1)), (2, -7), (0, 0)])) == of_set(3, [0, 1, -7])
}

test "sets with another base, or other digits with the same sum, have other fingerprints" {
  expect of_set(3, [-1, 0, 1]) != of_set(-3, [-1, 0, 1])
  expect of_set(3, [-1, 0, 1]) != of_set(3, [-2, 0, 2])
}
