part of slots

spec fn bias_value(size: Int) -> Int {
  if size <= 0 {
    0
  } else {
    bias_value(size - 1) + (1 << 127) * slot_base().power(size - 1)
  }
}

proof fn slot_worth(at: Int) {
  require at >= 0
  claim big.place_value(4 * at) == slot_base().power(at)
  claim big.place_value(4 * at + 2) == (1 << 64) * slot_base().power(at)

  if at > 0 { slot_worth(at - 1) }
}

proof fn slot_adds(limbs: [u64], lower: u64, upper: u64) {
  require limbs.size % 2 == 0
  claim big.limbs_value(limbs + [lower, upper])
    == big.limbs_value(limbs) + (lower + (1 << 64) * upper) * slot_base().power(limbs.size / 2)

  slot_worth(limbs.size / 2)
  big.value_after_push(limbs + [lower], upper)
}

// With the bias, each slot holds a digit of its base, so together they're less than the next slot.
proof fn biased_is_small(columns: [Int]) {
  require every column in columns { -(1 << 127) <= column < 1 << 127 }
  claim 0
    <= value_in(slot_base(), columns) + bias_value(columns.size)
    < slot_base().power(columns.size)

  if columns.size > 0 { biased_is_small(columns[..columns.size - 1]) }
}

proof fn biased_fits(columns: [Int]) {
  spec biased = value_in(slot_base(), columns) + bias_value(columns.size)

  require is_within(columns, max_column)

  claim biased >= 0, biased % pow256(16 * columns.size) == biased

  biased_is_small(columns)
  slot_worth(columns.size)
  big.limb_place_value(2 * columns.size)
}

proof fn slots_are_unique(a: [Int], b: [Int]) {
  require a.size == b.size, value_in(slot_base(), a) == value_in(slot_base(), b)
  require every column in a { -(1 << 127) <= column < 1 << 127 }, is_within(b, max_column)
  claim a == b

  if a.size == 0 { return }
  top = a.size - 1
  biased_is_small(a[..top])
  biased_is_small(b[..top])
  prove a[top] == b[top]
  slots_are_unique(a[..top], b[..top])
}
