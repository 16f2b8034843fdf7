// A base with spare digits, so that a column may have a choice of which digit to keep.

import ./places { Base }

pub type SpareSet {
  pub readonly base: Base,
  pub readonly digits: Frozen<List<i32>>,
  by_remainder: Frozen<Map<Int, List<i32>>>,
}
  claim every digit in @digits {
    @by_remainder.get(Int(digit).floor_mod(@base.abs())) is some(group) and group.has(digit)
  }
  claim every remainder, group in @by_remainder {
    every digit in group {
      @digits.has(digit) and Int(digit).floor_mod(@base.abs()) == remainder
    }
  }

SpareSet is Equal

pub fn SpareSet.new(base: Base, digits: [i32]) -> SpareSet {
  claim result.base == base
  claim every digit in digits { result.digits.has(digit) }
  claim every digit in result.digits { digits.has(digit) }

  // Two sets with the same digits are then ==, however those were listed.
  var distinct = digits.sorted()
  distinct.dedup()

  by_remainder = distinct.group_by(digit => Int(digit).floor_mod(base.abs()))
  SpareSet { base, digits: Frozen.of(distinct), by_remainder: Frozen.of(by_remainder) }
}

// The digits that differ from the total by a multiple of the base.
pub fn SpareSet.choices(self, total: i128) -> [i32] {
  claim every digit in result { @digits.has(digit) and (total - digit) % @base == 0 }
  claim every digit in @digits {
    if (total - digit) % @base == 0 { result.has(digit) }
  }

  @by_remainder.get(Int(total.floor_mod(@base.abs()))) else []
}
