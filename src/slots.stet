// Columns laid side by side in one big integer, in slots of 128 bits. Multiplying two of those
// makes every column of a long multiplication at once, since a slot is too wide for any to
// overflow.

import big
import ./places { Spelling, is_within, max_column }

part proofs/slots

pub spec fn slot_base() -> Int { 1 << 128 }

// What the columns are worth in a base of any size.
pub spec fn value_in(base: Int, columns: [Int]) -> Int {
  top = columns.last() else return 0
  value_in(base, columns[..columns.size - 1]) + top * base.power(columns.size - 1)
}

const limb_base: i128 = 1 << 64

// Limbs can't be negative, so a slot holds its column plus 2^127, which is this in its upper limb.
const upper_bias: i128 = 1 << 63

pub fn joined(columns: [i128]) -> big.Integer {
  claim result.value() == value_in(slot_base(), columns)

  var limbs = List<u64>()
  for at, column in columns {
    invariant limbs.size == 2 * at
    invariant big.limbs_value(limbs) == value_in(slot_base(), columns[..at]) + bias_value(at)

    (lower, upper) =
      (u64(column.floor_mod(limb_base)), u64(column.floor_div(limb_base) + upper_bias))
    proof slot_adds(limbs, lower, upper)
    limbs.extend([lower, upper])
  }

  big.Nat.from_limbs(limbs).to_integer().sub(bias(columns.size))
}

// Returns the columns that were joined to make the number, which only a proof needs to name.
pub fn parted(number: big.Integer, size: Size, columns: ProofOnly<Spelling>) -> List<i128> {
  proved require columns.digits.size == size, is_within(columns.digits, max_column)
  proved require number.value() == value_in(slot_base(), columns.digits)
  claim result == columns.digits

  proof biased_fits(columns.digits)
  limbs = number.add(bias(size)).magnitude.low_limbs(2 * size)
  var found = List<i128>()
  for at in 0..size {
    invariant found.size == at
    invariant big.limbs_value(limbs[..2 * at]) == value_in(slot_base(), found) + bias_value(at)

    (lower, upper) = (limbs[2 * at], limbs[2 * at + 1])
    proof slot_adds(limbs[..2 * at], lower, upper)
    found.push((i128(upper) - upper_bias) * limb_base + lower)
  }

  proof slots_are_unique(found, columns.digits)
  found
}

fn bias(size: Size) -> big.Integer {
  claim result.value() == bias_value(size)

  var limbs = List<u64>()
  for at in 0..size {
    invariant limbs.size == 2 * at, big.limbs_value(limbs) == bias_value(at)

    proof slot_adds(limbs, 0, u64(upper_bias))
    limbs.extend([0, u64(upper_bias)])
  }

  big.Nat.from_limbs(limbs).to_integer()
}
