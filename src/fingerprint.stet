// A number that sums up a system. Equal systems have the same one, and others almost never do.
//
// It only makes == quick, and never changes its answer. == compares a record's fields in the order
// that they're declared, and stops at the first that differs. So the order of these fields matters:
// - A System has its fingerprint first, and its digit set is only read if that's the same.
// - A Numeral has a copy of that fingerprint, then its digits, and its System last. So a different
//   system is found without reading long digits, and a different number without reading a large
//   set.

import ./non_adjacent { Width }
import ./places { Base }

// A system without a digit set to read only needs a number that no other of those has. A
// non-adjacent form's is its width, which is 2 or more.
pub const of_factorial: u64 = 0
pub const of_fibonacci: u64 = 1

pub fn of_non_adjacent(width: Width) -> u64 { u64(width) }

// No digit may be listed twice. Their order makes no difference.
pub fn of_set(base: Base, digits: [i32]) -> u64 { of_digits(base, digits.size, at => digits[at]) }

// The same for a set that's kept by remainder, without copying it to a list.
pub fn of_map(base: Base, by_remainder: Map<Int, i32>) -> u64 {
  of_digits(base, by_remainder.size, at => by_remainder.value_at(at))
}

inline fn of_digits(base: Base, count: Size, digit_at: fn(Int) -> i32) -> u64 {
  var sum = u64.wrap(base)
  for at in 0..count { sum = sum +% mixed(digit_at(at)) }
  sum
}

// The bits are mixed, so that one digit's going up can't make up for another's going down.
fn mixed(digit: i32) -> u64 {
  once = (u64.wrap(digit) +% (1 << 32)) *% 0x9e37_79b9_7f4a_7c15
  twice = (once ^ (once >> 30)) *% 0xbf58_476d_1ce4_e5b9
  twice ^ (twice >> 27)
}
