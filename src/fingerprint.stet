// A number that sums up a set of digits. Two sets whose fingerprints differ aren't the same, which
// is much quicker to see than where their digits differ.

// Adds a digit that isn't yet in the set. The order in which they're added makes no difference.
pub fn with_digit(fingerprint: u64, digit: i32) -> u64 {
  // The bits are mixed, so that one digit's going up can't make up for another's going down.
  spread = (u64.wrap(digit) +% (1 << 32)) *% 0x9e37_79b9_7f4a_7c15
  mixed = (spread ^ (spread >> 30)) *% 0xbf58_476d_1ce4_e5b9
  fingerprint +% (mixed ^ (mixed >> 27))
}
