// Finds an integer that a base and its digits can't write.
//
// Only integers up to one past twice the largest digit need checking. A missing remainder shows up
// among those. Taking the last digit off a larger one always leaves something nearer zero, and
// taking it off a small one leaves another small one.

import ./places { Base }

// Returns the unwritable integer nearest zero, and the positive one of a tie. The digits may be any
// at all, even with the same remainders. Zero is written with no digits, so it's never a gap.
pub fn nearest_gap(base: Base, digits: [i32]) -> Int? {
  var limit = 1
  for digit in digits { limit = max(limit, 2 * Int(digit).abs() + 1) }

  is_written = written_up_to(base, digits, limit)
  for distance in 1..limit + 1 {
    if not is_written[limit + distance] { return distance }
    if not is_written[limit - distance] { return -distance }
  }

  none
}

// Says which of -limit..=limit can be written, by starting at zero and adding digits on the right.
fn written_up_to(base: Base, digits: [i32], limit: Size) -> List<Bool> {
  var is_written = List.filled(2 * limit + 1, false), waiting: List<Int> = [0]
  is_written[limit] = true
  while waiting.pop() is some(number) {
    // No digit could bring this one back into range.
    if (number * base).abs() > 2 * limit { continue }

    for digit in digits {
      longer = number * base + digit
      if longer.abs() <= limit and not is_written[limit + longer] {
        is_written[limit + longer] = true
        waiting.push(longer)
      }
    }
  }

  is_written
}
