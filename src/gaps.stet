// Finds an integer that a base and its digits can't write.
//
// Only integers up to one past twice the largest digit need checking. A missing remainder shows up
// among those. Taking the last digit off a larger one always leaves something nearer zero, and
// taking it off a small one leaves another small one.

import ./places { Base, Places, Spelling, Whole, lowest_digit }

part proofs/gaps

pub spec fn can_write(base: Base, digits: [Int], number: Int) -> Bool {
  any spelling: Spelling {
    Places.powers(base).value(spelling.digits) == number
      and every digit in spelling.digits { digits.has(digit) }
  }
}

// Returns the unwritable integer nearest zero, and the positive one of a tie. The digits may be any
// at all, even with the same remainders. Zero is written with no digits, so it's never a gap.
pub fn nearest_gap(base: Base, digits: [i32]) -> Int? {
  claim if result is some(gap) {
    not can_write(base, digits, gap)
      and (every nearer in 1 - gap.abs()..gap.abs() { can_write(base, digits, nearer) })
      and (gap > 0 or can_write(base, digits, -gap))
  } else {
    every number: Whole { can_write(base, digits, number.value) }
  }

  var limit = 1
  for digit in digits { limit = max(limit, 2 * Int(digit).abs() + 1) }

  // The search tries each digit on each integer, so a repeat would cost as much as another digit.
  distinct = without_repeats(digits)
  is_written = written_up_to(base, distinct, limit)
  prove every number in -limit..limit + 1 {
    is_written[limit + number] == can_write(base, digits, number)
  } by {
    repeats_write_nothing_more(base, digits, distinct, number)
  }

  for distance in 1..limit + 1 {
    if not is_written[limit + distance] { return distance }
    if not is_written[limit - distance] { return -distance }
  }

  prove every number: Whole { can_write(base, digits, number.value) } by {
    small_numbers_suffice(base, digits, limit, number.value)
  }

  none
}

fn without_repeats(digits: [i32]) -> List<i32> {
  claim every digit in digits { result.has(digit) }
  claim every digit in result { digits.has(digit) }

  Set.of(digits).keys()
}

// Says which of -limit..=limit can be written, by starting at zero and adding digits on the right.
fn written_up_to(base: Base, digits: [i32], limit: Size) -> List<Bool> {
  proved require limit <= (1 << 32) + 1, every digit in digits { -limit < digit < limit }
  claim result.size == 2 * limit + 1
  claim every at, is_marked in result { is_marked == can_write(base, digits, at - limit) }

  proof writes_zero(base, digits)
  var is_written = List.filled(2 * limit + 1, false), waiting: List<Int> = [0]
  is_written[limit] = true
  while waiting.pop() is some(number) {
    invariant is_written.size == 2 * limit + 1, is_written[limit]
    invariant every at, is_marked in is_written {
      if is_marked { can_write(base, digits, at - limit) }
    }

    invariant every next in waiting { -limit <= next <= limit and is_written[limit + next] }
    invariant every done in -limit..limit + 1 {
      if is_written[limit + done] and not waiting.has(done) {
        marks_all_after(is_written, limit, done * base, digits)
      }
    }

    decreases waiting.size + is_written.count(is_marked => not is_marked)

    // No digit could bring this one back into range.
    if (number * base).abs() > 2 * limit { continue }

    spec (marked, queued) = (is_written, waiting)
    for tried, digit in digits {
      invariant is_written.size == marked.size, queued.is_prefix_of(waiting)
      invariant every at, is_marked in is_written {
        if marked[at] { is_marked } else { is_marked == waiting[queued.size..].has(at - limit) }
      }

      invariant every next in waiting[queued.size..] {
        -limit <= next <= limit and is_written[limit + next] and can_write(base, digits, next)
      }

      invariant marks_all_after(is_written, limit, number * base, digits[..tried])
      invariant waiting.size + is_written.count(is_marked => not is_marked)
        == queued.size + marked.count(is_marked => not is_marked)

      proof add_digit(base, digits, number, digit)
      longer = number * base + digit
      if longer.abs() <= limit and not is_written[limit + longer] {
        is_written[limit + longer] = true
        waiting.push(longer)
      }
    }
  }

  prove every number in -limit..limit + 1 {
    if can_write(base, digits, number) { is_written[limit + number] }
  } by {
    marks_every_writable(base, digits, is_written, limit, number)
  }

  is_written
}
