// Which of a number's spellings is the standard one, where a base and its digits allow several.

import ./places { Base, Places, Spelling, held, lowest_digit }

part proofs/sparsest

// It beats every other spelling of its number in this set.
pub spec fn is_standard(base: Base, set: [Int], digits: [Int]) -> Bool {
  spec number = Places.powers(base).value(digits)
  spells(base, set, digits, number) and every rival: Spelling {
    if spells(base, set, rival.digits, number) {
      rival.digits == digits or beats(digits, rival.digits)
    }
  }
}

// The digits are all in the set, have no leading zeros, and are worth the number.
pub spec fn spells(base: Base, set: [Int], digits: [Int], number: Int) -> Bool {
  Places.powers(base).value(digits) == number
    and digits.last() != 0
    and every digit in digits { set.has(digit) }
}

pub spec fn beats(a: [Int], b: [Int]) -> Bool {
  if nonzeros(a) != nonzeros(b) { return nonzeros(a) < nonzeros(b) }
  wins_on_zeros(a, b) or (has_same_zeros(a, b, max(a.size, b.size)) and wins_on_digits(a, b))
}

pub spec fn nonzeros(digits: [Int]) -> Int { digits.count(digit => digit != 0) }

// In the lowest place where just one of them has a 0, it's a that has it.
pub spec fn wins_on_zeros(a: [Int], b: [Int]) -> Bool {
  any place in 0..b.size {
    held(a, place) == 0 and held(b, place) != 0 and has_same_zeros(a, b, place)
  }
}

// The two have their zeros in the same places, as far up as this many places go.
pub spec fn has_same_zeros(a: [Int], b: [Int], places: Int) -> Bool {
  every place in 0..places { (held(a, place) == 0) == (held(b, place) == 0) }
}

// In the highest place where they differ, a has the nearer digit.
pub spec fn wins_on_digits(a: [Int], b: [Int]) -> Bool {
  spec size = max(a.size, b.size)
  any place in 0..size {
    is_nearer(held(a, place), held(b, place))
      and every higher in place + 1..size { held(a, higher) == held(b, higher) }
  }
}

// It's nearer zero than the other, or as near and the positive one.
pub spec fn is_nearer(digit: Int, other: Int) -> Bool {
  digit.abs() < other.abs() or (digit > 0 and other == -digit)
}
