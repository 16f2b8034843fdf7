part of gaps

spec fn spells(base: Base, digits: [Int], spelling: [Int], number: Int) -> Bool {
  Places.powers(base).value(spelling) == number and every digit in spelling { digits.has(digit) }
}

proof fn writes_zero(base: Base, digits: [Int]) { claim can_write(base, digits, 0) }

proof fn repeats_write_nothing_more(base: Base, digits: [Int], distinct: [Int], number: Int) {
  require every digit in digits { distinct.has(digit) }
  require every digit in distinct { digits.has(digit) }
  claim can_write(base, digits, number) == can_write(base, distinct, number)
}

proof fn add_digit(base: Base, digits: [Int], number: Int, digit: Int) {
  require can_write(base, digits, number), digits.has(digit)
  claim can_write(base, digits, number * base + digit)

  prove every spelling: Spelling {
    if spells(base, digits, spelling.digits, number) {
      can_write(base, digits, number * base + digit)
    }
  } by {
    lowest_digit(base, [digit] + spelling.digits)
  }
}

// Adding any digit to the shifted number gives one that's marked, or out of range.
spec fn marks_all_after(marks: [Bool], limit: Int, shifted: Int, digits: [Int]) -> Bool {
  every digit in digits { marks.get(limit + shifted + digit) != false }
}

spec fn is_closed(base: Base, digits: [Int], marks: [Bool], limit: Int) -> Bool {
  limit >= 0
    and marks.size == 2 * limit + 1
    and marks[limit]
    and (every digit in digits { -limit < digit < limit })
    and every done in -limit..limit + 1 {
      if marks[limit + done] { marks_all_after(marks, limit, done * base, digits) }
    }
}

proof fn marks_spelling(base: Base, digits: [Int], marks: [Bool], limit: Int, spelling: [Int]) {
  spec number = Places.powers(base).value(spelling)

  require is_closed(base, digits, marks, limit)
  require -limit <= number <= limit, every digit in spelling { digits.has(digit) }

  claim marks[limit + number]

  if spelling.size == 0 { return }
  lowest_digit(base, spelling)
  marks_spelling(base, digits, marks, limit, spelling[1..])
}

proof fn marks_every_writable(base: Base, digits: [Int], marks: [Bool], limit: Int, number: Int) {
  require is_closed(base, digits, marks, limit), -limit <= number <= limit
  claim if can_write(base, digits, number) { marks[limit + number] }

  prove every spelling: Spelling {
    if spells(base, digits, spelling.digits, number) { marks[limit + number] }
  } by {
    marks_spelling(base, digits, marks, limit, spelling.digits)
  }
}

// A number just past every digit differs from its last digit by a multiple of the base.
proof fn base_is_small(base: Base, digits: [Int], limit: Int) {
  require limit >= 1, every digit in digits { -limit < 2 * digit < limit }
  require can_write(base, digits, (limit + 1) / 2)
  claim base.abs() <= limit

  past = (limit + 1) / 2
  has_last_digit(base, digits, past)
}

// Any larger number has a last digit, and what's left is nearer zero.
proof fn small_numbers_suffice(base: Base, digits: [Int], limit: Int, number: Int) {
  require limit >= 1, every digit in digits { -limit < 2 * digit < limit }
  require every small in -limit..limit + 1 { can_write(base, digits, small) }
  claim can_write(base, digits, number)
  decreases number.abs()

  if -limit <= number <= limit { return }

  base_is_small(base, digits, limit)
  small = number.floor_mod(base.abs()) - base.abs()
  has_last_digit(base, digits, small)
  digit = digits.first_where(each => (small - each) % base == 0) else 0
  rest = (small - digit) / base + (number.floor_div(base.abs()) + 1) * base.sign()
  prove number == rest * base + digit
  small_numbers_suffice(base, digits, limit, rest)
  add_digit(base, digits, rest, digit)
}

proof fn has_last_digit(base: Base, digits: [Int], number: Int) {
  require number != 0, can_write(base, digits, number)
  claim any digit in digits { (number - digit) % base == 0 }

  prove every spelling: Spelling {
    if spells(base, digits, spelling.digits, number) {
      digits.has(spelling.digits[0]) and (number - spelling.digits[0]) % base == 0
    }
  } by {
    lowest_digit(base, spelling.digits)
  }
}
