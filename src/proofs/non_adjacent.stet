part of non_adjacent

spec fn value(digits: [Int]) -> Int { Places.powers(2).value(digits) }

spec fn tail(digits: [Int]) -> [Int] {
  if digits.size == 0 { [] } else { digits[1..] }
}

proof fn splits(digits: [Int]) {
  claim value(digits) == held(digits, 0) + 2 * value(tail(digits))
  claim nonzeros(digits) == nonzeros(tail(digits)) + if held(digits, 0) == 0 { 0 } else { 1 }
}

// The number is a multiple of 2^count.
spec fn ends_in_zeros(number: Int, count: Int) -> Bool {
  count <= 0 or (number % 2 == 0 and ends_in_zeros(number / 2, count - 1))
}

spec fn last_digit(width: Width, number: Int) -> Int {
  claim is_digit(width, result), (number - result) % 2 == 0, result.abs() <= number.abs() by {
    cases width
  }

  half = 1 << (width - 1)
  if number % 2 == 0 { 0 } else { (number + half).floor_mod(2 * half) - half }
}

// What's left of the number once its last digit is taken off.
spec fn rest_of(width: Width, number: Int) -> Int {
  claim number == last_digit(width, number) + 2 * result
  claim if number == 0 { result == 0 } else { result.abs() < number.abs() } by { cases width }

  (number - last_digit(width, number)) / 2
}

proof fn odd_leaves_zeros(width: Width, number: Int) {
  require number % 2 != 0
  claim ends_in_zeros(rest_of(width, number), width - 1)
}

// The number's non-adjacent form.
spec fn form(width: Width, number: Int) -> [Int] {
  decreases number.abs()

  if number == 0 {
    []
  } else {
    [last_digit(width, number)] + form(width, rest_of(width, number))
  }
}

proof fn form_splits(width: Width, number: Int) {
  claim held(form(width, number), 0) == last_digit(width, number)
  claim tail(form(width, number)) == form(width, rest_of(width, number))
  claim nonzeros(form(width, number))
    == nonzeros(form(width, rest_of(width, number))) + if number % 2 == 0 { 0 } else { 1 }
}

pub spec fn are_digits(width: Width, digits: [Int]) -> Bool {
  every digit in digits { is_digit(width, digit) }
}

proof fn set_has(width: Width, digit: Int) {
  claim digit_set(width).has(digit) == is_digit(width, digit)

  if is_digit(width, digit) { prove range_list(-128, 128)[digit + 128] == digit }
}

pub proof fn set_spells(width: Width, digits: [Int]) {
  claim are_digits(width, digits) == every digit in digits { digit_set(width).has(digit) }

  prove every digit in digits { digit_set(width).has(digit) == is_digit(width, digit) } by {
    set_has(width, digit)
  }
}

proof fn form_spells(width: Width, number: Int) {
  claim value(form(width, number)) == number, form(width, number).last() != 0
  claim are_digits(width, form(width, number))
  decreases number.abs()

  if number == 0 { return }
  form_spells(width, rest_of(width, number))
  splits(form(width, number))
}

proof fn form_ends_in_zeros(width: Width, number: Int, count: Int) {
  require ends_in_zeros(number, count)
  claim every place in 0..count { held(form(width, number), place) == 0 }

  if count <= 0 { return }
  form_ends_in_zeros(width, number / 2, count - 1)
}

proof fn form_is_spaced(width: Width, number: Int) {
  claim is_spaced(width, form(width, number))
  decreases number.abs()

  if number == 0 { return }
  rest = rest_of(width, number)
  form_is_spaced(width, rest)
  if number % 2 != 0 {
    odd_leaves_zeros(width, number)
    form_ends_in_zeros(width, rest, width - 1)
  }
}

// No spelling has fewer nonzero digits. This follows a rival and the form upward together, while
// what's left of them differs by a small gap, and the form has some zeros to come. If those zeros
// cover the gap then the form costs no more than the rival, and otherwise it costs one more at
// most.
proof fn form_is_lightest(width: Width, rival: [Int], number: Int, zeros: Int) {
  spec gap = (number - value(rival)).abs()
  spec extra = nonzeros(form(width, number)) - nonzeros(rival)

  require are_digits(width, rival), 0 <= zeros < width, ends_in_zeros(number, zeros)

  claim if gap < 1 << zeros { extra <= 0 }
  claim if 2 * gap < (1 << width) + (1 << zeros) { extra <= 1 }

  decreases (rival.size, number.abs())

  if number == 0 { return }
  splits(rival)
  form_splits(width, number)
  prove is_digit(width, held(rival, 0))
  prove 1 <= 1 << zeros <= 1 << (width - 1) and 1 << width == 2 * (1 << (width - 1))
  if number % 2 != 0 {
    // The form pays for a digit here, and gets its zeros in return.
    odd_leaves_zeros(width, number)
    prove zeros == 0
    form_is_lightest(width, tail(rival), rest_of(width, number), width - 1)
  } else if zeros == 0 {
    form_is_lightest(width, tail(rival), number / 2, 0)
  } else {
    form_is_lightest(width, tail(rival), number / 2, zeros - 1)
  }
}

proof fn wins_from_above(a: [Int], b: [Int]) {
  require (held(a, 0) == 0) == (held(b, 0) == 0), wins_on_zeros(tail(a), tail(b))
  claim wins_on_zeros(a, b)
}

// A rival that's slightly off needs a nonzero digit where the form still has zeros.
proof fn near_miss_loses(width: Width, rival: [Int], number: Int, zeros: Int) {
  require zeros >= 0, ends_in_zeros(number, zeros), 0 < (number - value(rival)).abs() < 1 << zeros
  claim wins_on_zeros(form(width, number), rival)
  decreases zeros

  splits(rival)
  if held(rival, 0) != 0 { return }

  near_miss_loses(width, tail(rival), number / 2, zeros - 1)
  wins_from_above(form(width, number), rival)
}

proof fn form_has_lowest_zeros(width: Width, rival: [Int]) {
  spec number = value(rival)

  require are_digits(width, rival), rival.last() != 0

  claim rival == form(width, number) or wins_on_zeros(form(width, number), rival)

  if rival.size == 0 { return }
  splits(rival)
  rest = rest_of(width, number)
  prove is_digit(width, rival[0])
  if rival[0] == last_digit(width, number) {
    form_has_lowest_zeros(width, rival[1..])
    if rival[1..] == form(width, rest) { return }
  } else {
    near_miss_loses(width, rival[1..], rest, width - 1)
  }

  wins_from_above(form(width, number), rival)
}

proof fn form_is_standard(width: Width, number: Int) {
  claim sparsest.is_standard(2, digit_set(width), form(width, number)),
    value(form(width, number)) == number

  form_spells(width, number)
  set_spells(width, form(width, number))
  prove every rival: Spelling {
    if sparsest.spells(2, digit_set(width), rival.digits, number) {
      rival.digits == form(width, number) or sparsest.beats(form(width, number), rival.digits)
    }
  } by {
    form_is_lightest(width, rival.digits, number, 0)
    form_has_lowest_zeros(width, rival.digits)
  }
}

pub proof fn standard_is_spaced(width: Width, digits: [Int]) {
  require sparsest.is_standard(2, digit_set(width), digits)
  claim is_spaced(width, digits)

  form_is_standard(width, value(digits))
  sparsest.standard_is_unique(2, digit_set(width), digits, form(width, value(digits)))
  form_is_spaced(width, value(digits))
}

// Taking these last digits off the start, one at a time, leaves the rest.
spec fn leads(width: Width, start: Int, digits: [Int], rest: Int) -> Bool {
  digit = digits.last() else return start == rest
  before = digit + 2 * rest
  digit == last_digit(width, before) and leads(width, start, digits[..digits.size - 1], before)
}

proof fn leads_under(width: Width, start: Int, digits: [Int], rest: Int) {
  require leads(width, start, digits, rest), rest != 0 or digits.last() != 0
  claim digits + form(width, rest) == form(width, start)

  digit = digits.last() else return
  leads_under(width, start, digits[..digits.size - 1], digit + 2 * rest)
}

proof fn leads_to_form(width: Width, start: Int, digits: [Int], kept: [Int]) {
  require leads(width, start, digits, 0), kept.is_prefix_of(digits), kept.last() != 0
  require every place in kept.size..digits.size { digits[place] == 0 }
  claim kept == form(width, start)

  if digits.size > kept.size {
    leads_to_form(width, start, digits[..digits.size - 1], kept)
  } else {
    leads_under(width, start, digits, 0)
  }
}

proof fn low_bits_decide(width: Width, a: Int, b: Int) {
  require (a - b) % 256 == 0
  claim last_digit(width, a) == last_digit(width, b)
}

proof fn one_more_bit(higher: Int, bits: Int, column: Int, count: Int) {
  require 1 <= count <= max_width, (higher - bits) % (1 << (count - 1)) == 0
  claim (column + 2 * higher - (2 * bits + column).floor_mod(256)) % (1 << count) == 0
}
