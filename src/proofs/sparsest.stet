part of sparsest

pub proof fn standard_is_unique(base: Base, set: [Int], a: [Int], b: [Int]) {
  require is_standard(base, set, a), is_standard(base, set, b)
  require Places.powers(base).value(a) == Places.powers(base).value(b)
  claim a == b

  beats_rival(base, set, a, b)
  beats_rival(base, set, b, a)
}

// Leading zeros don't help a rival.
pub proof fn standard_is_lightest(base: Base, set: [Int], digits: [Int], other: [Int]) {
  require is_standard(base, set, digits), every digit in other { set.has(digit) }
  require Places.powers(base).value(digits) == Places.powers(base).value(other)
  claim nonzeros(digits) <= nonzeros(other)
  claim other == digits or other.last() == 0 or beats(digits, other)

  // Without them it's a spelling, which the standard one beats, and it has no more nonzero digits.
  tightening_only_helps(base, other)
}

proof fn beats_rival(base: Base, set: [Int], digits: [Int], other: [Int]) {
  require is_standard(base, set, digits)
  require spells(base, set, other, Places.powers(base).value(digits))
  claim other == digits or beats(digits, other)
}

// No leading digits are worth 0 together.
pub spec fn is_tight(base: Base, digits: [Int]) -> Bool {
  every place in 0..digits.size { Places.powers(base).value(digits[place..]) != 0 }
}

// The digits without any leading ones that are worth 0 together.
pub spec fn tightened(base: Base, digits: [Int]) -> [Int] {
  if Places.powers(base).value(digits) == 0 { return [] }
  [digits[0]] + tightened(base, digits[1..])
}

pub proof fn tightening_only_helps(base: Base, digits: [Int]) {
  spec tight = tightened(base, digits)
  claim tight.is_prefix_of(digits), is_tight(base, tight), tight.last() != 0
  claim Places.powers(base).value(tight) == Places.powers(base).value(digits)
  claim nonzeros(tight) <= nonzeros(digits)
  claim if digits.last() != 0 { tight == digits or nonzeros(tight) < nonzeros(digits) }

  if Places.powers(base).value(digits) == 0 { return }
  tightening_only_helps(base, digits[1..])
  lowest_digit(base, tight)
  prove digits == [digits[0]] + digits[1..]
  prove every place in 1..tight.size { tight[place..] == tightened(base, digits[1..])[place - 1..] }
  prove every place in 1..tight.size { Places.powers(base).value(tight[place..]) != 0 }
}

// What the digits have in the lowest places, with zeros where they run out.
pub spec fn padded(digits: [Int], places: Int) -> [Int] {
  claim result.size == max(places, 0), every place, digit in result { digit == held(digits, place) }

  if places <= 0 { [] } else { padded(digits, places - 1) + [held(digits, places - 1)] }
}

pub proof fn padding_adds_nothing(base: Base, digits: [Int], places: Int) {
  require places >= digits.size
  claim Places.powers(base).value(padded(digits, places)) == Places.powers(base).value(digits)
  claim nonzeros(padded(digits, places)) == nonzeros(digits)

  if places > digits.size {
    padding_adds_nothing(base, digits, places - 1)
  } else {
    prove padded(digits, places) == digits
  }
}

// What the digits from this place upward are worth, in units of that place.
pub spec fn above(base: Base, digits: [Int], place: Int) -> Int {
  if 0 <= place < digits.size { Places.powers(base).value(digits[place..]) } else { 0 }
}

pub proof fn above_splits(base: Base, digits: [Int], place: Int) {
  require place >= 0
  claim above(base, digits, place) == held(digits, place) + base * above(base, digits, place + 1)
}

// The order of beats, for lists of one size, in a form that follows them as they grow.
pub spec fn is_ahead(a: [Int], b: [Int]) -> Bool {
  if nonzeros(a) != nonzeros(b) { return nonzeros(a) < nonzeros(b) }
  if zero_key(a) != zero_key(b) { return zero_key(a) < zero_key(b) }
  has_nearer_top(a, b)
}

// A binary number with a 1 for each nonzero digit, in which the lowest place counts for most.
pub spec fn zero_key(digits: [Int]) -> Int {
  top = digits.last() else return 0
  2 * zero_key(digits[..digits.size - 1]) + if top == 0 { 0 } else { 1 }
}

pub spec fn has_nearer_top(a: [Int], b: [Int]) -> Bool {
  top = a.last() else return false
  other = b.last() else return false
  if top == other {
    has_nearer_top(a[..a.size - 1], b[..b.size - 1])
  } else {
    is_nearer(top, other)
  }
}

proof fn keys_follow_zeros(a: [Int], b: [Int], places: Int) {
  spec (own, others) = (zero_key(padded(a, places)), zero_key(padded(b, places)))

  require places >= 0

  claim if own == others { has_same_zeros(a, b, places) }
  claim if own < others { wins_on_zeros(a, b) }

  if places > 0 { keys_follow_zeros(a, b, places - 1) }
}

proof fn tops_follow_digits(a: [Int], b: [Int], places: Int) {
  require places >= 0, has_nearer_top(padded(a, places), padded(b, places))
  require every higher in places..max(a.size, b.size) { held(a, higher) == held(b, higher) }
  claim wins_on_digits(a, b)

  if places > 0 and held(a, places - 1) == held(b, places - 1) {
    tops_follow_digits(a, b, places - 1)
  }
}

pub proof fn ahead_beats(a: [Int], b: [Int], places: Int) {
  require a.size <= places, b.size <= places, is_ahead(padded(a, places), padded(b, places))
  claim beats(a, b)

  padding_adds_nothing(2, a, places)
  padding_adds_nothing(2, b, places)
  keys_follow_zeros(a, b, places)
  if has_nearer_top(padded(a, places), padded(b, places)) { tops_follow_digits(a, b, places) }
}
