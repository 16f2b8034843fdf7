// What each place is worth, and so what number a list of digits stands for.
//
// Every list in this package starts at the lowest place. A list of "columns" is one whose digits
// may be overfull or negative. Columns are i128s, so that a product's have room.

part proofs/places

pub type Base = Int where (it <= -2 or it >= 2) and -i32.max_value() <= it <= i32.max_value()

pub type Places = powers(Base) | factorials | fibonacci

// The places are worth 1, b, b², … or 1, 2, 6, 24, … or 1, 2, 3, 5, 8, … The Fibonacci rule also
// reaches down to place -1, which is worth 1.
pub spec fn Places.weight(self, place: Int) -> Int {
  claim result != 0, result.abs() > place
  claim if self is not :powers(_) { result >= 1 }

  if place <= 0 { return 1 }

  match self {
    :powers(base) => base * @weight(place - 1)
    :factorials => (place + 1) * @weight(place - 1)
    :fibonacci => @weight(place - 1) + @weight(place - 2)
  }
}

// The sum of each digit times the worth of its place.
pub spec fn Places.value(self, digits: [Int]) -> Int {
  top = digits.last() else return 0
  @value(digits[..digits.size - 1]) + top * @weight(digits.size - 1)
}

// The same, if the lowest digit is in the given place.
pub spec fn Places.shifted_value(self, digits: [Int], from: Int) -> Int {
  claim if from == 0 { result == @value(digits) }

  top = digits.last() else return 0
  @shifted_value(digits[..digits.size - 1], from) + top * @weight(from + digits.size - 1)
}

// The same, if each digit moves up by the count, and those that end below place 0 are left out.
pub spec fn Places.moved_value(self, digits: [Int], count: Int) -> Int {
  top = digits.last() else return 0
  place = digits.size - 1 + count
  @moved_value(digits[..digits.size - 1], count) + if place < 0 { 0 } else { top * @weight(place) }
}

// What a list has from a place upward.
pub spec fn from_place(list: [Int], place: Int) -> [Int] { list[min(max(place, 0), list.size)..] }

// What a list has in a place, which is 0 outside it.
pub spec fn held(list: [Int], place: Int) -> Int { list.get(place) else 0 }

// No column is ever further from zero than this, which leaves room in an i128 to carry it.
pub const max_column: i128 = 1 << 120

pub spec fn is_within(columns: [Int], bound: Int) -> Bool {
  every column in columns { -bound <= column <= bound }
}

// No digit is further from zero than a standard one in its place could be.
pub spec fn Places.is_small(self, digits: [Int]) -> Bool {
  match self {
    :powers(_) => is_within(digits, 1 << 31)
    :factorials => every place, digit in digits { -(place + 1) <= digit <= place + 1 }
    :fibonacci => is_within(digits, 1)
  }
}

// What each place gets if, from the top down, it takes as much of the number as fits.
pub spec fn Places.plain_digits(self, number: Int) -> [Int] {
  @shared_out(number, @first_above(number, 0))
}

pub spec fn Places.shared_out(self, number: Int, size: Int) -> [Int] {
  if size <= 0 { return [] }
  @shared_out(number % @weight(size - 1), size - 1) + [number / @weight(size - 1)]
}

// The first place, from this one up, that's too large for the number.
pub spec fn Places.first_above(self, number: Int, from: Int) -> Int {
  decreases number.abs() - from

  if @weight(from).abs() > number.abs() { from } else { @first_above(number, from + 1) }
}

// An integer and a list with no limit on their size, for claims about all of them.
pub spec data Whole { value: Int }
pub spec data Spelling { digits: List<Int> }

// How many of this place make one of the next. Fibonacci places have no such whole number.
pub fn Places.radix(self, place: Size) -> Int {
  require self is not :fibonacci
  claim result == @ratio(place), @weight(place + 1) == result * @weight(place)

  if self is :powers(base) { base } else { place + 2 }
}

// The same for proofs, whose places have no limit.
pub spec fn Places.ratio(self, place: Int) -> Int {
  if self is :powers(base) { base } else { place + 2 }
}
