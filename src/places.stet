// What each place is worth, and so what number a list of digits stands for.
//
// Every list in this package starts at the lowest place. A list of "columns" is one whose digits
// may be overfull or negative. Columns are i128s, so that a product's have room.

import big

pub type Base = Int where (it <= -2 or it >= 2) and -i32.max_value() <= it <= i32.max_value()

pub type Places = powers(Base) | factorials | fibonacci

// The places are worth 1, b, b², … or 1, 2, 6, 24, … or 1, 2, 3, 5, 8, … The Fibonacci rule also
// reaches down to place -1, which is worth 1.
pub spec fn Places.weight(self, place: Int) -> Int {
  if place <= 0 { return 1 }

  match self {
    :powers(base) => base * @weight(place - 1)
    :factorials => (place + 1) * @weight(place - 1)
    :fibonacci => @weight(place - 1) + @weight(place - 2)
  }
}

// The sum of each digit times the worth of its place.
pub spec fn Places.value(self, digits: [Int]) -> Int {
  top = digits.last() else return 0
  @value(digits[..digits.size - 1]) + top * @weight(digits.size - 1)
}

// How many of this place make one of the next. Fibonacci places have no such whole number.
pub fn Places.radix(self, place: Size) -> Int {
  require self is not :fibonacci

  if self is :powers(base) { base } else { place + 2 }
}

pub fn Places.evaluate(self, columns: [i128]) -> big.Integer {
  if self is :fibonacci { return evaluate_fibonacci(columns) }

  var total = big.Integer.from_int(0)
  for place, column in reverse columns {
    total = total.mul_int(@radix(place)).add(big.Integer.from_i128(column))
  }

  total
}

// Works downward, trading what each place holds for as much in each of the two below it.
fn evaluate_fibonacci(columns: [i128]) -> big.Integer {
  var here = big.Integer.from_int(0), below = big.Integer.from_int(0)
  for column in reverse columns {
    (here, below) = (here.add(below).add(big.Integer.from_i128(column)), here)
  }

  here.add(below)
}

// Returns small columns that are worth the number. They still need tidying.
pub fn Places.spread(self, number: big.Integer) -> List<i128> {
  if self is :fibonacci { return spread_fibonacci(number) }

  var columns = List<i128>(), rest = number
  while not rest.is_zero() {
    radix = big.Integer.from_int(@radix(columns.size))
    division = rest.div_rem_truncated(radix) else panic("a radix is never 0")
    columns.push(division.remainder.to_i128() else panic("a remainder is less than its radix"))
    rest = division.quotient
  }

  columns
}

// Climbs to a place that's worth more than the number, and takes each that fits on the way down.
fn spread_fibonacci(number: big.Integer) -> List<i128> {
  var rest = number.abs(), columns = List<i128>()
  var weight = big.Integer.from_int(1), below = big.Integer.from_int(1)
  while weight.compare(rest) <= 0 {
    (weight, below) = (weight.add(below), weight)
    columns.push(0)
  }

  for place in reverse 0..columns.size {
    (weight, below) = (below, weight.sub(below))
    if weight.compare(rest) <= 0 {
      rest = rest.sub(weight)
      columns[place] = number.sign()
    }
  }

  columns
}
