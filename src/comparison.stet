// Chooses how to compare two numbers. Every way gives the same answer, so this is only about time.

import ./places { Places }

// A number's places, and how many of them it has digits in.
pub data Extent { places: Places, size: Size }

// In either one's places, the other is converted if its own differ, and then subtracted.
pub type Way = in_first_places | in_second_places | as_big_integers

// The smaller number is the quicker to convert, so it usually goes into the larger one's places.
pub fn quickest_way(first: Extent, second: Extent) -> Way {
  is_first_smaller = first.rough_bits() < second.rough_bits()
  (smaller, larger) = if is_first_smaller { (first, second) } else { (second, first) }

  if larger.places is :fibonacci
      and smaller.places is not :fibonacci
      and smaller.rough_bits() > break_even_bits(larger.size) {
    return :as_big_integers
  }

  if is_first_smaller { :in_second_places } else { :in_first_places }
}

// Converting a number of this many bits into Fibonacci places takes about as long as converting a
// Fibonacci number of this size out of them. Going in takes about 0.01 ns times the square of the
// bits, and coming out up to 100 ns a digit. So they're about level where bits² is 10,000 × size.
fn break_even_bits(fibonacci_size: Size) -> Int { 100 * fibonacci_size.isqrt() }

// About how many bits the number has. Its count of digits alone would mislead, since one digit in
// the largest base is worth 31 in base 2.
fn Extent.rough_bits(self) -> Int {
  per_place = match @places {
    :powers(base) => base.abs().bit_width() - 1
    :factorials => @size.bit_width()
    :fibonacci => 1
  }

  @size * per_place
}
