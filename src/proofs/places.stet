part of places

pub proof fn Places.change_digit(self, digits: [Int], place: Int, digit: Int) {
  require 0 <= place < digits.size
  claim @value(digits.with_item_at(place, digit))
    == @value(digits) + (digit - digits[place]) * @weight(place)

  if place < digits.size - 1 { @change_digit(digits[..digits.size - 1], place, digit) }
}

pub proof fn Places.leading_zeros(self, digits: [Int], size: Int) {
  require 0 <= size <= digits.size, every i in size..digits.size { digits[i] == 0 }
  claim @value(digits) == @value(digits[..size])
}

pub proof fn Places.scale(self, digits: [Int], scaled: [Int], factor: Int) {
  require scaled.size == digits.size, every i, digit in digits { scaled[i] == factor * digit }
  claim @value(scaled) == factor * @value(digits)

  if digits.size > 0 {
    @scale(digits[..digits.size - 1], scaled[..digits.size - 1], factor)
  }
}

pub proof fn window_moves_down(columns: [Int], above: Int, on_top: Int) {
  require columns.size > 0
  claim with_window(columns, above, on_top)
    == with_window(columns[..columns.size - 1], above + on_top + columns[columns.size - 1], above)
}
