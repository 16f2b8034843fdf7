// The record of what was carried between columns and their tidy digits.
//
// Only one list of carries leads from given columns to given digits. So it's read off afterward, in
// the same way for every system, and the passes that tidy don't have to keep it.

import ./places { Places }

// Returns what was carried into each place. The digits have to be worth the same as the columns,
// and be no longer.
pub fn between(places: Places, columns: [i128], digits: [Int]) -> List<i128> {
  require digits.size <= columns.size

  var carries = List.filled(columns.size, i128(0))
  var into_next: i128 = 0, into_second: i128 = 0
  for place, column in reverse columns {
    paid = match places {
      :fibonacci => into_next * (if place == 0 { 2 } else { 1 }) + into_second
      else => into_next * places.radix(place)
    }

    digit = if place < digits.size { digits[place] } else { 0 }
    carries[place] = digit + paid - column
    (into_next, into_second) = (carries[place], into_next)
  }

  carries
}
