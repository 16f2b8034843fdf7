// The record of what was carried between columns and their tidy digits.
//
// Only one list of carries leads from given columns to given digits. So it's read off afterward, in
// the same way for every system, and the passes that tidy don't have to keep it.

import ./places { Places, held, is_within, max_column }
import ./window { below_second_place, is_steady }

part proofs/carries

// Each digit is its column, plus the carry into its place, less what it paid for those above it.
// Nothing comes into the lowest place, or leaves the highest.
pub spec fn explain(places: Places, columns: [Int], carries: [Int], digits: [Int]) -> Bool {
  carries.size == columns.size
    and digits.size <= columns.size
    and held(carries, 0) == 0
    and every place, column in columns {
      held(digits, place) == column + carries[place] - paid_by(places, carries, place)
    }
}

spec fn paid_by(places: Places, carries: [Int], place: Int) -> Int {
  match places {
    :powers(base) => base * held(carries, place + 1)
    :factorials => (place + 2) * held(carries, place + 1)
    :fibonacci =>
      (if place == 0 { 2 } else { 1 }) * held(carries, place + 1) + held(carries, place + 2)
  }
}

// Returns what was carried into each place.
pub fn between(places: Places, columns: [i128], digits: [Int]) -> List<i128> {
  proved require digits.size <= columns.size, places.value(digits) == places.value(columns)
  proved require is_within(columns, max_column)
  claim explain(places, columns, result, digits)

  var carries = List.filled(columns.size, i128(0))
  var into_next: i128 = 0, into_second: i128 = 0
  for place, column in reverse columns {
    invariant into_next == held(carries, place), into_second == held(carries, place + 1)

    // The carries found so far account for the digits above.
    invariant every done in place..columns.size {
      held(digits, done) == columns[done] + carries[done] - paid_by(places, carries, done)
    }

    // What the lower places have lost is what they've paid for.
    invariant has_paid(places, columns, digits, place, into_next, into_second)

    // So Fibonacci carries stay small, although each is the sum of the two above it.
    invariant if places is :fibonacci and place > 0 { is_steady(into_next, into_second) }

    proof payment_fits(places, columns, digits, place, into_next, into_second)
    paid = match places {
      :fibonacci => into_next * (if place == 0 { 2 } else { 1 }) + into_second
      else => into_next * places.radix(place)
    }

    digit = if place < digits.size { digits[place] } else { 0 }
    carries[place] = digit + paid - column
    (into_next, into_second) = (carries[place], into_next)
  }

  carries
}
