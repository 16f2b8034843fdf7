// The standard spelling in a set with spare digits, found slowly from the three rules' own words.
import big

pub fn nonzeros(digits: [Int]) -> Int { digits.count(digit => digit != 0) }

// The two have no leading zeros.
pub fn wins(a: [Int], b: [Int]) -> Bool {
  if nonzeros(a) != nonzeros(b) { return nonzeros(a) < nonzeros(b) }

  for place in 0..min(a.size, b.size) {
    if (a[place] == 0) != (b[place] == 0) { return a[place] == 0 }
  }

  for place in reverse 0..a.size {
    if a[place].abs() != b[place].abs() { return a[place].abs() < b[place].abs() }
    if a[place] != b[place] { return a[place] > 0 }
  }

  false
}

// A number's spelling is a last digit below a spelling of what's left. So this lists all that could
// ever be left, and then improves their spellings until none changes.
pub fn best_spelling(base: Int, digits: [Int], number: big.Integer) -> List<Int>? {
  var rests: List<big.Integer> = [number], positions = Map.of_pairs([("{number}", 0)])
  var splits = List<(Int, Int, Int)>(), at = 0
  while at < rests.size {
    for digit in digits {
      division = rests[at].sub_int(digit).div_rem_floor(big.Integer.from_int(base))
        else panic("a base isn't 0")
      if not division.remainder.is_zero() { continue }

      left = positions.get_or_insert("{division.quotient}", rests.size)
      if left == rests.size { rests.push(division.quotient) }
      splits.push((at, digit, left))
    }

    at += 1
  }

  var best: List<List<Int>?> = rests.map(rest => if rest.is_zero() { List<Int>() } else { none })
  var has_changed = true
  while has_changed {
    has_changed = false
    for (whole, digit, left) in reverse splits {
      spelling = [digit] + (best[left] else continue)
      if spelling.last() == 0 { continue }
      if best[whole] is some(known) and not wins(spelling, known) { continue }
      best[whole] = spelling
      has_changed = true
    }
  }

  best[0]
}
