// Spells long numbers in sets with spare digits, under a limit on memory.
import bases { System }
import big
import random
import ./helpers/checks { check, within_memory }

fn run_known_shift() {
  one = System.partial_sparse(2, [-1, 1, 998]).from_int(1)
  power = within_memory(100, "a shift by 10,000", () => one.shift(10_000))
  check(power.to_big() == big.Integer.from_int(2).pow(10_000), "power")
  check(power.digits.size == 9991, "length")
  check(power.digits.last_items(8).reversed() == [998, 1, 1, 1, 1, 1, 998, 998], "top digits")
  check(power.digits.first_items(4).reversed() == [1, 1, -1, 998], "bottom digits")
}

// Whatever the set and the number, memory mustn't grow as the length times the carries. Each length
// here makes that product three million or more, which is over the limit if each takes a digit.
fn run_drawn_set(seed: u64) {
  var rng = random.new(seed)
  base = [2, -2, 3][rng.below(3)]
  far = [30, 100, 300, 900][rng.below(4)] + rng.below(30)
  near: List<Int> = if base == 3 { [-1, 1, 3] } else { [-1, 1] }
  others: List<List<Int>> = [[far], [far, -far], [far, 0]]
  digits = near + others[rng.below(3)]
  system = System.partial_sparse(base, digits)

  size = 3_000_000 * (base.abs() - 1) / far
  period = [1, 2, 7, size][rng.below(4)]
  pattern = List.filled_by(period, _ => digits[rng.below(digits.size)])
  columns = List.filled_by(size, place => pattern[place % period])

  what = "tidying {size} digits in base {base} with {digits}"
  tidy = within_memory(100, what, () => system.tidy(columns).result)
  check(tidy.digits.all(digit => digits.has(digit)), "digits")

  var worth = big.Integer.from_int(0)
  for column in reverse columns { worth = worth.mul_int(base).add_int(column) }
  check(tidy.to_big() == worth, "value")
}

fn main() {
  run_known_shift()
  for seed in 0..16 { run_drawn_set(u64(seed)) }
}
