// Runs each operation on long numbers, checks its answer and its time, and prints that time.
import bases { Numeral, System, find_unwritable }
import random
import ./helpers/checks { check, time_limit, timed }
import ./helpers/samples { from_to }

const linear_size = 1_000_000

// A product in factorial or Fibonacci places takes the square of the length, and so does converting
// into Fibonacci places. timed/ has other products and conversions at a million digits.
const shorter_size = 10_000

// What's promised for tidying or adding a million digits in the best-known sets with spare digits.
const promised_limit = 5s

fn random_digits(size: Size, seed: u64) -> List<Int> {
  var rng = random.new(seed)
  List.filled_by(size, place => rng.below(2 * place + 3) - place - 1)
}

fn run_linear(system: System, limit: Duration) {
  raw = random_digits(linear_size, 1)
  a = timed("tidy {linear_size} digits", () => system.tidy(raw).result, limit)
  b = system.tidy(random_digits(linear_size, 2)).result
  sum = timed("add", () => a.add(b).result, limit)
  check(timed("sub", () => sum.sub(b).result) == a, "difference")

  // Taking 1 from a lone top digit borrows through every place.
  round = system.tidy(List.filled(linear_size, 0) + [1]).result
  less = timed("long borrow", () => round.sub(system.from_int(1)).result)
  check(timed("compare", () => less.compare(round)) == -1, "comparison")
  check(timed("print and parse", () => system.parse("{a}")) == a, "text")

  // A shift gets as long as tidying does.
  raised = timed("shift up", () => a.shift(linear_size), limit)
  check(timed("shift down", () => raised.shift(-linear_size), limit) == a, "shift")
  check(timed("shift 1 up", () => system.from_int(1).shift(linear_size), limit) == round, "power")

  // In factorial places, this overfills many of them.
  half = linear_size / 2
  lowered = timed("drop half", () => a.shift(-half), limit)
  check(lowered == system.tidy(a.digits[half..]).result, "upper half")
}

fn run_mul_and_convert(system: System) {
  a = system.tidy(random_digits(shorter_size, 3)).result
  b = system.tidy(random_digits(shorter_size, 4)).result
  product = timed("mul {shorter_size} digits", () => a.mul(b).result)
  check(product.to_big() == a.to_big().mul(b.to_big()), "product")

  back = timed("convert and back", () => a.convert(System.balanced(7)).convert(system))
  check(back == a, "conversion")
}

fn run_spare_digits() {
  var systems: List<(Text, System)> = [
    ("base 2 with -1, 0 and 1", System.sparse(2, from_to(-1, 1))),
    ("base 10 with -6 to 6", System.sparse(10, from_to(-6, 6))),
  ]

  for width in 2..=8 { systems.push(("width {width}", System.non_adjacent(width))) }
  for (name, system) in systems {
    Console.print(name)
    run_linear(system, promised_limit)
    run_mul_and_convert(system)
  }

  Console.print("the most spare digits")
  fullest = timed("check", () => System.sparse(2, from_to(-1000, 1000)))
  check(timed("spell", () => fullest.from_int(-123_456_789)).to_int() == -123_456_789, "spelling")

  unsigned = System.partial_sparse(2, from_to(0, 1000))
  check(timed("dead end", () => unsigned.from_int(-1).to_int() catch _ { none }) is none, "end")
}

// Finding two numerals unequal mustn't take longer in a larger set, wherever they differ.
fn run_equality(base: Int, digits: [Int]) {
  Console.print("== in base {base} with {digits.size} digits")
  system = System.partial_sparse(base, digits, 1_000_000)
  numerals = List.filled_by(10_000, i => system.from_int(i))
  wanted = System.partial_sparse(base, digits.reversed(), 1_000_000).from_int(9999)
  check(timed("another number", () => numerals.find(wanted), 1s) == 9999, "match")

  // This set is as large and reaches as far, and only differs in the middle.
  var others = copy digits
  others[digits.size / 2] -= base
  stranger = System.partial_sparse(base, others, 1_000_000).from_int(7)
  sevens = List.filled(10_000, system.from_int(7))
  check(timed("another set", () => sevens.find(stranger), 1s) is none, "mismatch")
}

// Nor should it take longer for longer numerals, if it's their systems that differ.
fn run_long_equality() {
  ones = List.filled(linear_size, 1)
  (a, b) = (System.negative(-2).from_digits(ones), System.negative(-3).from_digits(ones))
  pair = [a, b]
  matches =
    timed("long digits", () => from_to(1, 100_000).count(i => pair[i % 2] == pair[1 - i % 2]), 1s)
  check(matches == 0, "mismatch")
}

fn main() {
  systems = [
    ("base -2", System.negative(-2)),
    ("balanced ternary", System.balanced(3)),
    ("base 3 with 0, 1 and -7", System.custom(3, [0, 1, -7])),
    ("factorial", System.factorial()),
    ("Fibonacci", System.fibonacci()),
  ]

  for (name, system) in systems {
    Console.print(name)
    run_linear(system, time_limit)
    run_mul_and_convert(system)
  }

  run_spare_digits()

  for base in [65_536, 999_999] {
    run_equality(base, from_to(0, base - 1))
    run_equality(base, from_to(-1, base))
  }

  run_long_equality()

  Console.print("the largest digits")
  check(timed("gap", () => find_unwritable(2, [0, -999_983, 1_000_000])) == 999_983, "gap")

  // 2 is a primitive root of this prime, so the carry takes 999,978 values before it repeats.
  circling = System.partial(2, [0, 999_979])
  check(
    timed("long circle", () => circling.from_int(1).to_int() catch _ { none }) is none,
    "circle",
  )
}
