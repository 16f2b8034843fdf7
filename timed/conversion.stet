// Times conversions and comparisons of a million digits, and checks their answers.
import bases { Numeral, System }
import big
import random
import ../test/helpers/checks { check, timed }
import ../test/helpers/samples { decimal }

const size = 1_000_000
const limit = 10s

fn lone_one(system: System) -> Numeral { system.from_int(1).shift(size) }

fn run_known_answers() {
  sevens = decimal().from_digits(List.filled(size, 7))
  ternary = timed("to balanced ternary", () => sevens.convert(System.balanced(3)), limit)
  check(ternary.digits.size == 2_095_904, "length")
  check(ternary.digits.first_items(5).reversed() == [-1, -1, 1, -1, 1], "lowest digits")
  check(timed("and back", () => ternary.convert(decimal()), limit) == sevens, "round trip")

  factorial = timed("factorial 1", () => lone_one(System.factorial()).to_big(), limit)
  check(factorial.magnitude.bit_length() == 18_488_905, "factorial")

  fibonacci = timed("Fibonacci 1", () => lone_one(System.fibonacci()).to_big(), limit)
  check(fibonacci.magnitude.bit_length() == 694_243, "Fibonacci number")
  check("{fibonacci}".ends_with("484376"), "end of a Fibonacci number")

  two = big.Integer.from_int(2)
  power = timed("to factorial", () => System.factorial().from_big(two.pow(size)), limit)
  check(power.digits.size == 68_403 and power.digits.last() == 3, "factorial digits")

  (negabinary, spaced) = (lone_one(System.negative(-2)), lone_one(System.non_adjacent(2)))
  less = spaced.sub(spaced.system.from_int(1)).result
  check(timed("compare", () => negabinary.compare(spaced), limit) == 0, "tie")
  check(timed("compare with less", () => negabinary.compare(less), limit) == 1, "order")
}

// Answers this long are checked by what they leave when divided by a prime.
const prime = 1_000_000_007

type Kind = base(Int) | factorial | fibonacci

fn remainder_of_digits(kind: Kind, digits: [Int]) -> Int {
  var total = 0, weight = 1, below = 1
  for place, digit in digits {
    total = (total + digit * weight).floor_mod(prime)
    next = match kind {
      :base(base) => weight * base
      :factorial => weight * (place + 2)
      :fibonacci => weight + below
    }

    (weight, below) = (next.floor_mod(prime), weight)
  }

  total
}

fn check_worth(kind: Kind, numeral: Numeral, number: big.Integer) {
  remainder = number.div_rem_floor(big.Integer.from_int(prime))?.remainder.to_int()
  check(remainder == remainder_of_digits(kind, numeral.digits), "value")
}

// Converts a drawn number each way, and compares it with long ones in other places.
fn run_drawn(kind: Kind, system: System, seed: u64) {
  Console.print("{kind}")
  var rng = random.new(seed)
  sign = if seed % 2 == 0 { 1 } else { -1 }
  numeral = system.tidy(List.filled_by(size, place => sign * rng.below(place + 2))).result
  check_worth(kind, numeral, timed("to_big", () => numeral.to_big(), limit))

  // This has about a million decimal digits.
  limbs = List.filled_by(51_906, _ => u64(rng.below(Int.max_value())) * 2 + 1)
  number = big.Nat.from_limbs(limbs).to_integer().mul_int(-sign)
  if kind is not :fibonacci {
    check_worth(kind, timed("from_big", () => system.from_big(number), limit), number)
  }

  other = System.negative(-4).from_big(number.shr(2_700_000))
  check(timed("compare", () => numeral.compare(other), limit) == numeral.sign(), "order")
}

fn main() {
  run_known_answers()

  systems: List<(Kind, System)> = [
    (:factorial, System.factorial()),
    (:factorial, System.factorial()),
    (:fibonacci, System.fibonacci()),
    (:fibonacci, System.fibonacci()),
    (:base(2), System.non_adjacent(8)),
    (:base(-2), System.custom(-2, [1, 531_442])),
    (:base(3), System.custom(3, [0, 1, -7])),
    (:base(999), System.balanced(999)),
    (:base(-1000), System.negative(-1000)),
  ]

  for seed, (kind, system) in systems { run_drawn(kind, system, u64(seed)) }
}
