// Times conversions and comparisons of a million digits, and checks their answers.
import bases { Numeral, System }
import big
import ./helpers/checks { check, from_to, timed }

const size = 1_000_000
const limit = 10s

fn lone_one(system: System) -> Numeral { system.from_int(1).shift(size) }

fn run_known_answers() {
  decimal = System.partial(10, from_to(0, 9))
  sevens = decimal.from_digits(List.filled(size, 7))
  ternary = timed("to balanced ternary", () => sevens.convert(System.balanced(3)), limit)
  check(ternary.digits.size == 2_095_904, "length")
  check(ternary.digits.first_items(5).reversed() == [-1, -1, 1, -1, 1], "lowest digits")
  check(timed("and back", () => ternary.convert(decimal), limit) == sevens, "round trip")

  factorial = timed("factorial 1", () => lone_one(System.factorial()).to_big(), limit)
  check(factorial.magnitude.bit_length() == 18_488_905, "factorial")

  fibonacci = timed("Fibonacci 1", () => lone_one(System.fibonacci()).to_big(), limit)
  check(fibonacci.magnitude.bit_length() == 694_243, "Fibonacci number")
  check("{fibonacci}".ends_with("484376"), "end of a Fibonacci number")

  two = big.Integer.from_int(2)
  power = timed("to factorial", () => System.factorial().from_big(two.pow(size)), limit)
  check(power.digits.size == 68_403 and power.digits.last() == 3, "factorial digits")

  (negabinary, spaced) = (lone_one(System.negative(-2)), lone_one(System.non_adjacent(2)))
  less = spaced.sub(spaced.system.from_int(1)).result
  check(timed("compare", () => negabinary.compare(spaced), limit) == 0, "tie")
  check(timed("compare with less", () => negabinary.compare(less), limit) == 1, "order")
}

fn main() { run_known_answers() }
