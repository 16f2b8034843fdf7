// Times calls whose answers have a million digits and can't be written, and checks what they
// report.
import bases { Numeral, System, Unwritable }
import big
import ./helpers/checks { check, from_to, timed }

const size = 1_000_000

fn check_fails(what: Str, number: big.Integer, work: fn() -> Numeral fails Unwritable) {
  reported = timed(what, () => reported_by(work), 5s)
  check(reported == number, "unwritable number")
}

fn reported_by(work: fn() -> Numeral fails Unwritable) -> big.Integer? {
  _ = work() catch e { return e.number }
  none
}

// What a row of the same digit is worth.
fn repeated(digit: Int, base: Int, count: Size) -> big.Integer {
  top = big.Integer.from_int(base).pow(count).sub_int(1).mul_int(digit)
  top.div_rem_truncated(big.Integer.from_int(base - 1))?.quotient else panic("no base is 1")
}

fn run_ordinary(base: Int) {
  Console.print("ordinary base {base}")
  system = System.partial(base, from_to(0, base - 1))
  sevens = system.from_digits(List.filled(size, 7))
  check_fails("neg", repeated(-7, base, size), () => sevens.neg().result)
}

fn main() {
  for base in [10, 1000] { run_ordinary(base) }
}
