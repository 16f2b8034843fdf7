// Times calls whose answers have a million digits and can't be written, and checks what they
// report.
import bases { Numeral, ShiftTooLarge, System, Unwritable }
import big
import ../test/helpers/checks { check, timed }
import ../test/helpers/samples { decimal, from_to, ordinary }

const size = 1_000_000

fn check_fails(what: Str, number: big.Integer, work: fn() -> Numeral fails Unwritable) {
  reported = timed(what, () => reported_by(work), 5s)
  check(reported == number, "unwritable number")
}

fn reported_by(work: fn() -> Numeral fails Unwritable) -> big.Integer? {
  _ = work() catch e { return e.number }
  none
}

// What a row of the same digit is worth.
fn repeated(digit: Int, base: Int, count: Size) -> big.Integer {
  top = big.Integer.from_int(base).pow(count).sub_int(1).mul_int(digit)
  top.div_rem_truncated(big.Integer.from_int(base - 1))?.quotient else panic("no base is 1")
}

fn run_ordinary(base: Int) {
  Console.print("ordinary base {base}")
  system = ordinary(base)
  sevens = system.from_digits(List.filled(size, 7))
  negated = repeated(-7, base, size)
  check_fails("neg", negated, () => sevens.neg().result)
  check_fails("sub", negated.add_int(1), () => system.from_int(1).sub(sevens).result)
  check_fails("tidy", negated, () => system.tidy(List.filled(size, -7)).result)
  check_fails("from_big", negated, () => system.from_big(negated))

  // The same number in other places.
  mirror = System.partial(-base, [-7, 7])
  other = mirror.from_digits(List.filled_by(size, place => if place % 2 == 0 { -7 } else { 7 }))
  check_fails("convert", negated, () => other.convert(system))
  check_fails("add", negated.add_int(1), () => system.from_int(1).add(other).result)

  for length in [1, 1000, size / 2] {
    left = system.from_digits(List.filled(size - length, 7))
    right = System.partial(base, from_to(1 - base, 0)).from_digits(List.filled(length, -3))
    product = repeated(7, base, size - length).mul(repeated(-3, base, length))
    check_fails("mul by {length} digits", product, () => left.mul(right).result)
  }
}

// A shift leaves a multiple of the base, for which this set has no lowest digit.
fn run_shift(base: Int) {
  Console.print("base {base} with just 1")
  one = System.partial(base, [1]).from_int(1)
  check_fails("shift", big.Integer.from_int(base).pow(size), () => {
    one.shift(size) catch ShiftTooLarge(_) { panic("a million places are allowed") }
  })
}

fn run_message() {
  sevens = decimal().from_digits(List.filled(size, 7))
  message = timed("message", () => ("{sevens.neg().result}") catch e { "{e}" }, 5s)
  check(message == "these digits can't write -" + "7".repeat(size), "message")
}

fn main() {
  run_message()
  for base in [10, 1000] { run_ordinary(base) }
  for base in [3, -1000, 1_000_000] { run_shift(base) }
}
