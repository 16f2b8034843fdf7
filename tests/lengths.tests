// Calls on long numbers. Finding one's sign, whether it fits an Int, or how it compares with a much
// smaller one mustn't convert it, and is held to a limit that any conversion of it goes past.
// Arithmetic with a short number mustn't take the square of the long one's length, which would take
// far longer than a test is allowed.
import bases { Numeral, System }
import tasks
import ./model { Sample }

const long_size = 1_000_000

// It's positive in every system, since its top place is an even one.
fn long_numeral(system: System) -> Numeral {
  system.tidy(List.filled_by(long_size + 1, place => if place % 2 == 0 { 1 } else { 0 })).result
}

// Fails the test if the work does more than a few passes over a long number. A test counts CPU time
// in steps, so this is the same on any machine. The calls below take at most 50 ms of it, and the
// conversions that they avoid take 500 ms or more.
fn without_converting<T: Copy + Owned>(work: fn() -> T) -> T {
  tasks.isolated(limits: tasks.Limits { cpu: :total(150ms) }, work)
}

test "a long number is soon known not to fit an Int" {
  long = long_numeral(System.factorial())
  expect without_converting(() => long.to_int()) is none
}

test "a short number is soon compared with a long one in another system" {
  (short, long) = (System.balanced(3).from_int(2), long_numeral(System.factorial()))
  expect without_converting(() => short.compare(long)) == -1
}

test "no question about the size of a long number converts it" {
  long = long_numeral(each(Sample.all).system())
  expect without_converting(() => long.sign()) == 1
  expect without_converting(() => long.to_int()) is none

  // At least one of these has other places than the long number's.
  for system in [System.negative(-2), System.fibonacci()] {
    short = system.from_int(Int.max_value())
    expect without_converting(() => long.compare(short)) == 1
    expect without_converting(() => short.compare(long)) == -1
  }
}

test "compare converts the smaller number, even if it has more digits" {
  wide = System.balanced(2_147_483_647).from_digits(List.filled(50_000, 1))
  narrow = System.negative(-2).from_digits(List.filled(50_001, 1))
  expect without_converting(() => wide.compare(narrow)) == 1
  expect without_converting(() => narrow.compare(wide)) == -1
}

test "a short factorial number soon multiplies a long one" {
  (two, long) = (System.factorial().from_int(2), long_numeral(System.factorial()))
  expect two.mul(long).result == long.add(long).result
}

test "arithmetic on a short number and a long one is quick, whichever comes first" {
  set_time_limit(120s)
  system = each(Sample.all).system()
  (three, long) = (system.from_int(3), long_numeral(system))
  (a, b) = each((three, long), (long, three))
  expect a.mul(b).result == long.add(long).result.add(long).result
  expect a.add(b).result.sub(b).result == a
}

test "a long Fibonacci number compares rightly with those next to it in other places" {
  long = System.fibonacci().from_int(each(-1, 1)).shift(50_000)
  step = each(-1, 0, 1)
  near = System.negative(-2).from_big(long.to_big().add_int(step))
  expect near.compare(long) == step and long.compare(near) == -step
}

test "a small number can have a very long spelling, which a lower limit on digits rules out" {
  expect System.custom(-2, [1, 531_442]).from_int(4).digits.size == 508_882
  expect System.custom(-2, [1, 531_442], max_digit: 1000) fails :digit_too_large(531_442)
}
