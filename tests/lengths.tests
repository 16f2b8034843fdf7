// Calls that need only a few passes over a long number. One that takes the square of its length
// goes past the limit on a test's steps.
import bases { Numeral, System }

const long_size = 200_000

fn long_numeral(system: System) -> Numeral { system.tidy(List.filled(long_size, 1)).result }

test "a long number is soon known not to fit an Int" {
  expect long_numeral(System.factorial()).to_int() is none
}

test "a short number is soon compared with a long one in another system" {
  expect System.balanced(3).from_int(2).compare(long_numeral(System.factorial())) == -1
}
