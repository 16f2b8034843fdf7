// A tour of the package.
import bases { System }

// Each balanced ternary digit says which pan its weight goes in.
fn weigh(grams: Int) {
  numeral = System.balanced(3).from_int(grams)
  Console.print("{grams} is {numeral} in balanced ternary, so to weigh {grams} g:")
  for place, digit in reverse numeral.digits {
    pan = if digit > 0 { "opposite the load" } else { "beside the load" }
    if digit != 0 { Console.print("  put {3.pow(place)} g {pan}") }
  }
}

// Each factorial digit picks one of the letters that are left.
fn arrange(letters: Str, rank: Int) {
  numeral = System.factorial().from_int(rank)
  var left = letters.char_list(), word = ""
  for place in reverse 0..left.size - 1 {
    word.push_char(left.remove(numeral.digits.get(place) else 0))
  }

  word.push_char(left[0])
  Console.print(
    "{rank} is {numeral} in factorial digits, so arrangement {rank} of {letters} is {word}"
  )
}

// Each Fibonacci place is worth about 1.618 of the one below, and a mile is 1.609 km.
fn to_kilometres(miles: Int) {
  numeral = System.fibonacci().from_int(miles)
  shifted = numeral.shift(1)
  Console.print("{numeral} shifts up to {shifted}, so {miles} miles is about {shifted.to_big()} km")
}

fn add_in_negabinary() {
  negabinary = System.negative(-2)
  (a, b) = (negabinary.from_int(7), negabinary.from_int(-13))
  sum = a.add(b)
  Console.print("7 + -13 in base -2 is {a} + {b} = {sum.result}\n{sum}")
}

fn multiply_in_fibonacci() {
  fibonacci = System.fibonacci()
  (a, b) = (fibonacci.from_int(12), fibonacci.from_int(7))
  product = a.mul(b)
  Console.print("12 × 7 in Fibonacci digits is {a} × {b} = {product.result}\n{product}")
}

fn try_digits(base: Int, digits: [Int]) {
  verdict = "100 is {System.custom(base, digits).from_int(100)}" catch e { "{e}" }
  Console.print("In base {base} with {digits}, {verdict}")
}

fn main() {
  add_in_negabinary()
  multiply_in_fibonacci()
  weigh(32)
  arrange("abcde", 100)
  to_kilometres(50)
  try_digits(3, [0, 1, -7])
  try_digits(3, [0, 1, -4])
  try_digits(2, [-1, 0, 1])
}
