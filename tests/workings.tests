// Known workings, with their columns and carries written from the highest place, as they print.
import bases { System, Working }
import ../test/helpers/samples { decimal, from_to }

fn expect_working(working: Working, spelling: Str, columns: [i128], carries: [i128]) {
  expect "{working.result}" == spelling
  expect working.columns.reversed() == columns and working.carries.reversed() == carries
}

test "5 + 5 in Fibonacci places carries both ways" {
  five = System.fibonacci().from_int(5)
  expect_working(five.add(five), "10010", [0, 2, 0, 0, 0], [1, -1, 0, 0, 0])
}

test "a sum of numbers in two systems is worked out in the first one's places" {
  (seven, twelve) = (System.negative(-2).from_int(7), System.fibonacci().from_int(12))
  expect_working(seven.add(twelve), "10111", [1, 0, 1, 1, 1], [0, 0, 0, 0, 0])
  expect_working(twelve.add(seven), "101001", [0, 1, 1, 1, 1, 1], [1, 0, 1, 0, 0, 0])
}

test "a negative factorial number times a Fibonacci one has negative columns" {
  product = System.factorial().from_int(-5).mul(System.fibonacci().from_int(4))
  expect_working(product, "-310", [-2, -4, 0], [-1, 0, 0])
}

test "the working of 0 + 0 has no columns, and its table is just the labels" {
  zero = System.factorial().from_int(0)
  expect_working(zero.add(zero), "0", [], [])
  expect "{zero.add(zero)}" == "place\ncolumn\ncarry in\ndigit\n"
}

// The longer of these is the first that's multiplied as big integers.
test "the square of a long row of ones has columns that count up and back down" {
  (size, square_size) = each((1000, 1999), (1001, 2001))
  ones = decimal().from_digits(List.filled(size, 1))
  square = ones.mul(ones)
  expect square.columns == (from_to(1, size) + from_to(1, size - 1).reversed()).map(n => i128(n))

  text = "{square.result}"
  expect text.size == square_size
    and text.starts_with("1234567901")
    and text.ends_with("0987654321")
}
