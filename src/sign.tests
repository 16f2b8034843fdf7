import ./columns { add_row }
import ./from_big { spread }
import ./to_big { evaluate }

test "the lower columns can outweigh the top one" {
  expect sign_of(:powers(10), [-101, 0, 1]) == -1
  expect sign_of(:powers(-2), [3, 1]) == 1
  expect sign_of(:factorials, [0, -3, 1]) == 0
  expect sign_of(:fibonacci, [-1, -1, -1, 1]) == -1
}

test "the sign is that of the value" (places: Places, digits: List<Int>) {
  columns = digits.map(digit => i128(digit))
  expect sign_of(places, columns) == evaluate(places, columns).sign()
}

test "the sign is found when nearly everything cancels" (digits: List<i8>) {
  places: Places = each(:powers(2), :powers(-2), :powers(-7), :factorials, :fibonacci)
  nudge = each(-1, 0, 1)
  var columns = digits.map(digit => i128(digit))
  add_row(edit columns, spread(places, evaluate(places, columns).sub_int(nudge)), -1)
  expect sign_of(places, columns) == nudge
}

// A product of two numbers with 2^38 digits can have columns as full as these.
test "the sign of very full columns is found in the largest base" {
  full = i128(1) << 100
  expect sign_of(:powers(i32.max_value()), [-full, -full, full]) == 1
  expect sign_of(:powers(-i32.max_value()), [full, full]) == -1
}
