// The terms and lemmas for proving a pass that goes down Fibonacci columns. Nothing here runs.
//
// A Fibonacci place is worth the two below it together. So a pass can trade all that it has met for
// two amounts, which are its window, and move those down a place at a time.

import ./places { Places, max_column }

// What Fibonacci columns are worth with two more amounts: one in the place just above them, and one
// in their own top place.
pub spec fn with_window(columns: [Int], above: Int, on_top: Int) -> Int {
  Places.fibonacci.value(columns)
    + above * Places.fibonacci.weight(columns.size)
    + on_top * Places.fibonacci.weight(columns.size - 1)
}

// Why such a window doesn't overflow. Moving it down a place shrinks 2 × above - 3 × on_top by a
// third, unless its two amounts are both large and of one sign, and then it outweighs the columns.
pub spec fn is_steady(above: Int, on_top: Int) -> Bool {
  (2 * above - 3 * on_top).abs() <= 14 * max_column
    and above.abs() <= 18 * max_column
    and on_top.abs() <= 18 * max_column
}

pub proof fn window_moves_down(columns: [Int], above: Int, on_top: Int) {
  require columns.size > 0
  claim with_window(columns, above, on_top)
    == with_window(columns[..columns.size - 1], above + on_top + columns[columns.size - 1], above)
}

pub proof fn below_second_place(columns: [Int], bound: Int) {
  require bound >= 0, every column in columns { -bound <= column <= bound }
  claim Places.fibonacci.value(columns).abs()
    <= bound * (Places.fibonacci.weight(columns.size + 1) - 2)

  top = columns.last() else return
  weight = Places.fibonacci.weight(columns.size - 1)
  below_second_place(columns[..columns.size - 1], bound)
  prove (top * weight).abs() <= bound * weight
}

pub proof fn window_outweighs(columns: [Int], above: Int, on_top: Int, bound: Int) {
  require bound >= 0, every column in columns { -bound <= column <= bound }
  claim if above > bound and on_top > bound { with_window(columns, above, on_top) > 0 }
  claim if above < -bound and on_top < -bound { with_window(columns, above, on_top) < 0 }
}
