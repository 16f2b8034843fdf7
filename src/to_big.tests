import ./places { max_column }
import ./slow_worth { any_places, slow_worth }

fn worth(places: Places, columns: [i128]) -> Int? { evaluate(places, columns).to_int() }

test "each place has its usual worth" {
  expect worth(:powers(10), [4, 3, 2, 1]) == 1234
  expect worth(:powers(-2), [1, 1, 0, 1]) == 1 - 2 - 8
  expect worth(:factorials, [1, 2, 3, 4]) == 1 + 2 * 2 + 3 * 6 + 4 * 24
  expect worth(:fibonacci, [1, 10, 100, 1000, 10000]) == 1 + 20 + 300 + 5000 + 80000
  expect worth(each(:powers(3), :factorials, :fibonacci), []) == 0
}

test "columns that are long enough to be split are worth what they were" {
  places = any_places()
  (size, fullest) = (each(1024, 1025, 2051, 4100), each(1, max_column))
  columns = List.filled_by(size, place => (place * place % 7 - 3).sign() * fullest)
  expect evaluate(places, columns) == slow_worth(places, columns)
}
