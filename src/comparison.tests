fn binary(size: Size) -> Extent { Extent { places: :powers(2), size } }

fn fibonacci(size: Size) -> Extent { Extent { places: :fibonacci, size } }

test "numbers are compared in the larger one's places, even if it has fewer digits" {
  wide = Extent { places: :powers(1000), size: 100 }
  expect quickest_way(wide, binary(101)) == :in_first_places
  expect quickest_way(binary(101), wide) == :in_second_places
}

test "only a short number is converted into a long one's Fibonacci places" {
  long = fibonacci(1_000_000)
  expect quickest_way(long, binary(100_000)) == :in_first_places
  expect quickest_way(long, binary(100_001)) == :as_big_integers
  expect quickest_way(binary(100_001), long) == :as_big_integers
}

test "two long Fibonacci numbers are compared in their own places" {
  expect quickest_way(fibonacci(1_000_000), fibonacci(999_999)) == :in_first_places
}
