// A slow model of what columns are worth, for the tests of both conversions.
import big
import ./places { Places }

// Works upward a place at a time, without splitting anything.
pub fn slow_worth(places: Places, columns: [i128]) -> big.Integer {
  var total = big.Integer.from_int(0)
  var weight = big.Integer.from_int(1), below = big.Integer.from_int(1)
  for place, column in columns {
    total = total.add(weight.mul(big.Integer.from_i128(column)))
    next = match places {
      :powers(base) => weight.mul_int(base)
      :factorials => weight.mul_int(place + 2)
      :fibonacci => weight.add(below)
    }

    (weight, below) = (next, weight)
  }

  total
}

pub fn any_places() -> Places {
  each(:powers(2), :powers(-3), :powers(-1000), :factorials, :fibonacci)
}
