// Shares a big integer out over places, each taking as much as fits from the top down.

import big
import ./halves { Splits, max_splits, ratio_across, span, span_leads_up }
import ./places { Places, divides_exactly, is_within }

part proofs/from_big

// Returns small columns that are worth the number. They still need tidying.
pub fn spread(places: Places, number: big.Integer) -> List<i128> {
  claim places.value(result) == number.value(),
    result == places.plain_digits(number.value()),
    places.is_small(result)

  if places is :fibonacci { return spread_fibonacci(number) }

  spec sign = if number.value() < 0 { -1 } else { 1 }
  var columns = List<i128>()
  spread_by_halves(places, edit columns, number, proof_only(sign), max_splits)
  proof places.plain_is_unique(columns, sign)
  columns
}

// A number with more bits than this is divided in two before it's spread.
const max_unsplit_bits = 512

// Adds the digits of a number that's in units of the place just above the columns.
fn spread_by_halves(
  places: Places,
  edit columns: List<i128>,
  number: big.Integer,
  sign: ProofOnly<Int>,
  splits: Splits,
) {
  proved require can_spread(places, columns, number.value(), sign)
  claim is_spread(places, old columns, columns, number.value(), sign)
  decreases splits

  bits = number.magnitude.bit_length()
  if bits <= max_unsplit_bits or splits == 0 {
    spread_by_places(places, edit columns, number, sign)
    return
  }

  // These places hold up to half of the bits.
  count = bits / 2 / (places.radix(columns.size + bits).abs() - 1).bit_width()
  end = columns.size + count
  division =
    number.div_rem_truncated(span(places, columns.size, count)) else panic("a span is never 0")
  proof divides_at(
    places,
    columns,
    sign,
    count,
    number.value(),
    division.quotient.value(),
    division.remainder.value(),
  )
  spread_by_halves(places, edit columns, division.remainder, sign, splits - 1)
  if division.quotient.is_zero() { return }

  spec lower = columns
  columns.grow_to(end, 0)
  proof padding_stays_plain(places, lower, columns, sign, end)
  spread_by_halves(places, edit columns, division.quotient, sign, splits - 1)
}

// Adds the same digits by dividing off one place at a time, which is quicker for a short number.
fn spread_by_places(
  places: Places,
  edit columns: List<i128>,
  number: big.Integer,
  sign: ProofOnly<Int>,
) {
  proved require can_spread(places, columns, number.value(), sign)
  claim is_spread(places, old columns, columns, number.value(), sign)

  spec whole = places.value(columns) + number.value() * places.weight(columns.size)
  var rest = number
  while not rest.is_zero() {
    invariant places.value(columns) + rest.value() * places.weight(columns.size) == whole

    // Division rounds toward zero, so no part of the number has the other sign.
    invariant places.is_plain(columns, sign), sign * rest.value() * places.weight(columns.size) >= 0
    invariant if columns.size == (old columns).size {
      columns == old columns and rest.value() == number.value()
    } else {
      number.value() != 0 and (rest.value() != 0 or columns.last() != 0)
    }

    decreases rest.value().abs()

    radix = big.Integer.from_int(places.radix(columns.size))
    division = rest.div_rem_truncated(radix) else panic("a radix is never 0")
    proof stays_plain(
      places,
      columns,
      sign,
      rest.value(),
      division.quotient.value(),
      division.remainder.value(),
    )
    columns.push(division.remainder.to_i128() else panic("a remainder is less than its radix"))
    proof quotient_shrinks(
      rest.value(),
      radix.value(),
      division.quotient.value(),
      division.remainder.value(),
    )
    rest = division.quotient
  }
}

// Climbs to a place that's worth more than the number, and takes each that fits on the way down.
fn spread_fibonacci(number: big.Integer) -> List<i128> {
  spec places = Places.fibonacci
  claim places.value(result) == number.value(), result == places.plain_digits(number.value())
  claim is_within(result, 1)

  sign = if number.negative { -1 } else { 1 }
  var rest = number.abs(), columns = List<i128>()
  var weight = big.Integer.from_int(1), below = big.Integer.from_int(1)
  while weight.compare(rest) <= 0 {
    invariant weight.value() == places.weight(columns.size)
    invariant below.value() == places.weight(columns.size - 1)
    invariant places.value(columns) == 0, every column in columns { column == 0 }
    invariant places.first_above(number.value(), columns.size)
      == places.first_above(number.value(), 0)
    decreases rest.value() + 1 - weight.value()

    (weight, below) = (weight.add(below), weight)
    columns.push(0)
  }

  for place in reverse 0..columns.size {
    invariant weight.value() == places.weight(place), below.value() == places.weight(place - 1)
    invariant 0 <= rest.value() < weight.value()
    invariant places.value(columns) + sign * rest.value() == number.value()
    invariant places.shared_out(sign * rest.value(), place) + columns[place..]
      == places.plain_digits(number.value())

    proof places.change_digit(columns, place, sign)
    proof fits_once(rest.value(), sign, places.weight(place))
    (weight, below) = (below, weight.sub(below))
    if weight.compare(rest) <= 0 {
      rest = rest.sub(weight)
      columns[place] = sign
    }
  }

  columns
}
