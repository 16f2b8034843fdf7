// What both conversions need in order to split a long number in two.
//
// Converting a place at a time takes the square of the length. Long big integers multiply and
// divide much faster than that, so a long number is converted by halves.

import big
import ./places { Base, Places }

// How many more times a number may be split, which bounds the stack. No number needs them all.
pub type Splits = Int where 0 <= it <= max_splits

pub const max_splits = 64

// How many of one place make one of the place that's count above it.
pub fn span(places: Places, from: Size, count: Size, splits: Splits = max_splits) -> big.Integer {
  proved require places is not :fibonacci, from + count <= 1 << 56
  claim result.value() == ratio_across(places, from, count), result.value() != 0
  decreases splits

  if places is :powers(base) {
    proof span_is_power(base, from, count)
    return big.Integer.from_int(base).pow(count)
  }

  if count > 32 and splits > 0 {
    half = count / 2
    proof spans_join(places, from, half, count - half)
    return span(places, from, half, splits - 1)
      .mul(span(places, from + half, count - half, splits - 1))
  }

  var product = big.Integer.from_int(1)
  for place in from..from + count { product = product.mul_int(places.radix(place)) }

  product
}

// The product of count radixes, from this place's upward.
pub spec fn ratio_across(places: Places, from: Int, count: Int) -> Int {
  claim from < 0 or result != 0

  if count <= 0 {
    1
  } else {
    ratio_across(places, from, count - 1) * places.ratio(from + count - 1)
  }
}

proof fn span_is_power(base: Base, from: Int, count: Int) {
  claim ratio_across(:powers(base), from, count) == big.power(base, count)

  if count > 0 { span_is_power(base, from, count - 1) }
}

proof fn spans_join(places: Places, from: Int, low: Int, high: Int) {
  require low >= 0, high >= 0
  claim ratio_across(places, from, low + high)
    == ratio_across(places, from, low) * ratio_across(places, from + low, high)

  if high > 0 { spans_join(places, from, low, high - 1) }
}

pub proof fn span_leads_up(places: Places, from: Int, count: Int) {
  require places is not :fibonacci, from >= 0, count >= 0
  claim places.weight(from + count) == ratio_across(places, from, count) * places.weight(from)

  if count > 0 { span_leads_up(places, from, count - 1) }
}
