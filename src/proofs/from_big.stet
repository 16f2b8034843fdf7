part of from_big

// The columns so far are plain, and the number that's to go above them has the same sign.
spec fn can_spread(places: Places, columns: [Int], number: Int, sign: Int) -> Bool {
  places is not :fibonacci
    and places.is_plain(columns, sign)
    and places.is_small(columns)
    and sign * number * places.weight(columns.size) >= 0
}

// The columns are still plain, and have gained the number in units of the place above their old
// top.
spec fn is_spread(places: Places, before: [Int], after: [Int], number: Int, sign: Int) -> Bool {
  places.value(after) == places.value(before) + number * places.weight(before.size)
    and places.is_plain(after, sign)
    and places.is_small(after)
    and if number == 0 { after == before } else { after.size > before.size and after.last() != 0 }
}

proof fn quotient_shrinks(number: Int, radix: Int, quotient: Int, remainder: Int) {
  require number != 0, radix.abs() >= 2, quotient * radix + remainder == number
  require remainder.abs() < radix.abs(), remainder * number >= 0
  claim quotient.abs() < number.abs()
}

proof fn fits_once(rest: Int, sign: Int, weight: Int) {
  require sign == 1 or sign == -1, 0 <= rest < 2 * weight
  claim (sign * rest) / weight == if rest >= weight { sign } else { 0 }
  claim (sign * rest) % weight == sign * if rest >= weight { rest - weight } else { rest }
}

proof fn stays_plain(
  places: Places,
  digits: [Int],
  sign: Int,
  rest: Int,
  quotient: Int,
  digit: Int,
) {
  spec radix = places.ratio(digits.size)

  require places is not :fibonacci,
    places.is_plain(digits, sign),
    sign * rest * places.weight(digits.size) >= 0
  require quotient * radix + digit == rest, digit.abs() < radix.abs(), digit * rest >= 0, rest != 0

  claim places.is_plain(digits + [digit], sign),
    sign * quotient * places.weight(digits.size + 1) >= 0

  weight = places.weight(digits.size)
  prove places.weight(digits.size + 1) == radix * weight
  prove sign * digit * weight + weight.abs() <= (radix * weight).abs()
}

// Dividing by a span leaves a remainder that fits under its end, and both parts keep the sign.
proof fn divides_at(
  places: Places,
  digits: [Int],
  sign: Int,
  count: Int,
  number: Int,
  quotient: Int,
  remainder: Int,
) {
  spec (weight, span) = (places.weight(digits.size), ratio_across(places, digits.size, count))

  require places is not :fibonacci,
    count >= 0,
    places.is_plain(digits, sign),
    sign * number * weight >= 0
  require quotient * span + remainder == number,
    remainder.abs() < span.abs(),
    remainder * number >= 0

  claim places.weight(digits.size + count) == span * weight
  claim sign * remainder * weight >= 0, sign * quotient * places.weight(digits.size + count) >= 0
  claim sign * (places.value(digits) + remainder * weight)
    < places.weight(digits.size + count).abs()

  span_leads_up(places, digits.size, count)
  prove 0 <= sign * places.value(digits) < weight.abs()
  prove sign * remainder * weight + weight.abs() <= (span * weight).abs()
}

// Plain digits that are worth less than a place end under it, and stay plain with zeros up to
// there.
proof fn padding_stays_plain(places: Places, digits: [Int], padded: [Int], sign: Int, end: Int) {
  require places.is_plain(digits, sign),
    end >= 0,
    sign * places.value(digits) < places.weight(end).abs()
  require digits.size <= end or digits.last() != 0
  require digits.is_prefix_of(padded), padded.size == max(digits.size, end)
  require every place in digits.size..padded.size { padded[place] == 0 }
  claim padded.size == end,
    places.value(padded) == places.value(digits),
    places.is_plain(padded, sign)

  if digits.size > end {
    top = digits.size - 1
    places.weight_grows(end, top)
    divides_exactly(
      places.value(digits),
      sign,
      places.weight(top),
      digits[top],
      places.value(digits[..top]),
    )
    return
  }

  prove every size in digits.size..end + 1 {
    places.value(padded[..size]) == places.value(digits)
      and places.weight(digits.size).abs() <= places.weight(size).abs()
  } by {
    places.weight_grows(digits.size, size)
  }
}
