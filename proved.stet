// Laws about several calls. This file is only here for its proofs, and users can't import it.
import ./bases { Numeral, System }

// If the other system can write the number at all, converting back gives the same digits.
pub fn there_and_back(numeral: Numeral, other: System) -> Numeral {
  claim succeeds == other.is_writable(numeral.value())
  claim if succeeds { result.digits == numeral.digits }

  back = numeral.convert(other).convert(numeral.system)
  proof numeral.system.standard_is_unique(back.digits, numeral.digits)
  back
}

// Tidying leaves standard digits as they are.
pub fn tidy_again(numeral: Numeral) -> Numeral {
  claim succeeds and result.digits == numeral.digits

  again = numeral.system.tidy(numeral.digits).result
  proof numeral.system.standard_is_unique(again.digits, numeral.digits)
  again
}

// from_digits takes the digits of every numeral.
pub fn from_own_digits(numeral: Numeral) -> Numeral {
  claim succeeds and result.digits == numeral.digits

  numeral.system.from_digits(numeral.digits)
}

// Taking away what was added gives the same digits.
pub fn add_then_sub(a: Numeral, b: Numeral) -> Numeral {
  claim succeeds == a.system.is_writable(a.value() + b.value())
  claim if succeeds { result.digits == a.digits }

  back = a.add(b).result.sub(b).result
  proof a.system.standard_is_unique(back.digits, a.digits)
  back
}

// A shift by 0 gives the same digits.
pub fn shift_by_zero(numeral: Numeral) -> Numeral {
  claim succeeds and result.digits == numeral.digits

  same = numeral.shift(0)
  proof numeral.system.standard_is_unique(same.digits, numeral.digits)
  same
}

// In a base, shifting up multiplies the number by the base once for each place.
pub fn shift_up(numeral: Numeral, base: Int, count: Int) -> Numeral {
  proved require numeral.system.has_base(base), 0 <= count <= 1_000_000
  spec product = numeral.value() * base.power(count)
  claim succeeds == numeral.system.is_writable(product)
  claim if succeeds { result.spells(numeral.system, product) }

  proof numeral.moving_multiplies(base, count)
  numeral.shift(count)
}

// Two numerals that differ only in the digits that a shift drops get the same answer.
pub fn shift_both_down(a: Numeral, b: Numeral, count: Int) -> (Numeral, Numeral) {
  proved require identical(a.system, b.system), count <= 0, a.agrees_from(b, -count)
  claim succeeds and result.0.digits == result.1.digits

  (a.shift(count), b.shift(count))
}
