// Laws about several calls. This file is only here for its proofs, and users can't import it.
import ./bases { Numeral, System }

// If the other system can write the number at all, converting back gives the same digits.
pub fn there_and_back(numeral: Numeral, other: System) -> Numeral {
  claim succeeds == other.is_writable(numeral.value())
  claim if succeeds { result.digits == numeral.digits }

  back = numeral.convert(other).convert(numeral.system)
  proof numeral.system.standard_is_unique(back.digits, numeral.digits)
  back
}

// Tidying leaves standard digits as they are.
pub fn tidy_again(numeral: Numeral) -> Numeral {
  claim succeeds and result.digits == numeral.digits

  again = numeral.system.tidy(numeral.digits).result
  proof numeral.system.standard_is_unique(again.digits, numeral.digits)
  again
}

// from_digits takes the digits of every numeral.
pub fn from_own_digits(numeral: Numeral) -> Numeral {
  claim succeeds and result.digits == numeral.digits

  numeral.system.from_digits(numeral.digits)
}

// Taking away what was added gives the same digits.
pub fn add_then_sub(a: Numeral, b: Numeral) -> Numeral {
  claim succeeds == a.system.is_writable(a.value() + b.value())
  claim if succeeds { result.digits == a.digits }

  back = a.add(b).result.sub(b).result
  proof a.system.standard_is_unique(back.digits, a.digits)
  back
}
