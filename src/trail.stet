// How the search stores the digits that a path has chosen so far.

import ./packed { Packed }

// A digit, or a packed list of them, on top of lower ones. Paths share those, and so only take
// memory where they differ.
pub type Trail = start | digit(i32, Frozen<Trail>) | packed(Frozen<PackedLink>)

pub type PackedLink { upper: Packed, lower: Trail }

// The digit that was just added, or 0 if the trail is empty or its top has been packed since.
//
// That 0 never decides anything. The search only asks this of two paths that it has just given a
// digit, and doesn't pack until it has finished comparing them. The proof of Search.extended covers
// that.
pub fn Trail.top(self) -> i32 {
  if self is :digit(digit, _) { digit } else { 0 }
}

// Packs the highest digits, as far down as the count or the first that are already packed.
pub fn Trail.with_top_packed(self, count: Int) -> Trail {
  claim result.digits() == @digits()

  var digits = List<i32>(), rest = self
  while digits.size < count and rest is :digit(digit, lower) {
    digits.push(digit)
    rest = lower.value
  }

  digits.reverse()
  :packed(Frozen.of(PackedLink { upper: Packed(digits), lower: rest }))
}

pub fn Trail.to_list(self) -> List<i128> {
  claim result == @digits()

  var digits = List<i128>(), rest = self
  loop {
    invariant rest.digits() + digits.reversed() == @digits()
    decreases rest.links()

    match rest {
      :start => break
      :digit(digit, lower) => {
        digits.push(digit)
        rest = lower.value
      }
      :packed(link) => {
        link.upper.push_reversed(edit digits)
        rest = link.lower
      }
    }
  }

  digits.reverse()
  digits
}

pub spec fn Trail.digits(self) -> [Int] {
  match self {
    :start => []
    :digit(digit, lower) => lower.digits() + [digit]
    :packed(link) => link.lower.digits() + link.upper.digits()
  }
}

spec fn Trail.links(self) -> Int {
  claim result >= 0

  match self {
    :start => 0
    :digit(_, lower) => lower.links() + 1
    :packed(link) => link.lower.links() + 1
  }
}
