// A list of digits in a few bits each, as long as few of them are different.

// Each word is a number whose base is the size of the alphabet. Under a leading 1, its digits are
// positions in the alphabet.
pub type Packed { alphabet: List<i32>, words: List<Size> }
  claim @alphabet.size >= 2

pub spec fn Packed.digits(self) -> [Int] { unpacked(@alphabet, @words) }

spec fn unpacked(alphabet: [Int], words: [Int]) -> [Int] {
  last = words.last() else return []
  unpacked(alphabet, words[..words.size - 1]) + in_word(alphabet, last)
}

spec fn in_word(alphabet: [Int], word: Int) -> [Int] {
  if word <= 1 or alphabet.size < 2 { return [] }
  in_word(alphabet, word / alphabet.size) + [alphabet[word % alphabet.size]]
}

pub fn Packed.new(digits: [i32]) -> Packed {
  claim result.digits() == digits

  var alphabet = List<i32>()
  for at, digit in digits {
    invariant every earlier in digits[..at] { alphabet.has(earlier) }

    alphabet.push_unique(digit)
  }

  // A base has to be 2 or more.
  alphabet.grow_to(2, 0)
  prove every digit in digits { alphabet.has(digit) }

  full = (1 << 56) / alphabet.size
  var words = List<Size>(), word: Size = 1
  for at, digit in digits {
    invariant word >= 1, unpacked(alphabet, words) + in_word(alphabet, word) == digits[..at]

    if word >= full { words.push(replace(edit word, 1)) }
    word = word * alphabet.size + (alphabet.find(digit) else panic("it has every digit"))
  }

  words.push(word)
  Packed { alphabet, words }
}

// Adds the digits to the list, from the last to the first.
pub fn Packed.push_reversed(self, edit list: List<i128>) {
  claim list.reversed() == @digits() + (old list).reversed()

  for at, word in reverse @words {
    invariant unpacked(@alphabet, @words[..at]) + list.reversed()
      == @digits() + (old list).reversed()

    var rest = word
    while rest > 1 {
      invariant unpacked(@alphabet, @words[..at]) + in_word(@alphabet, rest) + list.reversed()
        == @digits() + (old list).reversed()
      decreases rest

      list.push(@alphabet[rest % @alphabet.size])
      rest /= @alphabet.size
    }
  }
}
