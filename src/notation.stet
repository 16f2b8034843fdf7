// Digits as text, with the highest place first. A digit from 0 to 9 stands alone, and any other is
// in parentheses, as in 1(-1)0 or (12)30. A minus sign in front negates every digit.

// The text stops making sense at this byte.
pub data Unreadable { offset: Int }

Unreadable is Shown {
  fn text(self) -> Text { "expected a digit, such as 7 or (-12), at byte {@offset}" }
}

pub fn write(digits: [Int]) -> Text {
  if digits.is_empty() { return "0" }

  var text = ""
  for digit in reverse digits {
    if 0 <= digit <= 9 { text.add_int(digit) } else { text.add("({digit})") }
  }

  text
}

pub fn read(text: Str) -> List<Int> fails Unreadable {
  bytes = text.bytes
  sign = if bytes.first() == '-' { -1 } else { 1 }
  var digits = List<Int>(), offset = if sign < 0 { 1 } else { 0 }
  while offset < bytes.size {
    (digit, width) = first_digit(bytes[offset..]) else fail Unreadable { offset }
    digits.push(digit.checked_mul(sign) else fail Unreadable { offset })
    offset += width
  }

  if digits.is_empty() { fail Unreadable { offset } }
  digits.reverse()
  digits
}

// Returns the digit that the bytes start with, and how many of them it takes.
fn first_digit(bytes: [u8]) -> (Int, Int)? {
  first = try bytes.first()
  if first != '(' { return (Int(try first.to_digit(10)), 1) }

  close = try bytes.find(')')
  (try bytes[1..close].to_int(), close + 1)
}
