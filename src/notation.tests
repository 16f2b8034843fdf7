test "digits outside 0 to 9 are in parentheses" {
  expect write([0, -1, 1]) == "1(-1)0"
  expect write([9, 10]) == "(10)9"
  expect write([]) == "0"
}

test "a minus sign negates every digit" { expect read("-1(-2)0") == [0, 2, -1] }

test "bad text is refused where it goes wrong" {
  expect read(each("", "x", " 1", "(", "()", "(1", "(1x)", "é", "+1")) fails Unreadable {
    offset: 0,
  }

  expect read(each("-", "--1", "1-", "1)", "1(99999999999999999999)")) fails Unreadable {
    offset: 1,
  }

  expect read("-(-9223372036854775808)") fails Unreadable { offset: 1 }
}

test "what's written reads back" (digits: List<Int>) {
  expect read(write(digits)) == if digits.is_empty() { [0] } else { digits }
}

test "any text is read or refused" (text: Text) {
  digits = read(text) catch e {
    expect 0 <= e.offset <= text.size
    return
  }

  expect read(write(digits)) == digits
}
