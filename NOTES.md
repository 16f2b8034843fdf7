# Notes

## Open questions
- **Should a digit set with spare digits be usable?** In base 2 with -1, 0 and 1, the number 1 is
  both `1` and `1(-1)`, and the spec doesn't say which would be standard. Such a set is refused,
  with the two digits that clash. If it also can't write some number, that number is reported.
- **Is it worth minutes to name a number that such a set misses?** The spec asks for that number, so
  `custom` searches for it first, which is slow with thousands of spare digits. It could refuse the
  clash at once, and leave the search to `find_unwritable`.
- **How is a negative number written in factorial or Fibonacci places?** Their digits alone can't
  write one, but every difference needs an answer. So it's the positive spelling with every digit
  negated, and is shown with one minus sign in front. A base and a digit set never get a sign.

## Rules that always hold
1. Tidying never changes a number's value, and the carries shown account for every digit.
2. Each integer has one standard spelling in a system, and every answer is spelled that way.
3. Sums, differences, products and comparisons are exact, however long the numbers are.
4. Converting to another system and back gives the digits that I started with.
5. If my digit set can't write some number, I'm told that number, and it really can't be written.
6. Carrying never loops forever.
7. The columns that I'm shown come from the digits that I gave, and not from the answer.
8. A base, a digit set or a spelling is only refused for a reason that's true.
9. No call overflows or panics, however long the numbers are.

## Other rules
- Zero is the empty list of digits even in a set without 0, so it's never reported as unwritable.
- In a set without 0, the standard spelling is the shortest: no leading digits are worth 0 together.
- If n and -n are the nearest unwritable numbers, the positive one is reported.
- A digit that's listed twice in a set counts once.
- `from_digits` and `parse` accept leading zeros. In `parse` and `read_digits`, a minus sign in front
  negates every digit, in any system, and spaces aren't allowed.
- `==` on numerals also compares their systems, and a custom system is never `==` to a built-in one,
  even with the same digits. `compare` looks only at values.
- A product's carries are those from adding up its rows. In factorial places each row is tidied as
  it's made, and those carries aren't recorded. Nor are those from tidying the sum so far, which is
  done before each row after the first 2^32.
