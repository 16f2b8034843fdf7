# Notes

## Open questions
None.

## Rules that always hold
1. Tidying never changes a number's value, and the carries shown account for every digit.
2. Each integer has one standard spelling in a system, and every answer is spelled that way, whatever
   calculation led to it.
3. Sums, differences, products and comparisons are exact, however long the numbers are.
4. Converting to another system and back gives the digits that I started with.
5. If my digit set can't write some number, I'm told that number, and no choice of digits writes it.
6. Carrying never loops forever.
7. The columns that I'm shown come from the digits that I gave, and not from the answer.
8. A base, a digit set, a width, a spelling or a shift's count is only refused for a reason that's
   true.
9. No call overflows or panics, however long the numbers are.
10. No spelling of my number in my digits has fewer nonzero digits than the one I'm given.
11. In a non-adjacent form of width w, any w places in a row have at most one nonzero digit.
12. In a base, shifting up by k places multiplies my number by the base, k times over.
13. The digits that a shift drops have no effect on its answer.

## Other rules
- Zero is the empty list of digits even in a set without 0, so it's never reported as unwritable.
- In a set without 0, the standard spelling is the shortest: no leading digits are worth 0 together.
- If n and -n are the nearest unwritable numbers, the positive one is reported.
- A digit that's listed twice in a set counts once.
- `custom` and `partial` refuse spare digits, and name two that clash. If the set also misses some
  number, `custom` names that instead, however slow the search is.
- `sparse` and `partial_sparse` hold every set to their own limit of 1,000, even one without spare
  digits.
- A negative factorial or Fibonacci number has its digits negated, and one minus sign. A number in a
  base never gets a sign, with or without spare digits.
- `from_digits` and `parse` accept leading zeros. In `parse` and `read_digits`, a minus sign in front
  negates every digit, in any system, and spaces aren't allowed.
- `==` on numerals also compares their systems, and a system made from my own digits is never `==` to
  a built-in one, such as a non-adjacent form, even with the same digits. `compare` looks only at
  values.
- A product's carries are those from adding up its rows. In factorial places each row is tidied as
  it's made, and those carries aren't recorded. Nor are those from tidying the sum so far, which is
  done before each row after the first 2^32.
- A shift's count above 1,000,000 is refused even if the number is zero. The limit is on the count
  alone, so an answer may be any length, and may be shifted again.
