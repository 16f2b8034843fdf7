# Notes

## Rules that always hold
1. Every answer is exact, however long the numbers are. Tidying and converting never change a
   number's value, and sums, differences, products and comparisons are those of the integers.
2. Each integer has one standard spelling in a system, and every answer is spelled that way, whatever
   led to it. So converting to another system and back gives the digits that I started with.
3. No spelling of my number in my digits has fewer nonzero digits than the one I'm given. In a
   non-adjacent form of width w, any w places in a row have at most one.
4. The columns that I'm shown come from the digits that I gave, and not from the answer. The carries
   lead from those columns to every digit of the answer.
5. A base, a digit set, a width, a spelling, a shift's count or a number is only refused for a reason
   that's true. If my digit set can't write some number, I'm told that number, and no choice of
   digits writes it.
6. No call overflows, panics or loops forever, however long the numbers are.
7. In a base, shifting up by k places multiplies my number by the base, k times over. In any system,
   the digits that a shift drops have no effect on its answer.

## Other rules
- In a set without 0, the standard spelling is the shortest: no leading digits are worth 0 together.
  So zero has no digits there too, and is never reported as unwritable.
- A digit that's listed twice in a set counts once.
- When `custom` or `partial` refuses spare digits, it names two that clash.
- A number in a base never prints with a minus sign in front.
- `from_digits` and `parse` accept leading zeros. In `parse` and `read_digits`, a minus sign in front
  negates every digit, in any system, and spaces aren't allowed.
- `==` on numerals also compares their systems, and a system made from my own digits is never `==` to
  a built-in one, such as a non-adjacent form, even with the same digits. `compare` looks only at
  values.
- A product's carries are only those from adding up its rows. In factorial places, those from tidying
  each row aren't recorded. Nor are those from tidying the sum so far, which is done before each row
  after the first 2^32.
- A shift's count above 1,000,000 is refused even if the number is zero. The limit is on the count
  alone, so an answer may be any length, and may be shifted again.
