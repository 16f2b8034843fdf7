# bases

This is a Stet package for doing arithmetic on integers that are written in unusual ways: in a
negative base, with signed digits, in factorial or Fibonacci places, or with a base and digits of
your own. It adds, subtracts, multiplies, shifts and compares them in their own digits, at any
length, and shows you the carries that it made.

If your digits or numbers come from someone else, read [Limits and warnings](#limits-and-warnings)
first. [Costs](#costs) gives each call's time, and [What's proved](#whats-proved) says what you can
rely on.

## Getting started
Make a project, and add this package to it:

```sh
stet new tryout tool empty
cd tryout
stet add PATH/TO/THIS/FOLDER you/bases
```

You pick a `System`, and write numbers in it as `Numeral`s. A calculation returns a `Working`, which
holds the answer and how it was reached. Put this in src/main.stet:

```stet
import you/bases { System }

fn main() {
  negabinary = System.negative(-2)
  sum = negabinary.from_int(7).add(negabinary.parse("110111"))
  Console.print("{sum.result} is {sum.result.to_big()}")
  Console.print("{sum}")

  // Lists start at the lowest place, so this is 3 × 1 + 0 × 2 + 2 × 3.
  nine = System.fibonacci().tidy([3, 0, 2]).result
  Console.print("{nine} is {nine.convert(System.balanced(3))} in balanced ternary")

  _ = System.custom(3, [0, 1, -4]) catch e { Console.print("{e}") }
}
```

Then `stet run src/main.stet` prints:

```text
1110 is -6
place      5  4  3  2   1  0
column     1  2  1  1   2  2
carry in  -1           -1
digit            1  1   1  0

10001 is 100 in balanced ternary
these digits can't write 2
```

For a longer tour, run `stet run demo/main.stet` in this folder. It weighs with two pans, numbers
arrangements and turns miles into kilometres. The shorter examples below go inside `main`.

## Systems
Each of these calls makes a system.

| Call | Places are worth | Digits |
|-|-|-|
| `System.negative(-2)` | 1, -2, 4, … for any base of -2 or less | from 0 up |
| `System.balanced(3)` | 1, 3, 9, … for any odd base | as many below 0 as above |
| `System.factorial()` | 1, 2, 6, 24, … | up to 1, 2, 3, 4, … |
| `System.fibonacci()` | 1, 2, 3, 5, 8, … | 0 and 1, with no two 1s together |
| `System.custom(base, digits)` | powers of your base | yours, which have to write every integer |
| `System.partial(base, digits)` | powers of your base | yours, which needn't |
| `System.sparse(base, digits)` | powers of your base | as `custom`, and there may be spare ones |
| `System.partial_sparse(base, digits)` | powers of your base | as `partial`, and there may be spare ones |
| `System.non_adjacent(w)` | 1, 2, 4, … | 0 and the odd ones nearer zero than 2^(w-1), for w from 2 to 8 |

`custom` and `sparse` fail with `:cannot_write(n)` for the nearest integer to zero that the digits
miss, and `find_unwritable(base, digits)` finds that number without making a system. In a `partial`
or `partial_sparse` system, such as ordinary decimal, `can_write(n)` checks one `big.Integer`, and a
call whose answer can't be written fails with `Unwritable { number }`. A set needn't have 0.

## Spare digits
Two digits that differ by a multiple of the base are spare, and let a number be spelled in several
ways. `custom` and `partial` refuse them. `sparse` and `partial_sparse` take them, and for a set
without any, they give the same system as `custom` and `partial`.

```stet
signed = System.sparse(2, [-1, 0, 1])
Console.print("{signed.from_int(255)}")                 // 10000000(-1)
Console.print("{System.non_adjacent(4).from_int(23)}")  // 10007
```

The standard spelling is the sparsest. Of all the lists of the set's digits that are worth the
number, without leading zeros:
1. Take those with the fewest nonzero digits.
2. Of two such, find the lowest place where just one has a 0. That one wins.
3. If their zeros are in the same places, find the highest place where they differ. The digit nearer
   zero wins, and of d and -d, the positive one.

`from_digits` and `parse` refuse any other spelling, such as `11` above, and `tidy` mends it. In a
non-adjacent form of width w, these rules leave at most one nonzero digit in any w places in a row.

## Numerals
In this table, `a` and `b` are numerals.

| Call | What it does |
|-|-|
| `system.from_int(n)`, `from_big(n)` | Spells an Int or a `big.Integer` |
| `system.from_digits(list)`, `parse(text)` | Takes a standard spelling, and refuses any other |
| `system.tidy(list)` | Carries any Ints into standard form, and returns a Working |
| `read_digits(text)` | Reads any digits, such as `1(-1)(25)`, into a list for `tidy` |
| `a.add(b)`, `sub(b)`, `mul(b)`, `neg()` | Returns a Working in a's system. b may be in another |
| `a.shift(count)` | Moves the digits up or down, and returns a Numeral in a's system |
| `a.compare(b)`, `sign()` | Returns -1, 0 or 1 |
| `a.convert(system)`, `to_int()`, `to_big()` | Gives the same number in another form |
| `a.digits`, `"{a}"` | The digits from the lowest place, or as text from the highest |

Zero has no digits, and prints as `0`. A digit outside 0 to 9 prints in parentheses. A negative
factorial or Fibonacci number has every digit negated, and prints with one minus sign.

A Working has the `result`, the untidy `columns`, and the `carries` into each place, and prints as
the table above. A negative carry is a borrow. A carry of 1 costs the place below its radix, or in
Fibonacci places, 1 from each of the two places below (2 from place 0, for a carry into place 1).
Fibonacci carries go both ways, so each is the net amount.

A product has a row for each digit of b, which is that digit times a moved to its place. In a base,
a is just shifted. In factorial places it's multiplied by the place's worth and tidied, and in
Fibonacci places each pair of 1s becomes a few places, as 5 × 8 is 34 + 5 + 1. If b's places aren't
a's, it's first shared out over a's, each taking as much as fits from the top down.

## Shifting
`a.shift(count)` moves every digit up that many places, with zeros below. A negative count moves
them down, and drops those that fall below place 0.

```stet
seven = System.negative(-2).from_int(7)                              // 11011
Console.print("{seven.shift(1)}")                                    // 110110, which is -14
Console.print("{seven.shift(-2)}")                                   // 110, which is 2
Console.print("{System.fibonacci().from_int(50).shift(1).to_big()}") // 81
```

The answer is what the moved digits are worth in their new places, in its standard spelling. That
isn't always the moved digits themselves:
- A factorial digit may overfill a lower place, and is carried. `321` shifted by -1 is `110`.
- With spare digits there may be a sparser spelling. In base 2 with 0, 1 and 6, `11` shifted by 1 is
  `6`.
- A set without 0 spells the answer in its own digits. In base 3 with 1, 2 and 3, `2` shifted by 2 is
  `123`. If a partial set can't write the answer, the shift fails with `Unwritable`.

## Limits and warnings
A numeral may be any length. These are the limits on everything else.

| What | Limit | Past it, the call fails with |
|-|-|-|
| A base | From 2 to 2,147,483,647, or minus that | `:base_out_of_range(base)` |
| A digit in `custom`, `partial` or `find_unwritable` | 1,000,000 either side of zero, unless you pass `max_digit` | `:digit_too_large(digit)` |
| A digit in `sparse` or `partial_sparse`, even in a set without spare digits | 1,000 either side of zero, unless you pass `max_digit` | `:digit_too_large(digit)` |
| The width of a non-adjacent form | From 2 to 8 | `:width_out_of_range(width)` |
| A shift's count | At most `max_shift`, which is 1,000,000. Any negative count will do | `ShiftTooLarge { count }` |

You can raise `max_digit` as far as a base goes, if you can spare the time and the memory.

Staying within the limits doesn't make a call quick:
- **A small number can have a very long spelling.** In base -2 with the digits 1 and 531,442, 4 has
  508,882 digits, and every call on it costs what that length does. So keeping the numbers small
  doesn't bound the time. If you take digits from a user, set a lower limit on them by passing
  `max_digit`.
- **A large set with spare digits is slow in every place.** The limit on shifts doesn't bound that: in
  base 2 with -1,000 to 1,000, shifting 1 by a million takes hours. A non-adjacent form has no such
  cost, so use `non_adjacent` and don't list its digits.
- **Checking a set with many more digits than its base is slow.** `custom` and `find_unwritable` can
  take over a minute, though `partial` refuses such a set at once.
- **Some calls take the square of the length.** They are converting into Fibonacci places, and
  multiplying in factorial or Fibonacci places.
- **The message of an `Unwritable` holds the whole number,** however long that is.

## Costs
### Calls on numerals
With spare digits, every call that spells a number or checks a spelling also pays for a
[search](#the-search-with-spare-digits), which these times leave out.

| Call | How its time grows | For example |
|-|-|-|
| `tidy`, `add`, `sub`, `compare`, `to_int` | In proportion to the length | 0.25 s or less for a million digits |
| `shift` | As `tidy` of the digits that it keeps and the zeros that it adds | |
| `mul` in a base | Little more than the sum of the two lengths, and then the tidying | 0.4 s and about 400 MB for a million digits by a million |
| `mul` in factorial places | As the product of the two lengths | 0.6 s for 10,000 digits by 10,000 |
| `mul` in Fibonacci places | As the product of the two lengths | 0.1 s for 10,000 digits by 10,000 |
| `to_big` | A little more than in proportion to the length | For a million digits, 0.1 s in binary, decimal or Fibonacci places, 0.2 s in base 1,000, and 0.8 s in factorial places or the largest base |
| `from_big`, except in Fibonacci places | A little more than in proportion to the length | 0.3 s for a million decimal digits |
| `from_big` in Fibonacci places | As the square of the length | 1.5 s for 100,000 decimal digits, and about 150 s for a million |
| `convert` | As a `to_big` and a `from_big` | |
| `can_write` | As a `from_big` | |
| `add`, `sub` or `mul`, if b has other places | It also converts b | |
| `compare`, if b has other places | It also converts the smaller, but never a long one into Fibonacci places | |
| Any call that fails with `Unwritable` | It also takes a `to_big` | 0.1 s to fail at negating a million 7s in ordinary decimal |
| `==` on numerals or systems that differ | Not with the size of the set, unless two sets happen to share a 64-bit fingerprint | |
| `==` on those that are equal | It reads through their set if you listed it, which `compare` never does | 20 ms for each million digits in the set, or 40 ms with spare digits |

### Checking a digit set
`custom`, `sparse` and `find_unwritable` try each digit on every integer up to twice the largest
digit, which is why digits have a limit.

| What | Cost |
|-|-|
| Checking a set | 4 MB for each million in the largest digit |
| Checking 1,000 digits in base 2, as far out as a million | 5 s |
| Checking 10,000 such digits | Over a minute |
| Finding a number unwritable in a `partial` system | Up to 50 MB for each million in the largest digit |

### The search with spare digits
For a given set, the search for the sparsest spelling takes time and memory in proportion to the
length, but larger sets cost more for each place. A place has about
(highest digit - lowest digit) / (base - 1) possible carries, ignoring the base's sign, and each is
tried with every digit of the right remainder.

| System | Carries | Time to tidy or add | Memory |
|-|-|-|-|
| `non_adjacent` of any width, which needs no search | 1 | 0.05 s for a million digits | About 100 MB or less |
| Base 2 with -1, 0 and 1, or base 10 with -6 to 6 | 2 | 0.3 s for a million digits | The same |
| Base 2 with 0 and the odd digits from -15 to 15 | 30 | 8 s for a million digits | The same |
| Base 2 with -1, 0, 1 and 999 | 1,000 | 14 s for 100,000 digits | The same |
| Base 10 with -1,000 to 1,000 | 220 | 1 s for 1,000 digits | The same |
| Base 2 with -1,000 to 1,000 | 2,000 | 45 s for 1,000 digits, and 3 s for the largest Ints | The same |
| Base 2 with -1, 1 and 998 | 1,000 | 35 s for 100,000 digits | 80 MB |
| Base 2 with -998, -1, 1 and 998 | 2,000 | 80 s for 100,000 digits | 140 MB |
| Base 2 with -1, 0, 1 and 999,999, which needs a larger `max_digit` | 1,000,000 | 35 s for a 63-bit number | 1 GB |

In some sets, such as the two with 998, every carry needs digits of its own, which take a few bits
each.

## What's proved
These hold for every system and every length:
- Tidying keeps the value, and its carries lead from the digits you gave to the result's, place by
  place.
- The columns of a sum, a difference or a negation are the operands' digits, added, subtracted or
  negated place by place. Those of a product add up the rows of its long multiplication. In each
  case the carries lead from those columns to the result. If the second number has different places,
  it's first shared out over the first one's, so the columns don't use its own digits.
- Every Numeral is in standard form, and no integer has two standard spellings in one system.
  `from_digits` takes every standard spelling, with or without leading zeros, and nothing else.
- In any base, a Numeral has the fewest nonzero digits of any spelling in its system's digits. Ties
  are settled by the rules under "Spare digits".
- In a non-adjacent form of width w, any w places in a row have at most one nonzero digit.
- Sums, differences, products, negations, comparisons and conversions are exact. Converting to
  another system and back gives the same digits.
- A shift's answer is what the moved digits are worth. In a base, shifting up by k multiplies the
  number by the base, k times over. The digits that a shift drops have no effect on its answer, and a
  count of 0 gives the same digits.
- A shift refuses just the counts above 1,000,000, and its failure holds the count. A shift down
  never fails.
- A call only fails with `Unwritable` if the system's digits can't write its answer, and the failure
  holds that answer. This can only happen in a `partial` or `partial_sparse` system.
- If a base and its digits are within their limits and miss some number, `custom`, `sparse` and
  `find_unwritable` report the unwritable number nearest zero. If two are as near, it's the positive
  one.
- `partial` takes just the sets that are within the limits and have no two digits that differ by a
  multiple of the base. `custom` takes just those of them that write every integer.
- `partial_sparse` takes just the sets that are within the limits, `sparse` just those of them that
  write every integer, and `non_adjacent` just the widths from 2 to 8. Whenever a base, a set or a
  width is refused, the reason given is true.
- No call overflows or panics, including printing and parsing, and every loop ends.

### Where the proofs stop
- A call can still run out of memory, and no proof says how long it takes.
- A factorial product with more than 2^32 rows is tidied along the way, so that its columns fit.
  They're proved to be worth the product and to lead to the result, but aren't the plain sum of its
  rows.
- `parse` is proved to take just the text that `read_digits` reads as a standard spelling. That
  `read_digits` reads the right digits is only tested, and so is parsing back what was printed.
- The proofs take the claims of Stet's `big` and standard libraries as given.

## What's only tested
No proof covers these:
- What's printed, including the table and the messages.
- `==` on systems and numerals, including that `sparse` and `custom` give the same system for a set
  without spare digits.
- The defaults for `max_digit`.
- Time, under limits that are loose enough for a slow machine, and not the figures under "Costs".
  Tidying, adding or shifting a million digits gets five seconds in the systems of the first two rows
  of the search's table, and so does reporting an unwritable answer of that length. Converting one
  gets ten, and a search by `==` among 10,000 numerals gets one. The other timed calls get 20.
- That `sign`, `to_int` and `compare` don't convert a long number just to learn that it's large.
- Memory, only in sets with spare digits. slow/memory.stet holds 100,000 digits to 300 MB, and
  test/memory.stet holds shorter numbers to 100 MB.

The tests also compare the arithmetic and the shifts with big integers, work out each Working's
columns from the operands, make each recorded carry by hand, and compare the sparsest spellings with
a slow model of the three rules.

To run the proofs and the tests, use `stet prove --thorough` and `stet test --thorough --scripts`.
AGENTS.md says where each kind of code and check belongs.
