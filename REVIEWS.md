# Reviews

## 2027-01-09, second review, at 854957f
**One bug, which is about time. No wrong answer found.**

### Bug: `==` on one-digit numerals is slow in a large digit set
Look for one number in a list of 10,000, in ordinary base 1,000,000, which is within the default
limits:

```stet
system = System.partial(1_000_000, List.filled_by(1_000_000, i => i))
numbers = List.filled_by(10_000, i => system.from_int(i))
wanted = system.from_int(9_999)
Console.print("{numbers.find(wanted) else -1}")
```

- **The right answer** is 9999, at once. No numeral has more than one digit, and all come from one
  System. README.md says that comparing takes time in proportion to the length, and gives no other
  cost for `==`. The same search by `n.compare(wanted) == 0` takes 0.24 ms.
- **The program** gave 9999 after 105 s, which is 10 ms for each `==`. It's as slow whether the two
  numerals are equal or not. The search took 3 s in base 65,536 and 0.3 s in base 10,000.
  `System.custom` with the digits -500,000 to 500,000 is as slow for each `==`, though in
  `System.balanced(1_000_001)`, which has those digits, the whole search takes 0.07 ms.

### What I tried
I looked where the review below didn't, through a separate program that added the package.
- 3,000 chains of calls, about 37,000 steps in all, in which each answer fed the next call and the
  systems changed along the way. Many numbers were near 2^32, 2^53, 2^63 or 2^128. Values, spellings,
  comparisons, parsing back and `Unwritable` all agreed with an independent model.
- The same chains in isolated tasks, in JavaScript and Wasm builds, and from four Python threads with
  256 KB stacks. All agreed, and each of those also handled a million digits. Memory stayed level over
  five rounds in Python.
- 200,000 calculations on threads that shared one System and one Numeral, in each of four systems.
  They matched those on one thread.
- A million Fibonacci columns that nearly cancel, in 28 patterns. None took over 0.3 s to tidy.
- The demo, `stet release`, and `stet prove deps` in the caller, which doesn't get the saved proof in
  proofs/. All passed.

### For the owner to decide
README.md says that multiplying takes the product of the two lengths, so I don't count these as bugs.
The five costs in the review below are still open too.

1. **4 × 5 can take six minutes.** `System.custom(-2, [1, 531_442])` is within the default limits, and
   writes every integer. But 4 has 508,882 digits there and 5 has 369,269, and their product took
   351 s to give 20. README.md doesn't say that a small number can have so long a spelling, so a
   caller who takes a digit set from a user isn't protected by keeping the numbers small.
2. **Long round numbers are slow to multiply in Fibonacci places.** Squaring 1 shifted by 100,000 took
   5 s, and I stopped the square of 1 shifted by a million after nine minutes. In base -2, that one
   takes 0.1 s.

## 2027-01-09, at a6de93f
**No bug found.**

### What I tried
All of it went through a separate program that added the package with `stet add`.
- About 135,000 random calls agreed with an independent big-integer model: tidying, arithmetic,
  comparing, converting, shifting, parsing, `from_digits`, `can_write`, unwritable numbers and `==` on
  systems. They mixed every kind of system, with sets that lack 0, spare digits, the largest bases and
  the largest Ints. The model also checked the ties between sparsest spellings, each carry and each
  cell of the printed table.
- Odd text, empty sets, and bases, digits, widths and counts at and past their limits. Each was read
  rightly or refused for a true reason.
- A million digits in nine systems and eight shapes (such as random, all ones, one long borrow and
  the largest Ints), and printing their tables. None took over 0.3 s. Ten million worked in base 2
  with -1, 0 and 1. The table of costs in README.md held, and so did its first example.
- In a scratch copy, I put an endless loop and an overflow in the text reader, and a bad index in the
  table's printer. `stet prove` refused each one.

### For the owner to decide
README.md names each of these costs, so I don't count them as bugs. But each could hurt a user, and
all are within the default limits. The worst is first.

1. **A small spare set without 0 can use up the machine's memory.** In
   `System.sparse(2, [-998, -1, 1, 998])`, shifting 1 by 20,000 took 11 s and 1.2 GB. In
   `System.partial_sparse(2, [-1, 1, 998])`, 20,000 digits took 0.6 GB to tidy, and shifting 1 by
   100,000 took 25 s and 3.1 GB. I stopped a shift by a million at 4.5 GB, and at that rate it needs
   about 30 GB, for an answer of 8 MB. README.md says that "at worst memory grows as the length times
   the carries". In these sets that was so for every input that I tried, while the only figure beside
   those words is 100 MB, for sets that all have 0. Should it be cheaper, refused or warned of?
2. **Shifting a one-digit number can take hours in a full spare set.** In base 2 with -1,000 to 1,000,
   shifting 1 by 1,000 took 21 s, so a million would take about six hours. In base 10 with those
   digits, 10,000 places took 4 s. I stopped both shifts by a million after four minutes. This meets
   the ticket, since tidying is as slow, but a caller who takes the count from a user isn't protected
   by `max_shift`.
3. **Failing with `Unwritable` is far slower than succeeding.** Negating a million 7s took 16 s to
   fail in ordinary decimal and 53 s in base 1,000, though tidying them takes under 0.1 s. The
   message then holds the whole number, which is 1 MB and 3 MB of text. Shifting 1 by a million in
   base 10 with 1 to 9 also took 16 s to fail.
4. **Long numbers are slow to convert, even just to compare them.** Comparing a million digits in
   base -2 with a million in a non-adjacent form took 31 s. `to_big` of a factorial 1 with a million
   zeros below it took 106 s.
5. **`custom` is slow to refuse a large set.** In base 2, with 0, 1, -1 and 10,000 random digits within
   a million, it took 39 s to say that 1 and -1 clash.
