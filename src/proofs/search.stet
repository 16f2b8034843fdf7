part of search

// No carry is further from zero than this.
const max_carry: i128 = 5 * max_column

spec fn Path.digits(self) -> [Int] { @trail.digits() }

spec fn Search.number(self) -> Int { Places.powers(@set.base).value(@columns) }

spec fn is_spelling(set: SpareSet, digits: [Int], number: Int) -> Bool {
  Places.powers(set.base).value(digits) == number
    and every digit in digits { set.digits.has(digit) }
}

// Every spelling of the columns has a digit in each place under their top one.
spec fn all_reach_top(set: SpareSet, columns: [Int]) -> Bool {
  every rival: Spelling {
    if is_spelling(set, rival.digits, Places.powers(set.base).value(columns)) {
      rival.digits.size >= columns.size - 1
    }
  }
}

proof fn none_ends_under(set: SpareSet, lower: [Int], top: Int, bound: Int) {
  spec places = Places.powers(set.base)

  require is_within(lower, bound - (1 << 31)), bound >= 0
  require lower.size == 0 or (top * set.base).abs() > 2 * bound

  claim all_reach_top(set, lower + [top])

  prove every rival: Spelling {
    if is_spelling(set, rival.digits, places.value(lower + [top])) {
      rival.digits.size >= lower.size
    }
  } by {
    short_is_too_small(set, lower, top, bound, rival.digits)
  }
}

proof fn short_is_too_small(set: SpareSet, lower: [Int], top: Int, bound: Int, digits: [Int]) {
  spec places = Places.powers(set.base)

  require is_within(lower, bound - (1 << 31)), bound >= 0
  require lower.size == 0 or (top * set.base).abs() > 2 * bound
  require is_spelling(set, digits, places.value(lower + [top]))

  claim digits.size >= lower.size

  if digits.size >= lower.size { return }
  left = range_list(0, lower.size).map(place => lower[place] - held(digits, place))
  sparsest.padding_adds_nothing(set.base, digits, lower.size)
  subtracts(places, lower, padded(digits, lower.size), left)
  places.top_outweighs(left, top, bound)
}

proof fn subtracts(places: Places, a: [Int], b: [Int], left: [Int]) {
  require a.size == left.size, b.size == left.size, every i, x in left { x == a[i] - b[i] }
  claim places.value(left) == places.value(a) - places.value(b)

  size = left.size - 1
  if size >= 0 { subtracts(places, a[..size], b[..size], left[..size]) }
}

// What the paths are.

// A place with this total may keep this digit, if the rest of the total can be carried.
spec fn Search.allows(self, place: Int, total: Int, digit: Int) -> Bool {
  if place >= @columns.size - 1 and total == 0 { digit == 0 } else { @set.digits.has(digit) }
}

// The lowest places may keep these digits, and then leave this carry.
spec fn Search.reaches(self, digits: [Int], carry: Int) -> Bool {
  digit = digits.last() else return carry == 0
  place = digits.size - 1
  total = digit + @set.base * carry
  @allows(place, total, digit) and @reaches(digits[..place], total - held(@columns, place))
}

proof fn Search.carry_is_small(self, digits: [Int], carry: Int) {
  require @reaches(digits, carry)
  claim -max_carry <= carry <= max_carry

  digit = digits.last() else return
  place = digits.size - 1
  @carry_is_small(digits[..place], digit + @set.base * carry - held(@columns, place))
}

// Each carry that this many places can leave has a path, which is ahead of all others that leave
// it.
spec fn Search.is_frontier(self, paths: Paths, place: Int) -> Bool {
  @are_real(paths, place)
    and @are_best(paths, place)
    and is_ranked(paths)
    and every _, path in paths { path.zero_rank <= max_rank }
}

spec fn Search.are_real(self, paths: Paths, place: Int) -> Bool {
  every carry, path in paths {
    path.digits().size == place
      and @reaches(path.digits(), carry)
      and -max_carry <= carry <= max_carry
  }
}

spec fn Search.are_best(self, paths: Paths, place: Int) -> Bool {
  every rival: Spelling {
    every carry: i128 {
      if rival.digits.size == place and @reaches(rival.digits, carry) {
        is_covered(paths, carry, rival.digits)
      }
    }
  }
}

spec fn is_covered(paths: Paths, carry: i128, digits: [Int]) -> Bool {
  paths.get(carry) is some(path) and (path.digits() == digits or is_ahead(path.digits(), digits))
}

proof fn Search.covers(self, paths: Paths, digits: [Int], carry: Int) {
  require @are_best(paths, digits.size), @reaches(digits, carry)
  claim -max_carry <= carry <= max_carry and is_covered(paths, i128(carry), digits)

  @carry_is_small(digits, carry)
}

spec fn is_ranked(paths: Paths) -> Bool {
  every _, a in paths {
    every _, b in paths {
      (a.zero_rank < b.zero_rank) == (zero_key(a.digits()) < zero_key(b.digits()))
    }
  }
}

// Why one more place keeps them so.

spec fn bit(digit: Int) -> Int {
  if digit == 0 { 0 } else { 1 }
}

// The order of Path.is_ahead_of, as one number.
spec fn score(count: Int, zero_rank: Int, top: Int) -> Int {
  count * (1 << 100) + zero_rank * (1 << 40) + 2 * top.abs() + if top < 0 { 1 } else { 0 }
}

spec fn Path.score(self) -> Int { score(@nonzeros, @zero_rank, @trail.top()) }

spec fn Path.score_with(self, digit: Int) -> Int {
  score(@nonzeros + bit(digit), 2 * @zero_rank + bit(digit), digit)
}

spec fn is_matched(paths: Paths, carry: i128, most: Int) -> Bool {
  paths.get(carry) is some(path) and path.score() <= most
}

spec fn improves_on(paths: Paths, earlier: Paths) -> Bool {
  every carry, path in earlier { is_matched(paths, carry, path.score()) }
}

// The longer path is this one with one more digit, which takes it from the carry to the one after.
spec fn Search.is_step(self, place: Int, carry: Int, path: Path, after: Int, longer: Path) -> Bool {
  digit = longer.trail.top()
  total = carry + held(@columns, place)
  digit + @set.base * after == total
    and @allows(place, total, digit)
    and longer.digits() == path.digits() + [digit]
    and longer.zero_rank == 2 * path.zero_rank + bit(digit)
}

spec fn Search.grows_from(self, next: Paths, paths: Paths, place: Int) -> Bool {
  every after, longer in next {
    any carry, path in paths { @is_step(place, carry, path, after, longer) }
  }
}

// No digit on top of this path would do better than what's kept.
spec fn Search.has_offered(self, next: Paths, place: Int, carry: Int, path: Path) -> Bool {
  total = carry + held(@columns, place)
  every digit: i32 {
    every after: i128 {
      if @allows(place, total, digit) and digit + @set.base * after == total {
        is_matched(next, after, path.score_with(digit))
      }
    }
  }
}

proof fn Search.grown_is_frontier(self, paths: Paths, next: Paths, place: Int) {
  require place >= 0, @is_frontier(paths, place), @grows_from(next, paths, place)
  require every carry, path in paths { @has_offered(next, place, carry, path) }
  claim @are_real(next, place + 1), @are_best(next, place + 1), is_ranked(next)

  @grown_are_real(paths, next, place)
  @grown_is_ranked(paths, next, place)
  prove every rival: Spelling {
    every after: i128 {
      if rival.digits.size == place + 1 and @reaches(rival.digits, after) {
        is_covered(next, after, rival.digits)
      }
    }
  } by {
    @grown_covers(paths, next, place, rival.digits, after)
  }
}

proof fn Search.grown_are_real(self, paths: Paths, next: Paths, place: Int) {
  require @are_real(paths, place), @grows_from(next, paths, place)
  claim @are_real(next, place + 1)
}

proof fn Search.grown_is_ranked(self, paths: Paths, next: Paths, place: Int) {
  require is_ranked(paths), @grows_from(next, paths, place)
  claim is_ranked(next)

  prove every _, longer in next {
    any _, path in paths {
      longer.zero_rank == 2 * path.zero_rank + bit(longer.trail.top())
        and zero_key(longer.digits()) == 2 * zero_key(path.digits()) + bit(longer.trail.top())
    }
  }
}

proof fn Search.grown_covers(
  self,
  paths: Paths,
  next: Paths,
  place: Int,
  digits: [Int],
  after: i128,
) {
  require place >= 0, @is_frontier(paths, place), @grows_from(next, paths, place)
  require every carry, path in paths { @has_offered(next, place, carry, path) }
  require digits.size == place + 1, @reaches(digits, after)
  claim is_covered(next, after, digits)

  digit = digits[place]
  carry = digit + @set.base * after - held(@columns, place)
  @covers(paths, digits[..place], carry)
  path = paths[i128(carry)]
  prove @has_offered(next, place, carry, path)
  prove is_matched(next, after, path.score_with(i32(digit)))

  kept = next[after]
  top = kept.trail.top()
  source = top + @set.base * after - held(@columns, place)
  prove -max_carry <= source <= max_carry
    and paths.get(i128(source)) is some(lower)
    and @is_step(place, source, lower, after, kept)
  lower = paths[i128(source)]
  prove (lower.zero_rank < path.zero_rank) == (zero_key(lower.digits()) < zero_key(path.digits()))
  prove (path.zero_rank < lower.zero_rank) == (zero_key(path.digits()) < zero_key(lower.digits()))
  prove kept.score() == lower.score_with(top)
  stays_ahead(lower, top, path, digits[..place], i32(digit))
  prove digits == digits[..place] + [digit]
}

// One path's digit scores no worse than another's, and that other is no worse than a rival.
proof fn stays_ahead(winner: Path, top: i32, path: Path, rival: [Int], digit: i32) {
  spec (own, others) = (zero_key(winner.digits()), zero_key(path.digits()))

  require (winner.zero_rank < path.zero_rank) == (own < others)
  require (path.zero_rank < winner.zero_rank) == (others < own)
  require winner.score_with(top) <= path.score_with(digit)
  require top != digit or winner.digits() == path.digits()
  require path.digits() == rival or is_ahead(path.digits(), rival)

  claim winner.digits() + [top] == rival + [digit]
    or is_ahead(winner.digits() + [top], rival + [digit])

  prove nonzeros(rival + [digit]) == nonzeros(rival) + bit(digit)
}

spec fn has_same_digits(a: Paths, b: Paths) -> Bool {
  (every carry, path in a {
    b.get(carry) is some(other) and other.digits() == path.digits()
  }) and every carry, _ in b { a.has(carry) }
}

proof fn positions_keep_order(ranks: [Int]) {
  require ranks.is_sorted(), ranks.size <= 1 << 48
  claim every a in ranks {
    every b in ranks { (position(ranks, a) < position(ranks, b)) == (a < b) }
  }
}

// Why the search may stop.

// Each carry that's been seen isn't 0, and leads to others that have been seen or have a path.
spec fn Search.has_followed(self, seen: Set<i128>, paths: Paths) -> Bool {
  every carry in seen {
    carry != 0 and -max_carry <= carry <= max_carry and every after: i128 {
      if @set.digits.has(carry - @set.base * after) { seen.has(after) or paths.has(after) }
    }
  }
}

proof fn Search.follows_on(
  self,
  was_seen: Set<i128>,
  were: Paths,
  seen: Set<i128>,
  paths: Paths,
  place: Int,
) {
  require place >= @columns.size, @are_real(were, place), @are_best(paths, place + 1)
  require @has_followed(was_seen, were), not were.has(0)
  require every carry: i128 { seen.has(carry) == (was_seen.has(carry) or were.has(carry)) }
  claim @has_followed(seen, paths)

  prove every carry, path in were {
    every after: i128 {
      if @set.digits.has(carry - @set.base * after) { paths.has(after) }
    }
  } by {
    @covers(paths, path.digits() + [carry - @set.base * after], after)
  }
}

proof fn Search.stays_in_circle(
  self,
  seen: Set<i128>,
  paths: Paths,
  place: Int,
  digits: [Int],
  carry: Int,
) {
  require place >= @columns.size, @are_best(paths, place), @has_followed(seen, paths)
  require every kept, _ in paths { seen.has(kept) }
  require digits.size >= place, @reaches(digits, carry)
  claim -max_carry <= carry <= max_carry and seen.has(i128(carry))

  @carry_is_small(digits, carry)
  if digits.size > place {
    top = digits.size - 1
    @stays_in_circle(seen, paths, place, digits[..top], digits[top] + @set.base * carry)
  }
}

proof fn Search.circle_never_ends(self, seen: Set<i128>, paths: Paths, place: Int) {
  require place >= @columns.size, @are_best(paths, place), @has_followed(seen, paths)
  require every kept, _ in paths { seen.has(kept) }
  claim not gaps.can_write(@set.base, @set.digits, @number())

  prove every rival: Spelling { not is_spelling(@set, rival.digits, @number()) } by {
    @misses_circle(seen, paths, place, rival.digits)
  }
}

proof fn Search.misses_circle(self, seen: Set<i128>, paths: Paths, place: Int, digits: [Int]) {
  require place >= @columns.size, @are_best(paths, place), @has_followed(seen, paths)
  require every kept, _ in paths { seen.has(kept) }
  claim not is_spelling(@set, digits, @number())

  if not is_spelling(@set, digits, @number()) { return }
  tight = sparsest.tightened(@set.base, digits)
  sparsest.tightening_only_helps(@set.base, digits)
  @is_tried(tight, place + tight.size)
  @stays_in_circle(seen, paths, place, padded(tight, place + tight.size), 0)
}

// The lowest places of any spelling are among those that the search tries.
proof fn Search.is_tried(self, digits: [Int], place: Int) {
  spec base = @set.base

  require is_spelling(@set, digits, @number()), is_tight(base, digits), place >= 0

  claim @reaches(padded(digits, place), above(base, digits, place) - above(base, @columns, place))

  if place == 0 { return }
  @is_tried(digits, place - 1)
  sparsest.above_splits(base, digits, place - 1)
}

spec fn bits(number: Int) -> Int {
  claim result >= 0

  if number <= 0 { 0 } else { 1 + bits(number / 2) }
}

proof fn bits_grow(low: Int, high: Int) {
  require low <= high
  claim bits(low) <= bits(high)

  if low > 0 { bits_grow(low / 2, high / 2) }
}

proof fn bits_below(number: Int, count: Int) {
  require count >= 0, number < 1 << count
  claim bits(number) <= count

  if count > 0 { bits_below(number / 2, count - 1) }
}

// Above the columns, each 0 takes a bit off the carry. So a path that hasn't ended can't go far
// without another nonzero digit.
proof fn Search.zeros_run_out(self, digits: [Int], carry: Int) {
  require @reaches(digits, carry), carry != 0, digits.size >= @columns.size
  claim digits.size + bits(carry.abs()) <= @columns.size + 124 * nonzeros(digits) + 123

  @carry_is_small(digits, carry)
  bits_below(carry.abs(), 123)
  if digits.size == @columns.size { return }
  top = digits.size - 1
  before = digits[top] + @set.base * carry
  @zeros_run_out(digits[..top], before)
  if digits[top] == 0 { bits_grow(carry.abs(), before.abs() / 2) }
}

proof fn Search.lighter_path_is_short(self, paths: Paths, place: Int, most: Int) {
  require place >= @columns.size, @are_real(paths, place)
  require paths.get(0) is some(ended) and ended.nonzeros <= most
  require any _, path in paths { path.nonzeros < paths[0].nonzeros }
  claim place < @columns.size + 124 * most

  prove every carry, path in paths {
    if path.nonzeros < paths[0].nonzeros { place < @columns.size + 124 * most }
  } by {
    @zeros_run_out(path.digits(), carry)
  }
}

proof fn Search.ended_path_waits(self, were: Paths, paths: Paths, place: Int) {
  require place >= @columns.size, @are_real(were, place), @are_best(paths, place + 1), were.has(0)
  claim paths.get(0) is some(ended) and ended.nonzeros <= were[0].nonzeros

  @covers(paths, were[0].digits() + [0], 0)
}

// Why the answer is the standard spelling.

// These digits have ended, and no spelling is ahead of them, whether or not it's longer.
spec fn Search.is_best(self, digits: [Int]) -> Bool {
  digits.size >= @columns.size and @reaches(digits, 0) and every rival: Spelling {
    if is_spelling(@set, rival.digits, @number()) and is_tight(@set.base, rival.digits) {
      is_no_worse(digits, rival.digits)
    }
  }
}

spec fn is_no_worse(digits: [Int], rival: [Int]) -> Bool {
  if rival.size > digits.size { return nonzeros(digits) < nonzeros(rival) }
  digits == padded(rival, digits.size) or is_ahead(digits, padded(rival, digits.size))
}

proof fn Search.lightest_is_best(self, paths: Paths, place: Int) {
  require place >= @columns.size, @are_real(paths, place), @are_best(paths, place), paths.has(0)
  require every _, path in paths { path.nonzeros >= paths[0].nonzeros }
  claim @is_best(paths[0].digits())

  prove every rival: Spelling {
    if is_spelling(@set, rival.digits, @number()) and is_tight(@set.base, rival.digits) {
      is_no_worse(paths[0].digits(), rival.digits)
    }
  } by {
    @lightest_is_no_worse(paths, place, rival.digits)
  }
}

proof fn Search.lightest_is_no_worse(self, paths: Paths, place: Int, rival: [Int]) {
  require place >= @columns.size, @are_real(paths, place), @are_best(paths, place), paths.has(0)
  require every _, path in paths { path.nonzeros >= paths[0].nonzeros }
  require is_spelling(@set, rival, @number()), is_tight(@set.base, rival)
  claim is_no_worse(paths[0].digits(), rival)

  @is_tried(rival, place)
  @covers(paths, padded(rival, place), above(@set.base, rival, place))
  if rival.size > place {
    prove Places.powers(@set.base).value(rival[rival.size - 1..]) != 0
    prove rival[rival.size - 1] != 0
    prove rival == padded(rival, place) + rival[place..]
    prove nonzeros(padded(rival, place)) < nonzeros(rival)
  }
}

// A path keeps the value, and its only digits that needn't be in the set are its leading zeros.
proof fn Search.path_is_sound(self, digits: [Int], carry: Int) {
  spec places = Places.powers(@set.base)

  require @reaches(digits, carry)

  claim places.value(digits) + carry * places.weight(digits.size)
    == places.value(padded(@columns, digits.size))
  claim every place, digit in digits {
    @set.digits.has(digit)
      or (carry == 0
        and digits.size >= @columns.size
        and digit == 0
        and every higher in place..digits.size { digits[higher] == 0 })
  }

  digit = digits.last() else return
  top = digits.size - 1
  @path_is_sound(digits[..top], digit + @set.base * carry - held(@columns, top))
}

proof fn Search.best_is_standard(self, best: [Int], digits: [Int]) {
  require @is_best(best), digits.is_prefix_of(best), digits.last() != 0
  require every place in digits.size..best.size { best[place] == 0 }
  claim Places.powers(@set.base).value(digits) == @number()
  claim sparsest.is_standard(@set.base, @set.digits, digits)
  claim gaps.can_write(@set.base, @set.digits, @number())

  prove best == padded(digits, best.size)

  @path_is_sound(best, 0)
  sparsest.padding_adds_nothing(@set.base, digits, best.size)
  sparsest.padding_adds_nothing(@set.base, @columns, best.size)

  prove every rival: Spelling {
    if sparsest.spells(@set.base, @set.digits, rival.digits, @number()) {
      rival.digits == digits or sparsest.beats(digits, rival.digits)
    }
  } by {
    @best_beats(best, digits, rival.digits)
  }
}

proof fn Search.best_beats(self, best: [Int], digits: [Int], other: [Int]) {
  require @is_best(best), digits.size <= best.size, best == padded(digits, best.size)
  require digits.last() != 0, sparsest.spells(@set.base, @set.digits, other, @number())
  claim other == digits or sparsest.beats(digits, other)

  sparsest.tightening_only_helps(@set.base, other)
  rival = Spelling { digits: sparsest.tightened(@set.base, other) }
  prove is_no_worse(best, rival.digits)
  sparsest.padding_adds_nothing(@set.base, digits, best.size)
  if rival.digits.size > best.size { return }

  sparsest.padding_adds_nothing(@set.base, rival.digits, best.size)
  if best == padded(rival.digits, best.size) {
    prove every place in 0..best.size { held(digits, place) == held(rival.digits, place) }
    prove held(digits, digits.size - 1) == held(rival.digits, digits.size - 1)
  } else {
    sparsest.ahead_beats(digits, rival.digits, best.size)
  }
}
