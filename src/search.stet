// Finds the sparsest spelling in a set with spare digits, by trying every choice of digit at once.
//
// It works upward a place at a time. Two choices of the lower digits that leave the same carry can
// be finished in the same ways, and whichever is better now stays better. So only one path is kept
// for each carry, and the set limits how many carries there can be.

import ./columns { drop_leading_zeros, largest }
import ./gaps
import ./places { Base, Places, Spelling, held, is_within, max_column }
import ./sign { fold_top }
import ./spare_set { SpareSet }
import ./sparsest { above, is_ahead, is_tight, nonzeros, padded, zero_key }
import ./trail { Trail }

part stretches, proofs/search

// Returns the standard digits, or none if no choice of digits is worth what the columns are.
pub fn tidy(set: SpareSet, columns: [i128]) -> List<i128>? {
  proved require is_within(columns, max_column)
  spec number = Places.powers(set.base).value(columns)
  claim (result is not none) == gaps.can_write(set.base, set.digits, number)
  claim if result is some(digits) {
    Places.powers(set.base).value(digits) == number
      and sparsest.is_standard(set.base, set.digits, digits)
  }

  // The top is folded until no carry from below could cancel it, so that no spelling ends under it.
  bound = largest(columns) + (1 << 31)
  top = fold_top(:powers(set.base), columns, bound)
  proof none_ends_under(set, columns[..top.place], top.amount, bound)
  search = Search { set, columns: columns[..top.place] + [top.amount] }

  best = try search.best_path()
  var digits = best.trail.to_list()
  drop_leading_zeros(edit digits)
  proof search.best_is_standard(best.digits(), digits)
  digits
}

type Search { set: SpareSet, columns: List<i128> }
  claim @columns.size > 0, is_within(@columns, 4 * max_column)
  claim all_reach_top(@set, @columns)

// The best path that leaves each carry. They all cover the same places.
type Paths = Map<i128, Path>

// Returns the best path that uses up the columns and leaves no carry. It may have leading zeros.
fn Search.best_path(self) -> Path? {
  claim if result is some(path) {
    @is_best(path.digits())
  } else {
    not gaps.can_write(@set.base, @set.digits, @number())
  }

  var paths = Paths(), place = 0
  paths[0] = Path { nonzeros: 0, zero_rank: 0, strand: 0, trail: :start }
  while place < @columns.size {
    // Of all the ways to fill the places so far, the best for each carry has been kept.
    invariant @is_frontier(paths, place)

    paths = @extended(paths, place)
    place += 1
  }

  // Above the columns, a carry always leads to the same others. So once a place brings no new
  // carries, no later one will.
  var seen = Set<i128>()
  while not paths.has(0) {
    invariant @columns.size <= place <= @columns.size + seen.size, @is_frontier(paths, place)

    // Whatever a seen carry leads to has been seen, or has a path now.
    invariant @has_followed(seen, paths)
    decreases 2 * max_carry + 1 - seen.size

    // There are only so many carries to see.
    proof pigeonhole_in_range(seen.keys(), carry => carry, -max_carry, max_carry + 1)
    if paths.all((carry, _) => seen.has(carry)) {
      proof @circle_never_ends(seen, paths, place)
      return none
    }

    spec (was_seen, were) = (seen, paths)
    add_carries(edit seen, paths)
    paths = @extended(paths, place)
    proof @follows_on(was_seen, were, seen, paths, place)
    place += 1
  }

  // The first path to end may not be the best. One that's still going needs another nonzero digit,
  // so it's in the running as long as it has fewer.
  spec first = place
  while paths.any((_, path) => path.nonzeros < paths[0].nonzeros) {
    invariant @columns.size <= place, @is_frontier(paths, place)
    invariant paths.get(0) is some(ended) and ended.nonzeros <= first

    // A carry has at most 123 bits, so a path that's still going soon needs another nonzero digit.
    decreases @columns.size + 124 * first - place

    proof @lighter_path_is_short(paths, place, first)
    spec were = paths
    paths = @extended(paths, place)
    proof @ended_path_waits(were, paths, place)
    place += 1
  }

  proof @lightest_is_best(paths, place)
  paths[0]
}

fn add_carries(edit seen: Set<i128>, paths: Paths) {
  claim every carry: i128 {
    seen.has(carry) == ((old seen).has(carry) or paths.has(carry))
  }

  claim if any carry, _ in paths { not (old seen).has(carry) } { seen.size > (old seen).size }

  for carry, _ in paths { seen.add(carry) }
}

// Gives each path each digit that it could have in this place, and keeps the best for each carry.
fn Search.extended(self, paths: Paths, place: Int) -> Paths {
  proved require 0 <= place < Int.max_value(), @is_frontier(paths, place)
  claim @is_frontier(result, place + 1)

  var next = Paths()
  next.reserve(paths.size)
  for carry, path in paths {
    // Each new path is an old one with one more digit.
    invariant @grows_from(next, paths, place)
    invariant every done, earlier in paths {
      _rest.has(done) or @has_offered(next, place, done, earlier)
    }

    @offer_digits(edit next, place, carry, path)
  }

  proof @grown_is_frontier(paths, next, place)
  if next.any((_, path) => path.zero_rank > max_rank) { renumber(edit next) }
  if (place + 1) % stretch == 0 { end_stretch(edit next, max(@columns.size, place)) }
  next
}

fn Search.offer_digits(self, edit next: Paths, place: Int, carry: i128, path: Path) {
  proved require 0 <= place, path.nonzeros < Int.max_value(), path.zero_rank <= max_rank
  proved require -max_carry <= carry <= max_carry
  claim improves_on(next, old next), @has_offered(next, place, carry, path)
  claim every after, longer in next {
    identical((old next).get(after), longer) or @is_step(place, carry, path, after, longer)
  }

  total = carry + (@columns.get(place) else 0)
  lower = Frozen.of(path.trail)
  for at, digit in @choices(place, total) {
    invariant improves_on(next, old next)
    invariant every tried in @choices(place, total)[..at] {
      every after: i128 {
        if tried + @set.base * after == total { is_matched(next, after, path.score_with(tried)) }
      }
    }

    is_nonzero = if digit == 0 { 0 } else { 1 }
    longer = Path {
      nonzeros: path.nonzeros + is_nonzero,
      zero_rank: 2 * path.zero_rank + is_nonzero,
      strand: path.strand,
      trail: :digit(digit, lower),
    }

    keep_better(edit next, (total - digit) / @set.base, longer)
  }
}

// A path that has ended waits for the others with leading zeros, even in a set without 0.
fn Search.choices(self, place: Int, total: i128) -> [i32] {
  claim every digit in result {
    @allows(place, total, digit) and (total - digit) % @set.base == 0
  }

  claim every digit: i32 {
    if @allows(place, total, digit) and (total - digit) % @set.base == 0 { result.has(digit) }
  }

  if place >= @columns.size - 1 and total == 0 { padding } else { @set.choices(total) }
}

const padding: List<i32> = [0]

fn keep_better(edit paths: Paths, carry: i128, take path: Path) {
  claim improves_on(paths, old paths), is_matched(paths, carry, (old path).score())
  claim every other, kept in paths {
    identical((old paths).get(other), kept) or (other == carry and identical(kept, old path))
  }

  if edit paths.get(carry) is some(kept) {
    if path.is_ahead_of(kept) { kept = path }
  } else {
    paths[carry] = path
  }
}

// Each place doubles the ranks, so they're renumbered once any is above this, before it can
// overflow. A renumbered rank is a position in a list, and no list is longer than this.
const max_rank = 1 << 56

// Makes the ranks small again, and keeps their order.
fn renumber(edit paths: Paths) {
  proved require is_ranked(paths)
  claim is_ranked(paths), has_same_digits(paths, old paths)
  claim every _, path in paths { path.zero_rank <= max_rank }

  ranks = paths.map((_, path) => path.zero_rank).sorted()
  for _, edit path in paths { path.zero_rank = position(ranks, path.zero_rank) }

  proof positions_keep_order(ranks)
}

fn position(ranks: [Int], rank: Int) -> Size { ranks.partition_point(other => other < rank) }

// A choice of digits for the lowest places. Of two paths, the one with the smaller zero_rank has a
// 0 in the lowest place where just one does. The strand is only for stretches.stet.
type Path { nonzeros: Int, zero_rank: Int, strand: Int, trail: Trail }
  claim @nonzeros == nonzeros(@trail.digits()), 0 <= @zero_rank <= 2 * max_rank + 1

// Two paths that leave the same carry have different top digits, so lower ones never decide.
fn Path.is_ahead_of(self, other: Path) -> Bool {
  claim result == (@score() < other.score())

  if @nonzeros != other.nonzeros { return @nonzeros < other.nonzeros }
  if @zero_rank != other.zero_rank { return @zero_rank < other.zero_rank }

  (own, others) = (Int(@trail.top()), Int(other.trail.top()))
  if own.abs() != others.abs() { own.abs() < others.abs() } else { own > others }
}
