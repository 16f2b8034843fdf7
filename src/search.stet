// Finds the sparsest spelling in a set with spare digits, by trying every choice of digit at once.
//
// It works upward a place at a time. Two choices of the lower digits that leave the same carry can
// be finished in the same ways, and whichever is better now stays better. So only one path is kept
// for each carry, and the set limits how many carries there can be.

import ./columns { drop_leading_zeros, largest }
import ./gaps
import ./places { Places, is_within, max_column }
import ./sign { fold_top }
import ./spare_set { SpareSet }
import ./sparsest

// Returns the standard digits, or none if no choice of digits is worth what the columns are.
pub fn tidy(set: SpareSet, columns: [i128]) -> List<i128>? {
  proved require is_within(columns, max_column)
  spec number = Places.powers(set.base).value(columns)
  claim (result is not none) == gaps.can_write(set.base, set.digits, number)
  claim if result is some(digits) {
    Places.powers(set.base).value(digits) == number
      and sparsest.is_standard(set.base, set.digits, digits)
  }

  // The top is folded until no carry from below could cancel it, so that no spelling ends under it.
  top = fold_top(:powers(set.base), columns, largest(columns) + (1 << 31))
  search = Search { set, columns: columns[..top.place] + [top.amount] }

  var digits = (try search.best_path()).trail.to_list()
  drop_leading_zeros(edit digits)
  digits
}

type Search { set: SpareSet, columns: List<i128> }

// The best path that leaves each carry. They all cover the same places.
type Paths = Map<i128, Path>

// Returns the best path that uses up the columns and leaves no carry. It may have leading zeros.
fn Search.best_path(self) -> Path? {
  var paths = Paths(), place = 0
  paths[0] = Path { nonzeros: 0, zero_rank: 0, trail: :start }
  while place < @columns.size {
    paths = @extended(paths, place)
    place += 1
  }

  // Above the columns, a carry always leads to the same others. So once a place brings no new
  // carries, no later one will.
  var seen = Set<i128>()
  while not paths.has(0) {
    if paths.all((carry, _) => seen.has(carry)) { return none }
    for carry, _ in paths { seen.add(carry) }
    paths = @extended(paths, place)
    place += 1
  }

  // The first path to end may not be the best. One that's still going needs another nonzero digit,
  // so it's in the running as long as it has fewer.
  while paths.any((_, path) => path.nonzeros < paths[0].nonzeros) {
    paths = @extended(paths, place)
    place += 1
  }

  paths[0]
}

// Gives each path each digit that it could have in this place, and keeps the best for each carry.
fn Search.extended(self, paths: Paths, place: Int) -> Paths {
  column = @columns.get(place) else 0
  var next = Paths()
  for carry, path in paths {
    total = column + carry
    lower = Frozen.of(path.trail)
    for digit in @choices(place, total) {
      is_nonzero = if digit == 0 { 0 } else { 1 }
      longer = Path {
        nonzeros: path.nonzeros + is_nonzero,
        zero_rank: 2 * path.zero_rank + is_nonzero,
        trail: :digit(digit, lower),
      }

      keep_better(edit next, (total - digit) / @set.base, longer)
    }
  }

  renumber(edit next)
  next
}

// A path that has ended waits for the others with leading zeros, even in a set without 0.
fn Search.choices(self, place: Int, total: i128) -> [i32] {
  if place >= @columns.size - 1 and total == 0 { padding } else { @set.choices(total) }
}

const padding: List<i32> = [0]

fn keep_better(edit paths: Paths, carry: i128, take path: Path) {
  if paths.get(carry) is some(kept) and not path.is_ahead_of(kept) { return }
  paths[carry] = path
}

// Each place doubles the ranks. This makes them small again, and keeps their order.
fn renumber(edit paths: Paths) {
  ranks = paths.map((_, path) => path.zero_rank).sorted()
  for _, edit path in paths {
    path.zero_rank = ranks.partition_point(rank => rank < path.zero_rank)
  }
}

// A choice of digits for the lowest places. Of two paths, the one with the smaller zero_rank has a
// 0 in the lowest place where just one does.
type Path { nonzeros: Int, zero_rank: Int, trail: Trail }

// Two paths that leave the same carry have different top digits, so lower ones never decide.
fn Path.is_ahead_of(self, other: Path) -> Bool {
  if @nonzeros != other.nonzeros { return @nonzeros < other.nonzeros }
  if @zero_rank != other.zero_rank { return @zero_rank < other.zero_rank }

  (own, others) = (@trail.top(), other.trail.top())
  if own.abs() != others.abs() { own.abs() < others.abs() } else { own > others }
}

// A digit on top of lower ones. Paths share those, and so only take memory where they differ.
type Trail = start | digit(i32, Frozen<Trail>)

fn Trail.top(self) -> Int {
  if self is :digit(digit, _) { digit } else { 0 }
}

fn Trail.to_list(self) -> List<i128> {
  var digits = List<i128>(), rest = self
  while rest is :digit(digit, lower) {
    digits.push(digit)
    rest = lower.value
  }

  digits.reverse()
  digits
}
