// How the programs in test/, timed/ and slow/ check an answer, its time and its memory.
import tasks

// Each operation takes under a second. This leaves room for a slow, busy machine.
pub const time_limit = 20s

pub fn timed<T: Owned, E>(what: Str, work: fn() -> T fails E, limit: Duration = time_limit) -> T
    fails E {
  start = Clock.monotonic()
  answer = work()
  elapsed = Clock.monotonic() - start
  Console.print("  {what}: {elapsed.ms()} ms")
  if elapsed > limit { panic("{what} took too long") }
  answer
}

// Prints the time too, but puts no limit on it.
pub fn within_memory<T: Copy + Owned, E: Copy>(
  megabytes: Int,
  what: Str,
  work: fn() -> T fails E,
) -> T fails E {
  limits = tasks.Limits { memory: megabytes << 20 }
  timed(what, () => tasks.isolated(limits, work), forever) catch tasks.StopReport(_) {
    panic("{what} took over {megabytes} MB")
  }
}

pub fn check(holds: Bool, what: Str) {
  if not holds { panic("wrong {what}") }
}
