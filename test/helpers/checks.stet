// What the scripts share.

// Each operation takes under a second. This leaves room for a slow, busy machine.
pub const time_limit = 20s

pub fn timed<T: Owned, E>(what: Str, work: fn() -> T fails E, limit: Duration = time_limit) -> T
    fails E {
  start = Clock.monotonic()
  answer = work()
  elapsed = Clock.monotonic() - start
  Console.print("  {what}: {elapsed.ms()} ms")
  if elapsed > limit { panic("{what} took too long") }
  answer
}

pub fn check(holds: Bool, what: Str) {
  if not holds { panic("wrong {what}") }
}
