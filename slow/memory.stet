// Spells 100,000 digits in two sets whose paths never meet, and holds each call to 300 MB. It takes
// a few minutes, so the gate doesn't run it: build it with `stet build slow/memory.stet`.
import bases { Numeral, System }
import big
import tasks

const size = 100_000

fn check_within_limit(what: Str, number: big.Integer, work: fn() -> Numeral) {
  start = Clock.monotonic()
  numeral = tasks.isolated(limits: tasks.Limits { memory: 300 << 20 }, work) catch _ {
    panic("{what} took over 300 MB")
  }

  Console.print("  {what}: {(Clock.monotonic() - start).ms()} ms")
  if numeral.to_big() != number { panic("{what} is wrong") }
}

fn main() {
  power = big.Integer.from_int(2).pow(size)
  sets: List<List<Int>> = [[-1, 1, 998], [-998, -1, 1, 998]]
  for digits in sets {
    Console.print("base 2 with {digits}")
    system = System.partial_sparse(2, digits)
    check_within_limit("shift", power, () => system.from_int(1).shift(size) catch e {
      panic("{e}")
    })

    odd = power.sub(big.Integer.from_int(3).pow(size / 2))
    check_within_limit("from_big", odd, () => system.from_big(odd) catch e { panic("{e}") })
  }
}
