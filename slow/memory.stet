// Spells 100,000 digits in two sets whose paths never meet, and holds each call to 300 MB. It takes
// a few minutes, so the gate doesn't run it: build it with `stet build slow/memory.stet`.
import bases { System }
import big
import ../test/helpers/checks { check, within_memory }

const size = 100_000
const megabytes = 300

fn main() {
  power = big.Integer.from_int(2).pow(size)
  sets: List<List<Int>> = [[-1, 1, 998], [-998, -1, 1, 998]]
  for digits in sets {
    Console.print("base 2 with {digits}")
    system = System.partial_sparse(2, digits)
    shifted = within_memory(megabytes, "shift", () => system.from_int(1).shift(size))
    check(shifted.to_big() == power, "shift")

    odd = power.sub(big.Integer.from_int(3).pow(size / 2))
    spelled = within_memory(megabytes, "from_big", () => system.from_big(odd))
    check(spelled.to_big() == odd, "spelling")
  }
}
