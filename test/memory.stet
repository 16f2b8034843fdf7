// Spells long numbers in sets with spare digits, under a limit on memory.
import bases { Numeral, System }
import big
import tasks

fn within(megabytes: Int, what: Str, work: fn() -> Numeral) -> Numeral {
  tasks.isolated(limits: tasks.Limits { memory: megabytes << 20 }, work) catch _ {
    panic("{what} took over {megabytes} MB")
  }
}

fn check(holds: Bool, what: Str) {
  if not holds { panic("wrong {what}") }
}

fn main() {
  one = System.partial_sparse(2, [-1, 1, 998]).from_int(1)
  power = within(100, "a shift by 10,000", () => one.shift(10_000) catch e { panic("{e}") })
  check(power.to_big() == big.Integer.from_int(2).pow(10_000), "power")
  check(power.digits.size == 9991, "length")
  check(power.digits.last_items(8).reversed() == [998, 1, 1, 1, 1, 1, 998, 998], "top digits")
  check(power.digits.first_items(4).reversed() == [1, 1, -1, 998], "bottom digits")
}
