// The digit sets, systems and failures that both the tests and the scripts build.
import bases { System, Unwritable }
import big

pub fn from_to(low: Int, high: Int) -> List<Int> { List.filled_by(high - low + 1, i => low + i) }

// A positive base with the digits from 0 up, which can't write a negative number.
pub fn ordinary(base: Int) -> System { System.partial(base, from_to(0, base - 1)) }

pub fn decimal() -> System { ordinary(10) }

pub fn unwritable(number: Int) -> Unwritable { Unwritable { number: big.Integer.from_int(number) } }
