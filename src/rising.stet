// Puts the amounts or the numbers of packs for a table's rows in order.
import big { Nat }

pub type Rising = List<Nat> where every at in 1..it.size { it[at - 1].compare(it[at]) < 0 }

// Sorts the numbers, and leaves out repeats.
pub fn in_order(take numbers: List<Nat>) -> Rising {
  numbers.sort_with((a, b) => a.compare(b) < 0)
  numbers.dedup()
  Rising(numbers)
}

test "numbers are sorted by value, and none is repeated" {
  (small, large) = (Nat.from_u64(9), Nat.from_u64(1).shl(64))
  expect in_order([large, small, Nat.zero(), large]) == [Nat.zero(), small, large]
}
