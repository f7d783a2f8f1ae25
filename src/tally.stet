// Exact counts of the ways that something can turn out.
import big { Integer }

// Each outcome is a list of numbers, whose meaning is up to the caller.
pub type Tally { pub readonly ways: Map<List<Int>, Integer> }
  claim every _, count in @ways { count.value() > 0 }

pub spec fn Tally.total(self) -> Int { @ways.entry_list().sum(entry => entry.value.value()) }

pub spec fn Tally.ways_to(self, outcome: List<Int>) -> Int {
  if @ways.get(outcome) is some(count) { count.value() } else { 0 }
}

// Adds up a `value` of the outcome, over all the ways.
pub spec fn Tally.sum(self, value: fn([Int]) -> Int) -> Int {
  @ways.entry_list().sum(entry => entry.value.value() * value(entry.key))
}

pub fn Tally.new() -> Tally {
  claim result.total() == 0 and result.ways.is_empty()

  Tally { ways: Map() }
}

// Returns a tally in which just this outcome can happen, in one way.
pub fn Tally.certain(outcome: List<Int>) -> Tally {
  claim result.total() == 1
  claim every other, _ in result.ways { other == outcome }
  claim result.ways_to(outcome) == 1

  var tally = Tally.new()
  tally.add(outcome, Integer.from_int(1))
  tally
}

pub fn Tally.add(edit self, outcome: List<Int>, ways: Integer) {
  require ways.sign() > 0
  claim @total() == (old self).total() + ways.value()
  claim every other, _ in @ways { other == outcome or (old @ways).has(other) }
  claim every other: List<Int> {
    @ways_to(other) == (old self).ways_to(other) + if other == outcome { ways.value() } else { 0 }
  }

  claim @extends(old self, outcome, ways.value())

  sum = if @ways.get(outcome) is some(before) { before.add(ways) } else { ways }
  @ways[outcome] = sum
}

// Whether this is `before` with more ways to one outcome, whose entry is changed or comes last.
pub spec fn Tally.extends(self, before: Tally, outcome: [Int], ways: Int) -> Bool {
  opaque

  now = @ways.entry_list()
  was = before.ways.entry_list()
  if was.find_where(entry => entry.key == outcome) is some(at) {
    now.size == was.size
      and now == was.with_item_at(at, now[at])
      and now[at].key == outcome
      and now[at].value.value() == was[at].value.value() + ways
  } else {
    now.last() is some(last)
      and now == was + [last]
      and last.key == outcome
      and last.value.value() == ways
  }
}

pub proof fn sum_after_adding(
  before: Tally,
  after: Tally,
  outcome: [Int],
  ways: Int,
  value: fn([Int]) -> Int,
) {
  require after.extends(before, outcome, ways)
  claim after.sum(value) == before.sum(value) + ways * value(outcome)
}

test "ways to the same outcome are added up" {
  var tally = Tally.certain([1, 2])
  tally.add([2, 1], Integer.from_int(5))
  tally.add([1, 2], Integer.from_int(2))
  expect tally.ways.map((outcome, ways) => "{outcome}: {ways}") == ["[1, 2]: 3", "[2, 1]: 5"]
}
