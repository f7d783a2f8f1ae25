// Draws stickers one at a time, once their classes are known.
//
// Stickers of one class are alike, so all that matters about an album is `missing`, the number that
// it lacks in each class.
part proofs/independence, proofs/stock

import big { Integer }
import ./counting { product }
import ./tally { Tally }

// An album's file is refused if it has more.
pub const most_classes = 8

// `sizes` has the number of different stickers in each class.
pub data Stock { sizes: List<Size>, no_duplicates: Bool }

// How many stickers the next one of this class is drawn from, in a pack that already holds stickers
// of the `earlier` classes. The missing ones are all among them, as what the pack holds is no
// longer missing.
pub spec fn Stock.pool(self, class: Int, earlier: [Int]) -> Int {
  (@sizes.get(class) else 0) - if @no_duplicates { earlier.count_of(class) } else { 0 }
}

pub fn Stock.count_pool(self, class: Int, earlier: [Int]) -> Int {
  claim result == @pool(class, earlier) and 0 <= class < @sizes.size

  @sizes[class] - if @no_duplicates { earlier.count(other => other == class) } else { 0 }
}

// Whether there's a sticker to draw for each place in `mix`.
pub spec fn Stock.can_fill(self, mix: [Int]) -> Bool {
  every at in 0..mix.size {
    0 <= mix[at] < @sizes.size and @pool(mix[at], mix[..at]) >= 1
  }
}

// Returns a class that has too few stickers for `mix`.
pub fn Stock.class_that_runs_out(self, mix: [Int]) -> Int? {
  claim if result is none { @can_fill(mix) }

  for at, class in mix {
    if @count_pool(class, mix[..at]) < 1 { return class }
  }

  none
}

// Whether an album could be in this state, partway through a pack.
pub spec fn Stock.could_miss(self, missing: [Int], earlier: [Int]) -> Bool {
  missing.size == @sizes.size
    and every class in 0..missing.size { 0 <= missing[class] <= @pool(class, earlier) }
}

// Whether finding more stickers can take an album from lacking `missing` to lacking `state`.
pub spec fn can_reach(missing: [Int], state: [Int]) -> Bool {
  state.size == missing.size
    and every class in 0..state.size { 0 <= state[class] <= missing[class] }
}

// The number of equally likely ways to draw the stickers of `mix[from..]`.
pub spec fn Stock.ways(self, mix: [Int], from: Int) -> Int {
  decreases mix.size - from

  if from < 0 or from >= mix.size { return 1 }
  @pool(mix[from], mix[..from]) * @ways(mix, from + 1)
}

pub fn Stock.count_ways(self, mix: [Int]) -> Integer {
  claim result.value() == @ways(mix, 0)

  var ways = Integer.from_int(1)
  for at in reverse 0..mix.size { ways = ways.mul_int(@count_pool(mix[at], mix[..at])) }

  ways
}

// How many of those ways avoid some given stickers, of which `avoided` has the number in each
// class.
pub spec fn Stock.ways_avoiding(self, mix: [Int], from: Int, avoided: [Int]) -> Int {
  decreases mix.size - from

  if from < 0 or from >= mix.size { return 1 }
  others = @pool(mix[from], mix[..from]) - (avoided.get(mix[from]) else 0)
  others * @ways_avoiding(mix, from + 1, avoided)
}

pub fn Stock.count_ways_avoiding(self, mix: [Int], avoided: [Int]) -> Integer {
  claim result.value() == @ways_avoiding(mix, 0, avoided)

  // A pool shrinks by one at a time, so a factor is only negative if an earlier one is zero.
  var ways = Integer.from_int(1)
  for at in reverse 0..mix.size {
    ways = ways.mul_int(@count_pool(mix[at], mix[..at]) - avoided[mix[at]])
  }

  ways
}

// Adds up a `value` of what's still missing, over every way to draw the stickers of `mix[from..]`.
// Each is either one of the missing stickers of its class, or one of the others in its pool.
pub spec fn Stock.sum_over_draws(
  self,
  mix: [Int],
  from: Int,
  missing: [Int],
  value: fn([Int]) -> Int,
) -> Int {
  decreases mix.size - from

  if from < 0 or from >= mix.size { return value(missing) }
  class = mix[from]
  new = missing.get(class) else return 0
  owned = @pool(class, mix[..from]) - new
  new * @sum_over_draws(mix, from + 1, missing.with_item_at(class, new - 1), value)
    + owned * @sum_over_draws(mix, from + 1, missing, value)
}

// The ways to draw `mix[from..]` that leave `count` stickers missing in all.
pub spec fn Stock.ways_to_leave(self, mix: [Int], from: Int, missing: [Int], count: Int) -> Int {
  @sum_over_draws(mix, from, missing, left => leaves(left, count))
}

// It's 1 if `count` stickers are missing in all, and otherwise 0.
pub spec fn leaves(missing: [Int], count: Int) -> Int {
  if missing.sum() == count { 1 } else { 0 }
}

// Counts the ways that a pack with this mix adds no new sticker, one, two and so on.
pub fn Stock.ways_to_add(self, mix: [Int], missing: [Int]) -> List<Integer> {
  proved require @could_miss(missing, [])
  claim result.size == mix.size + 1 and result.sum(ways => ways.value()) == @ways(mix, 0)
  claim every new, ways in result {
    ways.value() >= 0 and ways.value() == @ways_to_leave(mix, 0, missing, missing.sum() - new)
  }

  in_all = missing.sum()
  outcomes = @open(mix, missing).ways.entry_list()
  prove every new in 0..=mix.size {
    outcomes.sum(each => each.value.value() * leaves(each.key, in_all - new))
      == @ways_to_leave(mix, 0, missing, in_all - new)
  }

  var by_new = List.filled(mix.size + 1, Integer.from_int(0))
  for done, outcome in outcomes {
    invariant by_new.sum(ways => ways.value()) == outcomes[..done].sum(each => each.value.value())
    invariant by_new.size == mix.size + 1
    invariant every new, ways in by_new {
      ways.value() >= 0
        and ways.value()
          == outcomes[..done].sum(each => each.value.value() * leaves(each.key, in_all - new))
    }

    new = in_all - outcome.key.sum()
    by_new[new] = by_new[new].add(outcome.value)
  }

  by_new
}

// Counts the ways that a pack with this mix leads to each new value of `missing`.
pub fn Stock.open(self, mix: [Int], missing: [Int]) -> Tally {
  proved require @could_miss(missing, [])
  claim result.total() == @ways(mix, 0)

  // With no duplicates, the album ends up with at least as many of a class as the pack held.
  claim every left, _ in result.ways {
    left.size == @sizes.size and every class in 0..left.size {
      if @no_duplicates { @sizes[class] - left[class] >= mix.count_of(class) }
    }
  }

  // Each number of stickers that can be left has its own share of the total.
  claim every count: Int {
    result.sum(left => leaves(left, count)) == @ways_to_leave(mix, 0, missing, count)
  }

  var outcomes = Tally.certain(missing)
  for at in 0..mix.size {
    invariant outcomes.total() * @ways(mix, at) == @ways(mix, 0)
    invariant every count: Int {
      @ways_onward(mix, at, outcomes, count) == @ways_to_leave(mix, 0, missing, count)
    }

    outcomes = @draw(mix, at, outcomes)
  }

  outcomes
}

// Draws the sticker at `mix[at]`.
fn Stock.draw(self, mix: [Int], at: Int, before: Tally) -> Tally {
  proved require 0 <= at < mix.size
  proved require every missing, _ in before.ways { @could_miss(missing, mix[..at]) }
  claim result.total() == before.total() * @pool(mix[at], mix[..at])
  claim every left, _ in result.ways { @could_miss(left, mix[..at + 1]) }
  claim every count: Int {
    @ways_onward(mix, at + 1, result, count) == @ways_onward(mix, at, before, count)
  }

  class = mix[at]
  pool = @count_pool(class, mix[..at])
  entries = before.ways.entry_list()
  var after = Tally.new()
  for done, entry in entries {
    invariant after.total() == pool * entries[..done].sum(each => each.value.value())
    invariant every left, _ in after.ways { @could_miss(left, mix[..at + 1]) }
    invariant every count: Int {
      @ways_onward(mix, at + 1, after, count) == entries[..done].sum(
        each => each.value.value() * @ways_to_leave(mix, at, each.key, count)
      )
    }

    new = entry.key[class]
    if new < pool {
      spec was = after
      after.add(entry.key, entry.value.mul_int(pool - new))
      proof @onward_after_adding(
        mix,
        at + 1,
        was,
        after,
        entry.key,
        entry.value.value() * (pool - new),
      )
    }

    if new > 0 {
      var left = copy entry.key
      left[class] -= 1
      spec was = after
      after.add(left, entry.value.mul_int(new))
      proof @onward_after_adding(mix, at + 1, was, after, left, entry.value.value() * new)
    }

    prove every count: Int {
      @ways_to_leave(mix, at, entry.key, count)
        == (pool - new) * @ways_to_leave(mix, at + 1, entry.key, count)
          + new * @ways_to_leave(mix, at + 1, entry.key.with_item_at(class, new - 1), count)
    }
  }

  after
}
