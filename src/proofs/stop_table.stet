// Why the rows agree with the advice.
//
// A row is sound, since its worst case has the advice to order. And no state is left out, since the
// search visits the rarer stickers of every state whose advice is to order.
part of stop_table

// The state with the `others` missing, and enough of this class to make `total`.
spec fn topped_up(others: [Int], class: Int, total: Int) -> [Int] {
  if 0 <= class < others.size { others.with_item_at(class, total - others.sum()) } else { others }
}

// The last class in which two states differ, or -1.
spec fn last_difference(a: [Int], b: [Int]) -> Int {
  claim -1 <= result < a.size and result < b.size
  claim result < 0 or a[result] != b[result]
  claim if a.size == b.size {
    every class in result + 1..a.size { a[class] == b[class] }
  }

  if a.is_empty() or a.size != b.size { return -1 }
  last = a.size - 1
  if a[last] != b[last] { last } else { last_difference(a[..last], b[..last]) }
}

// The order of the search, which is an odometer's.
spec fn comes_before(a: [Int], b: [Int]) -> Bool {
  class = last_difference(a, b)
  class >= 0 and a[class] < b[class]
}

spec data Search { advisor: Advisor, missing: List<Int>, commonest: Int }

spec fn Search.visits(self, rarer: [Int]) -> Bool {
  can_reach(@missing, rarer) and (rarer.get(@commonest) else 0) == 0 and @advisor.orders(rarer)
}

spec fn Search.is_sound(self, row: Row) -> Bool {
  0 <= @commonest < @missing.size
    and @visits(row.at_least)
    and row.at_least.sum() <= row.most_missing <= min(@advisor.prices.limit, @missing.sum())
    and @advisor.orders(topped_up(row.at_least, @commonest, row.most_missing))
}

spec fn Search.rarer_part(self, state: [Int]) -> [Int] {
  if 0 <= @commonest < state.size { state.with_item_at(@commonest, 0) } else { state }
}

// Whether the advice in this state is to order, and yet no row says so.
spec fn Search.is_left_out(self, found: [Row], state: [Int]) -> Bool {
  can_reach(@missing, state) and @advisor.orders(state) and not found.any(row => row.covers(state))
}

spec fn Search.is_covered_before(self, found: [Row], rarer: [Int]) -> Bool {
  every state: List<Int> {
    if @is_left_out(found, state) { not comes_before(@rarer_part(state), rarer) }
  }
}

spec fn Search.is_covered_through(self, found: [Row], rarer: [Int]) -> Bool {
  every state: List<Int> {
    if @is_left_out(found, state) { comes_before(rarer, @rarer_part(state)) }
  }
}

spec fn Search.covers_all(self, found: [Row]) -> Bool {
  every state: List<Int> { not @is_left_out(found, state) }
}

// `next` is the first state that has one more than `rarer` of this class, and the same of later
// ones.
proof fn Search.carry(self, rarer: [Int], class: Int, next: [Int]) {
  require @visits(rarer), 0 <= class < rarer.size, next.size == rarer.size
  require every each in 0..next.size {
    next[each]
      == if each < class { 0 } else if each == class { rarer[each] + 1 } else { rarer[each] }
  }

  claim next.sum() > 0
  claim every state: List<Int> {
    if @visits(state) and comes_before(rarer, state) and last_difference(rarer, state) >= class {
      not comes_before(state, next)
        and (last_difference(rarer, state) > class
          or (next[class] <= @missing[class] and @advisor.orders(next)))
    }
  } by {
    if last_difference(rarer, state) == class { advice.orders_with_fewer(@advisor, next, state) }
  }
}

proof fn Search.covers_one_more(
  self,
  earlier: [Row],
  found: [Row],
  rarer: [Int],
  most: Int,
  worst: [Int],
) {
  require 0 <= @commonest < @missing.size, @visits(rarer), rarer.sum() <= most
  require most >= @missing.sum() or not @advisor.orders(topped_up(rarer, @commonest, most + 1))
  require worst == rarer.with_item_at(@commonest, min(most - rarer.sum(), @missing[@commonest]))
  require @is_covered_before(earlier, rarer), earlier.is_prefix_of(found)
  require found.any(row => row.covers(worst)), every row in found { @is_sound(row) }
  claim @is_covered_through(found, rarer)

  prove every state: List<Int> {
    if @is_left_out(found, state) { comes_before(rarer, @rarer_part(state)) }
  } by {
    if @rarer_part(state) == rarer {
      advice.orders_with_fewer(@advisor, state, @missing)
      if state.sum() > most {
        advice.orders_with_fewer(@advisor, topped_up(rarer, @commonest, most + 1), state)
      }
    }
  }
}

proof fn Search.visits_rarer_part(self, found: [Row], state: [Int]) {
  require @is_left_out(found, state)
  claim @visits(@rarer_part(state))

  advice.orders_with_fewer(@advisor, @rarer_part(state), state)
}

proof fn Search.covers_before_next(self, found: [Row], rarer: [Int], next: [Int]) {
  require @is_covered_through(found, rarer)
  require every state: List<Int> {
    if @visits(state) and comes_before(rarer, state) { not comes_before(state, next) }
  }

  claim @is_covered_before(found, next)

  prove every state: List<Int> {
    if @is_left_out(found, state) { not comes_before(@rarer_part(state), next) }
  } by {
    @visits_rarer_part(found, state)
  }
}

proof fn Search.covers_all_after_last(self, found: [Row], rarer: [Int]) {
  require @is_covered_through(found, rarer)
  require every state: List<Int> { not (@visits(state) and comes_before(rarer, state)) }
  claim @covers_all(found)

  prove every state: List<Int> { not @is_left_out(found, state) } by {
    if @is_left_out(found, state) { @visits_rarer_part(found, state) }
  }
}

proof fn Search.one_row_covers_all(self, found: [Row]) {
  require found.size == 1, @is_sound(found[0]), found[0].at_least.sum() == 0
  require found[0].most_missing == min(@advisor.prices.limit, @missing.sum())
  claim @covers_all(found)
}

proof fn Search.agrees_with_advice(self, found: [Row], sorted: [Row]) {
  require is_permutation(sorted, found), @covers_all(found), every row in found { @is_sound(row) }
  require every class, count in @missing {
    if count > 0 {
      @advisor.pack.ways_holding(class) <= @advisor.pack.ways_holding(@commonest)
    }
  }

  claim every state: List<Int> {
    if can_reach(@missing, state) {
      sorted.any(row => row.covers(state)) == @advisor.orders(state)
    }
  } by {
    prove not @is_left_out(found, state)
    prove sorted.any(row => row.covers(state)) == found.any(row => row.covers(state))
    if found.first_where(row => row.covers(state)) is some(row) {
      worst = topped_up(row.at_least, @commonest, row.most_missing)
      advice.holding_is_not_negative(@advisor.pack, @commonest)
      advice.orders_sooner_if_rarer(@advisor, state, worst, @advisor.pack.ways_holding(@commonest))
    }
  }
}

// A state between `low` and `high`, with this many missing in all.
spec fn between(low: [Int], high: [Int], total: Int) -> [Int] {
  claim result.size == low.size
  claim if can_reach(high, low) and low.sum() <= total <= high.sum() {
    result.sum() == total
      and every class in 0..low.size { low[class] <= result[class] <= high[class] }
  }

  if low.is_empty() or low.size != high.size { return low }
  last = low.size - 1
  count = min(high[last], total - low[..last].sum())
  between(low[..last], high[..last], total - count) + [count]
}

proof fn advises_in(advisor: Advisor, missing: [Int], state: [Int], advised: Advice) {
  require advisor.pack.stock.could_miss(missing, []), can_reach(missing, state)
  require advisor.orders(state) == (advised is :order)
  claim can_advise(advisor, missing, state.sum(), advised)
}

proof fn can_order_with_fewer(advisor: Advisor, missing: [Int], more: Int, total: Int) {
  require advisor.pack.stock.could_miss(missing, [])
  require can_advise(advisor, missing, more, :order), 0 <= total <= more
  claim can_advise(advisor, missing, total, :order)

  prove every state: List<Int> {
    if can_reach(missing, state) and state.sum() == more and advisor.orders(state) {
      can_advise(advisor, missing, total, :order)
    }
  } by {
    fewer = between(missing.map(_ => 0), state, total)
    advice.orders_with_fewer(advisor, fewer, state)
  }
}

proof fn can_buy_with_more(advisor: Advisor, missing: [Int], fewer: Int, total: Int) {
  require advisor.pack.stock.could_miss(missing, [])
  require can_advise(advisor, missing, fewer, :buy), fewer <= total <= missing.sum()
  claim can_advise(advisor, missing, total, :buy)

  prove every state: List<Int> {
    if can_reach(missing, state) and state.sum() == fewer and not advisor.orders(state) {
      can_advise(advisor, missing, total, :buy)
    }
  } by {
    more = between(state, missing, total)
    advice.orders_with_fewer(advisor, state, more)
    advises_in(advisor, missing, more, :buy)
  }
}

spec fn is_no_later(advisor: Advisor, ranking: Ranking, class: Int, other: Int) -> Bool {
  match ranking {
    :commonest_first => advisor.pack.ways_holding(class) >= advisor.pack.ways_holding(other)
    :rarest_first => advisor.pack.ways_holding(class) <= advisor.pack.ways_holding(other)
  }
}

// Whether `left` has whole classes of what's missing, and `rest` has the others, none ranked
// earlier.
spec fn has_the_first(
  advisor: Advisor,
  missing: [Int],
  ranking: Ranking,
  left: [Int],
  rest: [Int],
) -> Bool {
  can_reach(missing, left) and can_reach(missing, rest) and every class in 0..missing.size {
    left[class] + rest[class] == missing[class]
      and (left[class] == 0 or rest[class] == 0)
      and every other in 0..missing.size {
        if left[class] > 0 and rest[other] > 0 { is_no_later(advisor, ranking, class, other) }
      }
  }
}

// With the commonest first, every state up to `most` orders. With the rarest first, none past it
// does.
spec fn is_the_bound(advisor: Advisor, missing: [Int], ranking: Ranking, most: Int) -> Bool {
  every state: List<Int> {
    if can_reach(missing, state) {
      match ranking {
        :commonest_first => state.sum() > most or advisor.orders(state)
        :rarest_first => state.sum() <= most or not advisor.orders(state)
      }
    }
  }
}

proof fn always_orders(advisor: Advisor, missing: [Int], ranking: Ranking) {
  require advisor.pack.stock.could_miss(missing, []), advisor.orders(missing)
  claim is_the_bound(advisor, missing, ranking, missing.sum())
  claim can_advise(advisor, missing, missing.sum(), :order)

  prove every state: List<Int> {
    if can_reach(missing, state) { state.sum() <= missing.sum() and advisor.orders(state) }
  } by {
    advice.orders_with_fewer(advisor, state, missing)
  }
}

proof fn stops_within_class(
  advisor: Advisor,
  missing: [Int],
  ranking: Ranking,
  left: [Int],
  rest: [Int],
  class: Int,
  most: Int,
) {
  require advisor.pack.stock.could_miss(missing, []),
    has_the_first(advisor, missing, ranking, left, rest)
  require 0 <= class < rest.size, left.sum() <= most < left.sum() + rest[class]
  require every other, count in rest {
    if count > 0 { is_no_later(advisor, ranking, class, other) }
  }

  require advisor.orders(topped_up(left, class, most)),
    not advisor.orders(topped_up(left, class, most + 1))
  claim 0 <= most < missing.sum() and is_the_bound(advisor, missing, ranking, most)
  claim can_advise(advisor, missing, most, :order) and can_advise(advisor, missing, most + 1, :buy)

  last_to_order = topped_up(left, class, most)
  first_to_buy = topped_up(left, class, most + 1)
  holding = advisor.pack.ways_holding(class)
  advice.holding_is_not_negative(advisor.pack, class)
  prove every state: List<Int> {
    if ranking is :commonest_first and can_reach(missing, state) and state.sum() <= most {
      advisor.orders(state)
    }
  } by {
    advice.orders_sooner_if_rarer(advisor, state, last_to_order, holding)
  }

  prove every state: List<Int> {
    if ranking is :rarest_first and can_reach(missing, state) and state.sum() > most {
      not advisor.orders(state)
    }
  } by {
    advice.orders_sooner_if_rarer(advisor, first_to_buy, state, holding)
  }

  advises_in(advisor, missing, first_to_buy, :buy)
}
