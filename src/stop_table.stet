// Sums up the advice for every state that the album can reach, in a few rows.
//
// A pack is less likely to hold a rare sticker than a common one. So the more of the missing
// stickers are rare, the sooner packs stop paying, and each row can ask for a least number of rarer
// ones.
part proofs/stop_table

import ./advice { Advice, Advisor }
import ./stock { can_reach }

// Order if at most `most_missing` are missing in all, with `at_least` so many in each class.
pub data Row { most_missing: Int, at_least: List<Int> }

pub spec fn Row.covers(self, missing: [Int]) -> Bool {
  missing.sum() <= @most_missing
    and missing.size == @at_least.size
    and every class in 0..missing.size { missing[class] >= @at_least[class] }
}

pub fn Row.fits(self, missing: [Int]) -> Bool {
  claim if @at_least.size == missing.size { result == @covers(missing) }

  missing.sum() <= @most_missing
    and every class in 0..missing.size { missing[class] >= @at_least[class] }
}

pub spec fn agree_with_advice(stops: [Row], advisor: Advisor, missing: [Int]) -> Bool {
  every state: List<Int> {
    if can_reach(missing, state) { stops.any(row => row.covers(state)) == advisor.orders(state) }
  }
}

// Whether the rows are sorted by `most_missing`, and ask for nothing that the album can't reach.
pub spec fn are_in_order(stops: [Row], missing: [Int]) -> Bool {
  stops.last() is some(last) and every at, row in stops {
    can_reach(missing, row.at_least)
      and row.at_least.sum() <= row.most_missing <= last.most_missing
      and last.most_missing <= missing.sum()
      and (at == 0 or stops[at - 1].most_missing <= row.most_missing)
  }
}

// The most rows that a search may find, and the most states that it may try as rows. Both can grow
// with the product of the rarer classes' numbers missing.
pub data Effort { rows: Size, states: Size }

// Returns none if the search needs more than this effort.
pub fn rows(advisor: Advisor, missing: [Int], effort: Effort? = none) -> List<Row>? {
  require advisor.pack.could_miss(missing)
  claim if effort is none { result is not none }
  claim if result is some(stops) {
    are_in_order(stops, missing) and every row in stops { row.most_missing <= advisor.prices.limit }
  }

  // From `missing` onward, the advice is to order just when one of these rows fits.
  claim if result is some(stops) { agree_with_advice(stops, advisor, missing) }

  commonest = first_missing_class(advisor, missing, :commonest_first)
  spec search = Search { advisor, missing, commonest }
  var found = List<Row>(), rarer = List.filled(missing.size, 0), tried = 0
  loop {
    invariant search.visits(rarer) and (rarer.sum() > 0 or found.is_empty())
    invariant every row in found { search.is_sound(row) }
    invariant search.is_covered_before(found, rarer)

    // If earlier rows cover these rarer stickers with the most common ones that they can go with,
    // they cover them with fewer too.
    proof advice.orders_with_fewer(advisor, rarer, missing)
    most = most_missing(advisor, rarer, commonest, missing.sum())
    var worst = copy rarer
    worst[commonest] = min(most - rarer.sum(), missing[commonest])
    spec earlier = found
    if found.find_last_where(row => row.fits(worst)) is none {
      found.push(Row { most_missing: most, at_least: rarer })
    }

    tried += 1
    if effort is some(allowed) and (found.size > allowed.rows or tried > allowed.states) {
      return none
    }

    prove every row in found { search.is_sound(row) }
    prove found.any(row => row.covers(worst))
    proof search.covers_one_more(earlier, found, rarer, most, worst)

    // This is the usual case, in which only the limit matters, so no other row could add anything.
    if rarer.sum() == 0 and most == min(advisor.prices.limit, missing.sum()) {
      proof search.one_row_covers_all(found)
      break
    }

    next = next_to_order(advisor, rarer, commonest, missing) else {
      proof search.covers_all_after_last(found, rarer)
      break
    }

    proof search.covers_before_next(found, rarer, next)
    rarer = next
  }

  prove search.covers_all(found)
  spec unsorted = found
  sorted = found.sorted_by(row => row.most_missing)
  proof search.agrees_with_advice(unsorted, sorted)
  sorted
}

// The table's short form. Order with up to `sure` missing in all, and buy with over `possible`.
pub data ShortForm { sure: Int, possible: Int }

pub fn sum_up(advisor: Advisor, missing: [Int]) -> ShortForm {
  require advisor.pack.could_miss(missing)
  claim 0 <= result.sure <= result.possible <= min(advisor.prices.limit, missing.sum())
  claim every state: List<Int> {
    if can_reach(missing, state) {
      (state.sum() > result.sure or advisor.orders(state))
        and (state.sum() <= result.possible or not advisor.orders(state))
    }
  }

  // Each total in between really does depend on the classes.
  claim every total in result.sure + 1..=result.possible {
    can_advise(advisor, missing, total, :order) and can_advise(advisor, missing, total, :buy)
  } by {
    can_order_with_fewer(advisor, missing, result.possible, total)
    can_buy_with_more(advisor, missing, result.sure + 1, total)
  }

  ShortForm {
    sure: most_to_order(advisor, missing, :commonest_first),
    possible: most_to_order(advisor, missing, :rarest_first),
  }
}

// Whether the album can reach a state with this many missing in all, and with this advice.
pub spec fn can_advise(advisor: Advisor, missing: [Int], total: Int, advised: Advice) -> Bool {
  any state: List<Int> {
    can_reach(missing, state)
      and state.sum() == total
      and advisor.orders(state) == (advised is :order)
  }
}

// An order of the classes, by how often each of their stickers turns up.
type Ranking = commonest_first | rarest_first

// Returns the largest total at which the advice is to order, if the stickers that are left come
// from the classes in this order. Packs pay for longest with the commonest, and shortest with the
// rarest.
fn most_to_order(advisor: Advisor, missing: [Int], ranking: Ranking) -> Int {
  proved require advisor.pack.stock.could_miss(missing, [])
  claim 0 <= result <= min(advisor.prices.limit, missing.sum())
  claim is_the_bound(advisor, missing, ranking, result)
  claim can_advise(advisor, missing, result, :order)
  claim result == missing.sum() or can_advise(advisor, missing, result + 1, :buy)

  var left = List.filled(missing.size, 0), rest = copy missing
  proof advice.orders_when_complete(advisor, left)
  while rest.any(count => count > 0) {
    invariant has_the_first(advisor, missing, ranking, left, rest) and advisor.orders(left)

    class = first_missing_class(advisor, rest, ranking)
    cap = left.sum() + rest[class]
    most = most_missing(advisor, left, class, cap)
    if most < cap {
      proof stops_within_class(advisor, missing, ranking, left, rest, class, most)
      return most
    }

    left[class] = rest[class]
    rest[class] = 0
  }

  proof always_orders(advisor, missing, ranking)
  missing.sum()
}

// Of the classes with stickers missing, returns the one that's ranked first.
fn first_missing_class(advisor: Advisor, missing: [Int], ranking: Ranking) -> Int {
  proved require missing.size == advisor.holding.size
  claim result >= 0 and (missing.is_empty() or result < missing.size)
  claim every class, count in missing {
    if count > 0 {
      missing[result] > 0 and is_no_later(advisor, ranking, result, class)
    }
  }

  var best = missing.find_where(count => count > 0) else 0
  for class, ways in advisor.holding {
    order = ways.compare(advisor.holding[best])
    is_earlier = if ranking is :commonest_first { order > 0 } else { order < 0 }
    if missing[class] > 0 and is_earlier { best = class }
  }

  best
}

// Returns the largest total, up to `cap`, at which the advice is to order when the missing stickers
// are `others` and otherwise all of this class.
fn most_missing(advisor: Advisor, others: [Int], class: Int, cap: Int) -> Int {
  require others[class] == 0, advisor.advise(others) is :order
  claim result <= advisor.prices.limit
  claim 0 <= class < others.size and others.sum() <= result <= max(cap, others.sum())
  claim advisor.orders(topped_up(others, class, result))
  claim result >= cap or not advisor.orders(topped_up(others, class, result + 1))

  var state = copy others
  var orders = others.sum(), too_many = cap + 1
  while orders + 1 < too_many {
    invariant orders <= advisor.prices.limit
      and state.size == others.size
      and state.with_item_at(class, 0) == others
    invariant advisor.orders(topped_up(others, class, orders))
    invariant too_many > cap or not advisor.orders(topped_up(others, class, too_many))
    invariant others.sum() <= orders <= max(cap, others.sum())
      and too_many <= cap + 1
      and (orders < too_many or orders >= cap)

    middle = (orders + too_many) / 2
    state[class] = middle - others.sum()
    prove state == topped_up(others, class, middle)
    if advisor.advise(state) is :order { orders = middle } else { too_many = middle }
  }

  orders
}

// Steps through the states that lack none of the commonest class and whose advice is to order, from
// fewer missing to more.
fn next_to_order(advisor: Advisor, rarer: [Int], commonest: Int, missing: [Int]) -> List<Int>? {
  spec search = Search { advisor, missing, commonest }

  proved require search.visits(rarer)
  claim if result is some(next) { search.visits(next) and next.sum() > 0 }

  // None is skipped.
  claim every state: List<Int> {
    if search.visits(state) and comes_before(rarer, state) {
      result is some(next) and not comes_before(state, next)
    }
  }

  var next = copy rarer
  for class in 0..missing.size {
    // As on an odometer, the classes that were tried have rolled back to zero.
    invariant next.size == rarer.size and every each in 0..next.size {
      next[each] == if each < class { 0 } else { rarer[each] }
    }

    if class == commonest { continue }
    next[class] += 1
    proof search.carry(rarer, class, next)
    if next[class] <= missing[class] and advisor.advise(next) is :order { return next }
    next[class] = 0
  }

  none
}
