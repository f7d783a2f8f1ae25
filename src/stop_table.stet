// Sums up the advice for every state that the album can reach, in a few rows.
//
// A pack is less likely to hold a rare sticker than a common one. So the more of the missing
// stickers are rare, the sooner packs stop paying, and each row can ask for a least number of rarer
// ones.
part proofs/stop_table

import ./advice { Advisor }

// Order if at most `most_missing` are missing in all, with `at_least` so many in each class.
pub data Row { most_missing: Int, at_least: List<Int> }

pub spec fn Row.covers(self, missing: [Int]) -> Bool {
  missing.sum() <= @most_missing
    and missing.size == @at_least.size
    and every class in 0..missing.size { missing[class] >= @at_least[class] }
}

pub fn Row.fits(self, missing: [Int]) -> Bool {
  claim if @at_least.size == missing.size { result == @covers(missing) }

  missing.sum() <= @most_missing
    and every class in 0..missing.size { missing[class] >= @at_least[class] }
}

// Whether finding more stickers can take an album from lacking `missing` to lacking `state`.
pub spec fn can_reach(missing: [Int], state: [Int]) -> Bool {
  state.size == missing.size
    and every class in 0..state.size { 0 <= state[class] <= missing[class] }
}

pub fn rows(advisor: Advisor, missing: [Int]) -> List<Row> {
  require advisor.pack.could_miss(missing)
  claim every row in result { row.most_missing <= advisor.prices.limit }
  claim every row in result { can_reach(missing, row.at_least) }
  claim every at in 1..result.size { result[at - 1].most_missing <= result[at].most_missing }

  // From `missing` onward, the advice is to order just when one of these rows fits.
  claim every state: List<Int> {
    if can_reach(missing, state) {
      result.any(row => row.covers(state)) == advisor.orders(state)
    }
  }

  commonest = commonest_missing_class(advisor, missing)
  spec search = Search { advisor, missing, commonest }
  var found = List<Row>(), rarer = List.filled(missing.size, 0)
  loop {
    invariant search.visits(rarer) and (rarer.sum() > 0 or found.is_empty())
    invariant every row in found { search.is_sound(row) }
    invariant search.is_covered_before(found, rarer)

    // If earlier rows cover these rarer stickers with the most common ones that they can go with,
    // they cover them with fewer too.
    proof advice.orders_with_fewer(advisor, rarer, missing)
    most = most_missing(advisor, rarer, commonest, missing.sum())
    var worst = copy rarer
    worst[commonest] = min(most - rarer.sum(), missing[commonest])
    spec earlier = found
    if found.find_last_where(row => row.fits(worst)) is none {
      found.push(Row { most_missing: most, at_least: rarer })
    }

    prove every row in found { search.is_sound(row) }
    prove found.any(row => row.covers(worst))
    proof search.covers_one_more(earlier, found, rarer, most, worst)

    // This is the usual case, in which only the limit matters, so no other row could add anything.
    if rarer.sum() == 0 and most == min(advisor.prices.limit, missing.sum()) {
      proof search.one_row_covers_all(found)
      break
    }

    next = next_to_order(advisor, rarer, commonest, missing) else {
      proof search.covers_all_after_last(found, rarer)
      break
    }

    proof search.covers_before_next(found, rarer, next)
    rarer = next
  }

  prove search.covers_all(found)
  spec unsorted = found
  sorted = found.sorted_by(row => row.most_missing)
  proof search.agrees_with_advice(unsorted, sorted)
  sorted
}

// Of the classes with stickers missing, returns the one whose stickers each turn up most often.
fn commonest_missing_class(advisor: Advisor, missing: [Int]) -> Int {
  proved require missing.size == advisor.holding.size
  claim result >= 0 and (missing.is_empty() or result < missing.size)
  claim every class, count in missing {
    if count > 0 {
      missing[result] > 0 and advisor.pack.ways_holding(class) <= advisor.pack.ways_holding(result)
    }
  }

  var best = missing.find_where(count => count > 0) else 0
  for class, ways in advisor.holding {
    if missing[class] > 0 and ways.compare(advisor.holding[best]) > 0 { best = class }
  }

  best
}

// Returns the largest total, up to `cap`, at which the advice is to order when the missing stickers
// are `rarer` and otherwise all of the commonest class.
fn most_missing(advisor: Advisor, rarer: [Int], commonest: Int, cap: Int) -> Int {
  require rarer[commonest] == 0, advisor.advise(rarer) is :order
  claim result <= advisor.prices.limit
  claim 0 <= commonest < rarer.size and rarer.sum() <= result <= max(cap, rarer.sum())
  claim advisor.orders(topped_up(rarer, commonest, result))
  claim result >= cap or not advisor.orders(topped_up(rarer, commonest, result + 1))

  var state = copy rarer
  var orders = rarer.sum(), too_many = cap + 1
  while orders + 1 < too_many {
    invariant orders <= advisor.prices.limit
      and state.size == rarer.size
      and state.with_item_at(commonest, 0) == rarer
    invariant advisor.orders(topped_up(rarer, commonest, orders))
    invariant too_many > cap or not advisor.orders(topped_up(rarer, commonest, too_many))
    invariant rarer.sum() <= orders <= max(cap, rarer.sum())
      and too_many <= cap + 1
      and (orders < too_many or orders >= cap)

    middle = (orders + too_many) / 2
    state[commonest] = middle - rarer.sum()
    prove state == topped_up(rarer, commonest, middle)
    if advisor.advise(state) is :order { orders = middle } else { too_many = middle }
  }

  orders
}

// Steps through the states that lack none of the commonest class and whose advice is to order, from
// fewer missing to more.
fn next_to_order(advisor: Advisor, rarer: [Int], commonest: Int, missing: [Int]) -> List<Int>? {
  spec search = Search { advisor, missing, commonest }

  proved require search.visits(rarer)
  claim if result is some(next) { search.visits(next) and next.sum() > 0 }

  // None is skipped.
  claim every state: List<Int> {
    if search.visits(state) and comes_before(rarer, state) {
      result is some(next) and not comes_before(state, next)
    }
  }

  var next = copy rarer
  for class in 0..missing.size {
    invariant next.size == rarer.size and every each in 0..next.size {
      next[each] == if each < class { 0 } else { rarer[each] }
    }

    invariant every state: List<Int> {
      if search.visits(state) and comes_before(rarer, state) {
        last_difference(rarer, state) >= class
      }
    }

    if class == commonest { continue }
    next[class] += 1
    proof search.carry(rarer, class, next)
    if next[class] <= missing[class] and advisor.advise(next) is :order { return next }
    next[class] = 0
  }

  none
}
