// Sums up the advice for every state that the album can reach, in a few rows.
//
// A pack is less likely to hold a rare sticker than a common one. So the more of the missing
// stickers are rare, the sooner packs stop paying, and each row can ask for a least number of rarer
// ones.
import ./advice { Advisor }

// Order if at most `most_missing` are missing in all, with `at_least` so many in each class.
pub data Row { most_missing: Int, at_least: List<Int> }

pub fn Row.fits(self, missing: [Int]) -> Bool {
  missing.sum() <= @most_missing
    and every class in 0..missing.size { missing[class] >= @at_least[class] }
}

// From `missing` onward, the advice is to order just when one of these rows fits. They're sorted by
// `most_missing`.
pub fn rows(advisor: Advisor, missing: [Int]) -> List<Row> {
  require advisor.pack.could_miss(missing)
  claim every row in result { row.most_missing <= advisor.prices.limit }

  commonest = commonest_missing_class(advisor, missing)
  var found = List<Row>(), rarer = List.filled(missing.size, 0)
  loop {
    // If earlier rows cover these rarer stickers with the most common ones that they can go with,
    // they cover them with fewer too.
    most = most_missing(advisor, rarer, commonest, missing.sum())
    var worst = copy rarer
    worst[commonest] = min(most - rarer.sum(), missing[commonest])
    if found.find_last_where(row => row.fits(worst)) is none {
      found.push(Row { most_missing: most, at_least: rarer })
    }

    // This is the usual case, in which only the limit matters, so no other row could add anything.
    if rarer.sum() == 0 and most == min(advisor.prices.limit, missing.sum()) { break }
    rarer = next_to_order(advisor, rarer, commonest, missing) else break
  }

  found.sorted_by(row => row.most_missing)
}

// Of the classes with stickers missing, returns the one whose stickers each turn up most often.
fn commonest_missing_class(advisor: Advisor, missing: [Int]) -> Int {
  var best = missing.find_where(count => count > 0) else 0
  for class, ways in advisor.holding {
    if missing[class] > 0 and ways.compare(advisor.holding[best]) > 0 { best = class }
  }

  best
}

// Returns the largest total, up to `cap`, at which the advice is to order when the missing stickers
// are `rarer` and otherwise all of the commonest class.
fn most_missing(advisor: Advisor, rarer: [Int], commonest: Int, cap: Int) -> Int {
  require rarer[commonest] == 0, advisor.advise(rarer) is :order
  claim result <= advisor.prices.limit

  var state = copy rarer
  var orders = rarer.sum(), too_many = cap + 1
  while orders + 1 < too_many {
    invariant orders <= advisor.prices.limit and state.sum() - state[commonest] == rarer.sum()

    middle = (orders + too_many) / 2
    state[commonest] = middle - rarer.sum()
    if advisor.advise(state) is :order { orders = middle } else { too_many = middle }
  }

  orders
}

// Steps through the states that lack none of the commonest class and whose advice is to order, from
// fewer missing to more.
fn next_to_order(advisor: Advisor, rarer: [Int], commonest: Int, missing: [Int]) -> List<Int>? {
  var next = copy rarer
  for class in 0..missing.size {
    if class == commonest { continue }
    next[class] += 1
    if next[class] <= missing[class] and advisor.advise(next) is :order { return next }
    next[class] = 0
  }

  none
}
