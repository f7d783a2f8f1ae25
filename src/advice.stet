// Whether to buy another pack, or to order the missing stickers.
//
// A pack is worth what its new stickers would cost to order. That worth only falls as the album
// fills, so once one more pack doesn't pay for itself, no number of them does. The advice therefore
// needs no expected costs, and is decided in whole numbers.
part proofs/advice

import big { Integer }
import ./pack { Mix, Pack }

pub type Money = Decimal(2)
pub type Price = Money where it >= 0
pub type Limit = Int where it >= 0

// `limit` is the most stickers that can still be ordered singly.
pub data Prices { pack: Price, single: Price, limit: Limit }

pub type Advice = order | buy

// `holding` has the ways that a pack holds a given sticker of each class.
pub type Advisor {
  pub readonly pack: Pack,
  pub readonly prices: Prices,
  pub readonly holding: List<Integer>,
}
  claim @holding.size == @pack.stock.sizes.size
  claim every class in 0..@holding.size { @holding[class].value() == @pack.ways_holding(class) }

pub fn Advisor.new(pack: Pack, prices: Prices) -> Advisor {
  claim identical(result.pack, pack) and result.prices == prices

  holding = List.filled_by(pack.stock.sizes.size, class => pack.count_ways_holding(class))
  Advisor { pack, prices, holding }
}

// Whether the advice is to order, for other claims to use.
pub spec fn Advisor.orders(self, missing: [Int]) -> Bool {
  opaque

  missing.sum() <= @prices.limit and not pack_pays(self, missing)
}

pub fn Advisor.advise(self, missing: [Int]) -> Advice {
  require missing.size == @holding.size
  claim (result is :order) == @orders(missing)
  claim if result is :order { missing.sum() <= @prices.limit }

  // Within the limit, it's the choice with the lower expected cost, however far one plans ahead.
  claim every packs: Int {
    if packs >= 1 and @pack.stock.could_miss(missing, []) and missing.sum() <= @prices.limit {
      (result is :order) == (@cost_to_order(missing, packs) <= @cost_to_buy(missing, packs))
    }
  } by {
    one_pack_decides(self, missing, packs)
  }

  if missing.sum() > @prices.limit { return :buy }
  worth = @count_new_stickers(missing).mul_int(@prices.single.units)
  if worth.compare(@pack.total.mul_int(@prices.pack.units)) > 0 { :buy } else { :order }
}

// If the advice is to order with `later` missing, it's also to order with `sooner` missing, which
// has no more in all, and no more of any class that's commoner than `holding`, nor fewer of any
// that's rarer.
pub proof fn orders_sooner_if_rarer(advisor: Advisor, sooner: [Int], later: [Int], holding: Int) {
  require sooner.size == later.size, holding >= 0, sooner.sum() <= later.sum()
  require every class in 0..sooner.size {
    (advisor.pack.ways_holding(class) <= holding or sooner[class] <= later[class])
      and (advisor.pack.ways_holding(class) >= holding or sooner[class] >= later[class])
  }

  claim if advisor.orders(later) { advisor.orders(sooner) }

  weighted_by_threshold(sooner, later, class => advisor.pack.ways_holding(class), holding)
}

// Finding stickers never turns the advice back to buying.
pub proof fn orders_with_fewer(advisor: Advisor, fewer: [Int], missing: [Int]) {
  require fewer.size == missing.size,
    every class in 0..fewer.size { fewer[class] <= missing[class] }
  claim fewer.sum() <= missing.sum()
  claim if advisor.orders(missing) { advisor.orders(fewer) }

  prove every class in 0..fewer.size { advisor.pack.ways_holding(class) >= 0 } by {
    holding_is_not_negative(advisor.pack, class)
  }

  orders_sooner_if_rarer(advisor, fewer, missing, 0)
}

pub proof fn orders_when_complete(advisor: Advisor, missing: [Int]) {
  require every count in missing { count == 0 }
  claim advisor.orders(missing)
}

// Returns the expected number of new stickers in a pack, times the pack's total.
fn Advisor.count_new_stickers(self, missing: [Int]) -> Integer {
  claim result.value() == new_stickers(@pack, missing)

  var sum = Integer.from_int(0)
  for class, count in missing { sum = sum.add(@holding[class].mul_int(count)) }

  sum
}

// The functions below define the expected remaining cost, for an album that's within the limit and
// a parent who'll buy at most `packs` more packs. To be whole numbers, the costs are in cents times
// the pack's total to the power `packs`.

pub spec fn Advisor.cost_to_order(self, missing: [Int], packs: Int) -> Int {
  @prices.single.units * @pack.total.value().power(packs) * missing.sum()
}

// The cost of buying one pack, and then always making the cheaper choice.
pub spec fn Advisor.cost_to_buy(self, missing: [Int], packs: Int) -> Int {
  decreases (packs, 0, 0)

  if packs < 1 { return 0 }
  later =
    @pack.mixes.sum(mix => mix.weight.value() * @cost_after(mix.classes, 0, missing, packs - 1))
  @prices.pack.units * @pack.total.value().power(packs) + later
}

pub spec fn Advisor.lowest_cost(self, missing: [Int], packs: Int) -> Int {
  decreases (packs, 1, 0)

  if packs < 1 { return @cost_to_order(missing, packs) }
  min(@cost_to_order(missing, packs), @cost_to_buy(missing, packs))
}

// Adds up the lowest cost over every way to draw the stickers of `mix[from..]`.
pub spec fn Advisor.cost_after(self, mix: [Int], from: Int, missing: [Int], packs: Int) -> Int {
  decreases (packs, 2, mix.size - from)

  if from < 0 or from >= mix.size { return @lowest_cost(missing, packs) }
  class = mix[from]
  new = missing.get(class) else return 0
  owned = @pack.stock.pool(class, mix[..from]) - new
  new * @cost_after(mix, from + 1, missing.with_item_at(class, new - 1), packs)
    + owned * @cost_after(mix, from + 1, missing, packs)
}
