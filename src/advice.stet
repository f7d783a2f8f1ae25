// Whether to buy another pack, or to order the missing stickers.
//
// A pack is worth what its new stickers would cost to order. That worth only falls as the album
// fills, so once one more pack doesn't pay for itself, no number of them does. The advice therefore
// needs no expected costs, and is decided in whole numbers.
import big { Integer }
import ./pack { Pack }

pub type Money = Decimal(2)
pub type Price = Money where it >= 0
pub type Limit = Int where it >= 0

// `limit` is the most stickers that can be ordered singly.
pub data Prices { pack: Price, single: Price, limit: Limit }

pub type Advice = order | buy

// `holding` has the ways that a pack holds a given sticker of each class.
pub type Advisor {
  pub readonly pack: Pack,
  pub readonly prices: Prices,
  pub readonly holding: List<Integer>,
}
  claim @holding.size == @pack.stock.sizes.size
  claim every class in 0..@holding.size { @holding[class].value() == @pack.ways_holding(class) }

pub fn Advisor.new(pack: Pack, prices: Prices) -> Advisor {
  claim identical(result.pack, pack) and result.prices == prices

  holding = List.filled_by(pack.stock.sizes.size, class => pack.count_ways_holding(class))
  Advisor { pack, prices, holding }
}

pub fn Advisor.advise(self, missing: [Int]) -> Advice {
  require missing.size == @holding.size
  claim if result is :order { missing.sum() <= @prices.limit }

  if missing.sum() > @prices.limit { return :buy }
  worth = @count_new_stickers(missing).mul_int(@prices.single.units)
  if worth.compare(@pack.total.mul_int(@prices.pack.units)) > 0 { :buy } else { :order }
}

// Returns the expected number of new stickers in a pack, times the pack's total.
fn Advisor.count_new_stickers(self, missing: [Int]) -> Integer {
  var sum = Integer.from_int(0)
  for class, count in missing { sum = sum.add(@holding[class].mul_int(count)) }
  sum
}
