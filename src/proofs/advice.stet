// Why looking one pack ahead gives the cheapest plan.
//
// Buying one pack and then ordering costs the pack's price more than ordering now, less what its
// new stickers are worth. If that saves money, buying is cheaper, as later choices can only save
// more. If it doesn't, then it doesn't after any pack either, so by induction ordering is cheapest.
part of advice

import ../stock { Stock }

// Adds up `missing[class] * factor(class)` over the classes.
spec fn weighted(missing: [Int], factor: fn(Int) -> Int) -> Int {
  last = missing.last() else return 0
  weighted(missing[..missing.size - 1], factor) + last * factor(missing.size - 1)
}

proof fn weighted_with_one_fewer(missing: [Int], class: Int, factor: fn(Int) -> Int) {
  require 0 <= class < missing.size
  claim weighted(missing.with_item_at(class, missing[class] - 1), factor)
    == weighted(missing, factor) - factor(class)

  last = missing.size - 1
  if class < last { weighted_with_one_fewer(missing[..last], class, factor) }
}

proof fn weighted_is_linear(
  missing: [Int],
  whole: fn(Int) -> Int,
  a: Int,
  f: fn(Int) -> Int,
  b: Int,
  g: fn(Int) -> Int,
) {
  require every class in 0..missing.size { whole(class) == a * f(class) + b * g(class) }
  claim weighted(missing, whole) == a * weighted(missing, f) + b * weighted(missing, g)

  if missing.size > 0 {
    last = missing.size - 1
    weighted_is_linear(missing[..last], whole, a, f, b, g)
  }
}

proof fn weighted_by_constant(missing: [Int], factor: fn(Int) -> Int, constant: Int) {
  require every class in 0..missing.size { factor(class) == constant }
  claim weighted(missing, factor) == constant * missing.sum()

  if missing.size > 0 {
    weighted_by_constant(missing[..missing.size - 1], factor, constant)
  }
}

proof fn weighted_by_one_class(missing: [Int], factor: fn(Int) -> Int, only: Int) {
  require every class in 0..missing.size {
    factor(class) == if class == only { 1 } else { 0 }
  }

  claim weighted(missing, factor) == if 0 <= only < missing.size { missing[only] } else { 0 }

  if missing.size > 0 {
    weighted_by_one_class(missing[..missing.size - 1], factor, only)
  }
}

proof fn weighted_by_threshold(a: [Int], b: [Int], factor: fn(Int) -> Int, threshold: Int) {
  require a.size == b.size
  require every class in 0..a.size {
    (factor(class) <= threshold or a[class] <= b[class])
      and (factor(class) >= threshold or a[class] >= b[class])
  }

  claim weighted(a, factor) - threshold * a.sum() <= weighted(b, factor) - threshold * b.sum()

  if a.size > 0 {
    last = a.size - 1
    weighted_by_threshold(a[..last], b[..last], factor, threshold)
    prove (b[last] - a[last]) * (factor(last) - threshold) >= 0
  }
}

// The ways that `mix[from..]` lacks a given sticker of this class.
spec fn lacking(stock: Stock, mix: [Int], from: Int, class: Int) -> Int {
  stock.ways_avoiding(mix, from, pack.just_one(class, stock.sizes.size))
}

proof fn lacking_is_a_share(stock: Stock, mix: [Int], from: Int, class: Int) {
  require stock.can_fill(mix), 0 <= from <= mix.size
  decreases mix.size - from
  claim 0 <= lacking(stock, mix, from, class) <= stock.ways(mix, from)

  if from < mix.size { lacking_is_a_share(stock, mix, from + 1, class) }
}

// Adds up how many stickers are still missing, over every way to draw `mix[from..]`.
spec fn still_missing(stock: Stock, mix: [Int], from: Int, missing: [Int]) -> Int {
  weighted(missing, class => lacking(stock, mix, from, class))
}

proof fn still_missing_by_draw(stock: Stock, mix: [Int], from: Int, missing: [Int]) {
  require stock.can_fill(mix), 0 <= from < mix.size, missing.size == stock.sizes.size

  spec drawn = mix.get(from) else 0
  spec new = missing[drawn]
  spec pool = stock.pool(drawn, mix[..from])
  claim still_missing(stock, mix, from, missing)
    == new * still_missing(stock, mix, from + 1, missing.with_item_at(drawn, new - 1))
      + (pool - new) * still_missing(stock, mix, from + 1, missing)

  weighted_with_one_fewer(missing, drawn, class => lacking(stock, mix, from + 1, class))
  weighted_by_one_class(missing, class => if class == drawn { 1 } else { 0 }, drawn)
  weighted_is_linear(
    missing,
    class => lacking(stock, mix, from, class),
    pool,
    class => lacking(stock, mix, from + 1, class),
    -lacking(stock, mix, from + 1, drawn),
    class => if class == drawn { 1 } else { 0 },
  )
}

// The expected number of new stickers in a pack, times the pack's total.
spec fn new_stickers(pack: Pack, missing: [Int]) -> Int {
  weighted(missing, class => pack.ways_holding(class))
}

proof fn still_missing_in_mixes(stock: Stock, mixes: [Mix], missing: [Int]) {
  claim mixes.sum(mix => mix.weight.value() * still_missing(stock, mix.classes, 0, missing))
    == weighted(
      missing,
      class => mixes.sum(mix => mix.weight.value() * lacking(stock, mix.classes, 0, class)),
    )

  if mixes.last() is some(last) {
    rest = mixes[..mixes.size - 1]
    still_missing_in_mixes(stock, rest, missing)
    weighted_is_linear(
      missing,
      class => mixes.sum(mix => mix.weight.value() * lacking(stock, mix.classes, 0, class)),
      1,
      class => rest.sum(mix => mix.weight.value() * lacking(stock, mix.classes, 0, class)),
      last.weight.value(),
      class => lacking(stock, last.classes, 0, class),
    )
  }
}

proof fn still_missing_after_pack(pack: Pack, missing: [Int]) {
  claim pack.mixes.sum(
    mix => mix.weight.value() * still_missing(pack.stock, mix.classes, 0, missing)
  ) == pack.total.value() * missing.sum() - new_stickers(pack, missing)

  still_missing_in_mixes(pack.stock, pack.mixes, missing)
  weighted_by_constant(missing, _ => 1, 1)
  weighted_is_linear(
    missing,
    class => pack.mixes.sum(mix => mix.weight.value() * lacking(pack.stock, mix.classes, 0, class)),
    pack.total.value(),
    _ => 1,
    -1,
    class => pack.ways_holding(class),
  )
}

pub proof fn holding_is_not_negative(pack: Pack, class: Int) {
  claim pack.ways_holding(class) >= 0

  prove every mix in pack.mixes {
    mix.weight.value() * lacking(pack.stock, mix.classes, 0, class)
      <= mix.weight.value() * pack.stock.ways(mix.classes, 0)
  } by {
    lacking_is_a_share(pack.stock, mix.classes, 0, class)
  }
}

// Whether a pack's new stickers are worth more than it costs.
spec fn pack_pays(advisor: Advisor, missing: [Int]) -> Bool {
  new_stickers(advisor.pack, missing) * advisor.prices.single.units
    > advisor.pack.total.value() * advisor.prices.pack.units
}

// What one sticker adds to `cost_to_order`.
spec fn single_cost(advisor: Advisor, packs: Int) -> Int {
  advisor.prices.single.units * advisor.pack.total.value().power(packs)
}

// Choosing well after a pack costs no more than ordering then, and just that if packs don't pay.
proof fn cost_after_draws(advisor: Advisor, mix: [Int], from: Int, missing: [Int], packs: Int) {
  spec stock = advisor.pack.stock

  require stock.can_fill(mix),
    0 <= from <= mix.size,
    stock.could_miss(missing, mix[..from]),
    packs >= 0
  decreases (packs, 2, mix.size - from)

  spec to_order = single_cost(advisor, packs) * still_missing(stock, mix, from, missing)
  claim advisor.cost_after(mix, from, missing, packs) <= to_order
  claim pack_pays(advisor, missing) or advisor.cost_after(mix, from, missing, packs) == to_order

  if from == mix.size {
    weighted_by_constant(missing, class => lacking(stock, mix, from, class), 1)
    if packs >= 1 { one_pack_decides(advisor, missing, packs) }
    return
  }

  class = mix[from]
  new = missing[class]
  owned = stock.pool(class, mix[..from]) - new
  fewer = missing.with_item_at(class, new - 1)
  still_missing_by_draw(stock, mix, from, missing)
  if_new = single_cost(advisor, packs) * still_missing(stock, mix, from + 1, fewer)
  if_owned = single_cost(advisor, packs) * still_missing(stock, mix, from + 1, missing)
  prove to_order == new * if_new + owned * if_owned
  if new > 0 {
    cost_after_draws(advisor, mix, from + 1, fewer, packs)
    fewer_missing_pay_less(advisor, missing, class)
    mul_monotonic(advisor.cost_after(mix, from + 1, fewer, packs), if_new, new)
  }

  if owned > 0 {
    cost_after_draws(advisor, mix, from + 1, missing, packs)
    mul_monotonic(advisor.cost_after(mix, from + 1, missing, packs), if_owned, owned)
  }
}

proof fn fewer_missing_pay_less(advisor: Advisor, missing: [Int], class: Int) {
  require 0 <= class < missing.size
  claim pack_pays(advisor, missing)
    or not pack_pays(advisor, missing.with_item_at(class, missing[class] - 1))

  weighted_with_one_fewer(missing, class, each => advisor.pack.ways_holding(each))
  holding_is_not_negative(advisor.pack, class)
}

proof fn cost_after_mixes(advisor: Advisor, count: Int, missing: [Int], packs: Int) {
  spec stock = advisor.pack.stock

  require 0 <= count <= advisor.pack.mixes.size, stock.could_miss(missing, []), packs >= 0
  decreases (packs, 3, count)

  spec mixes = advisor.pack.mixes[..count]
  spec cost =
    mixes.sum(mix => mix.weight.value() * advisor.cost_after(mix.classes, 0, missing, packs))
  spec to_order = single_cost(advisor, packs)
    * mixes.sum(mix => mix.weight.value() * still_missing(stock, mix.classes, 0, missing))
  claim cost <= to_order
  claim pack_pays(advisor, missing) or cost == to_order

  if count > 0 {
    last = advisor.pack.mixes[count - 1]
    cost_after_mixes(advisor, count - 1, missing, packs)
    cost_after_draws(advisor, last.classes, 0, missing, packs)
  }
}

proof fn one_pack_decides(advisor: Advisor, missing: [Int], packs: Int) {
  require packs >= 1, advisor.pack.stock.could_miss(missing, [])
  decreases (packs, 0, 0)
  claim pack_pays(advisor, missing)
    == (advisor.cost_to_buy(missing, packs) < advisor.cost_to_order(missing, packs))

  total = advisor.pack.total.value()
  scale = total.power(packs - 1)
  prove scale > 0 and total.power(packs) == total * scale
  cost_after_mixes(advisor, advisor.pack.mixes.size, missing, packs - 1)
  still_missing_after_pack(advisor.pack, missing)
  saving = new_stickers(advisor.pack, missing) * advisor.prices.single.units
    - total * advisor.prices.pack.units
  to_order =
    single_cost(advisor, packs - 1) * (total * missing.sum() - new_stickers(advisor.pack, missing))

  // One pack and then an order beats ordering now by exactly what that pack saves.
  prove advisor.prices.pack.units * total * scale + to_order
    == advisor.cost_to_order(missing, packs) - scale * saving
}
