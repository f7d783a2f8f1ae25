// Laws of `sum_over_outcomes`, for proofs about several packs.
part of pack

// If `whole` is at most a combination of `f` and `g` in each state, then so is its sum.
pub proof fn Pack.sums_compare(
  self,
  missing: [Int],
  whole: fn([Int]) -> Int,
  a: Int,
  f: fn([Int]) -> Int,
  b: Int,
  g: fn([Int]) -> Int,
) {
  require @stock.could_miss(missing, [])
  require every state: List<Int> {
    if can_reach(missing, state) { whole(state) <= a * f(state) + b * g(state) }
  }

  claim @sum_over_outcomes(missing, whole)
    <= a * @sum_over_outcomes(missing, f) + b * @sum_over_outcomes(missing, g)

  mixes_compare(@stock, @mixes, missing, 1, whole, a, f, b, g)
}

pub proof fn Pack.sums_are_linear(
  self,
  missing: [Int],
  whole: fn([Int]) -> Int,
  a: Int,
  f: fn([Int]) -> Int,
  b: Int,
  g: fn([Int]) -> Int,
) {
  require @stock.could_miss(missing, [])
  require every state: List<Int> {
    if can_reach(missing, state) { whole(state) == a * f(state) + b * g(state) }
  }

  claim @sum_over_outcomes(missing, whole)
    == a * @sum_over_outcomes(missing, f) + b * @sum_over_outcomes(missing, g)

  mixes_compare(@stock, @mixes, missing, 1, whole, a, f, b, g)
  mixes_compare(@stock, @mixes, missing, -1, whole, -a, f, -b, g)
}

spec fn sum_over_mixes(stock: Stock, mixes: [Mix], missing: [Int], value: fn([Int]) -> Int) -> Int {
  mixes.sum(mix => mix.weight.value() * stock.sum_over_draws(mix.classes, 0, missing, value))
}

proof fn mixes_compare(
  stock: Stock,
  mixes: [Mix],
  missing: [Int],
  sign: Int,
  whole: fn([Int]) -> Int,
  a: Int,
  f: fn([Int]) -> Int,
  b: Int,
  g: fn([Int]) -> Int,
) {
  require stock.could_miss(missing, []),
    every mix in mixes { mix.weight.value() > 0 and stock.can_fill(mix.classes) }
  require every state: List<Int> {
    if can_reach(missing, state) { sign * whole(state) <= a * f(state) + b * g(state) }
  }

  claim sign * sum_over_mixes(stock, mixes, missing, whole)
    <= a * sum_over_mixes(stock, mixes, missing, f) + b * sum_over_mixes(stock, mixes, missing, g)

  if mixes.last() is some(last) {
    mixes_compare(stock, mixes[..mixes.size - 1], missing, sign, whole, a, f, b, g)
    draws_compare(stock, last.classes, 0, missing, missing, sign, whole, a, f, b, g)
    mul_monotonic(
      sign * stock.sum_over_draws(last.classes, 0, missing, whole),
      a * stock.sum_over_draws(last.classes, 0, missing, f)
        + b * stock.sum_over_draws(last.classes, 0, missing, g),
      last.weight.value(),
    )
  }
}

proof fn draws_compare(
  stock: Stock,
  mix: [Int],
  from: Int,
  start: [Int],
  missing: [Int],
  sign: Int,
  whole: fn([Int]) -> Int,
  a: Int,
  f: fn([Int]) -> Int,
  b: Int,
  g: fn([Int]) -> Int,
) {
  require stock.can_fill(mix), 0 <= from <= mix.size, stock.could_miss(missing, mix[..from])
  require stock.could_miss(start, []), can_reach(start, missing)
  require every state: List<Int> {
    if can_reach(start, state) { sign * whole(state) <= a * f(state) + b * g(state) }
  }

  decreases mix.size - from
  claim sign * stock.sum_over_draws(mix, from, missing, whole)
    <= a * stock.sum_over_draws(mix, from, missing, f)
      + b * stock.sum_over_draws(mix, from, missing, g)

  if from == mix.size { return }
  class = mix[from]
  new = missing[class]
  owned = stock.pool(class, mix[..from]) - new
  fewer = missing.with_item_at(class, new - 1)
  if new > 0 {
    draws_compare(stock, mix, from + 1, start, fewer, sign, whole, a, f, b, g)
    mul_monotonic(
      sign * stock.sum_over_draws(mix, from + 1, fewer, whole),
      a * stock.sum_over_draws(mix, from + 1, fewer, f)
        + b * stock.sum_over_draws(mix, from + 1, fewer, g),
      new,
    )
  }

  if owned > 0 {
    draws_compare(stock, mix, from + 1, start, missing, sign, whole, a, f, b, g)
    mul_monotonic(
      sign * stock.sum_over_draws(mix, from + 1, missing, whole),
      a * stock.sum_over_draws(mix, from + 1, missing, f)
        + b * stock.sum_over_draws(mix, from + 1, missing, g),
      owned,
    )
  }
}

// The number of sets of missing stickers that have `avoided` stickers of each class.
pub spec fn count_sets(missing: [Int], avoided: [Int]) -> Int {
  product(missing.size, class => sets_in_class(missing, avoided, class))
}

pub spec fn sets_in_class(missing: [Int], avoided: [Int], class: Int) -> Int {
  choose(missing.get(class) else 0, avoided.get(class) else 0)
}

// The sets that are still missing after a pack are those that it avoids.
pub proof fn Pack.sets_after_pack(self, missing: [Int], avoided: [Int]) {
  require @stock.could_miss(missing, []),
    avoided.size == missing.size,
    every count in avoided { count >= 0 }
  claim @sum_over_outcomes(missing, left => count_sets(left, avoided))
    == count_sets(missing, avoided) * @ways_avoiding(avoided)

  prove every mix in @mixes {
    @stock.sum_over_draws(mix.classes, 0, missing, left => count_sets(left, avoided))
      == count_sets(missing, avoided) * @stock.ways_avoiding(mix.classes, 0, avoided)
  } by {
    sets_after_draws(@stock, mix.classes, 0, missing, avoided)
  }

  sum_scaled(
    @mixes,
    count_sets(missing, avoided),
    mix => mix.weight.value() * @stock.ways_avoiding(mix.classes, 0, avoided),
    mix => mix.weight.value()
      * @stock.sum_over_draws(mix.classes, 0, missing, left => count_sets(left, avoided)),
  )
}

proof fn sets_after_draws(stock: Stock, mix: [Int], from: Int, missing: [Int], avoided: [Int]) {
  require stock.can_fill(mix),
    0 <= from <= mix.size,
    missing.size == stock.sizes.size,
    avoided.size == missing.size
  require every count in missing { count >= 0 }, every count in avoided { count >= 0 }
  decreases mix.size - from
  claim stock.sum_over_draws(mix, from, missing, left => count_sets(left, avoided))
    == count_sets(missing, avoided) * stock.ways_avoiding(mix, from, avoided)

  if from == mix.size { return }
  drawn = mix[from]
  new = missing[drawn]
  sets_after_draws(stock, mix, from + 1, missing, avoided)
  if new > 0 {
    sets_after_draws(stock, mix, from + 1, missing.with_item_at(drawn, new - 1), avoided)
  }

  counting.choose_from_one_fewer(new, avoided[drawn])
  sets_in_proportion(
    drawn,
    new,
    missing.with_item_at(drawn, new - 1),
    avoided,
    new - avoided[drawn],
    missing,
    avoided,
  )
}

// Two counts of sets that differ in just one class are in the same proportion as they are there.
pub proof fn sets_in_proportion(
  only: Int,
  a: Int,
  a_missing: [Int],
  a_avoided: [Int],
  b: Int,
  b_missing: [Int],
  b_avoided: [Int],
) {
  require 0 <= only < a_missing.size, a_missing.size == b_missing.size
  require a * sets_in_class(a_missing, a_avoided, only)
    == b * sets_in_class(b_missing, b_avoided, only)
  require every class in 0..a_missing.size {
    class == only
      or sets_in_class(a_missing, a_avoided, class) == sets_in_class(b_missing, b_avoided, class)
  }

  claim a * count_sets(a_missing, a_avoided) == b * count_sets(b_missing, b_avoided)

  counting.product_is_linear(
    a_missing.size,
    only,
    class => if class == only { 0 } else { sets_in_class(a_missing, a_avoided, class) },
    a,
    class => sets_in_class(a_missing, a_avoided, class),
    -b,
    class => sets_in_class(b_missing, b_avoided, class),
  )
  counting.product_with_a_zero(a_missing.size, only, class => if class == only {
    0
  } else {
    sets_in_class(a_missing, a_avoided, class)
  })
}

// A pack always avoids the empty set.
pub proof fn Pack.avoids_nothing(self, avoided: [Int]) {
  require every count in avoided { count == 0 }
  claim @ways_avoiding(avoided) == @total.value()

  prove every mix in @mixes {
    @stock.ways_avoiding(mix.classes, 0, avoided) == @stock.ways(mix.classes, 0)
  } by {
    draws_avoid_nothing(@stock, mix.classes, 0, avoided)
  }
}

proof fn draws_avoid_nothing(stock: Stock, mix: [Int], from: Int, avoided: [Int]) {
  require every count in avoided { count == 0 }
  decreases mix.size - from
  claim stock.ways_avoiding(mix, from, avoided) == stock.ways(mix, from)

  if 0 <= from < mix.size { draws_avoid_nothing(stock, mix, from + 1, avoided) }
}

pub proof fn Pack.avoiding_is_not_negative(self, missing: [Int], avoided: [Int]) {
  require @stock.could_miss(missing, []),
    can_reach(missing, avoided),
    count_sets(missing, avoided) > 0
  claim @ways_avoiding(avoided) >= 0

  prove every state: List<Int> { count_sets(state, avoided) >= 0 } by {
    counting.product_is_not_negative(state.size, class => sets_in_class(state, avoided, class))
  }

  @sets_after_pack(missing, avoided)
  @sums_are_linear(missing, _ => 0, 0, _ => 0, 0, _ => 0)
  @sums_compare(missing, _ => 0, 1, left => count_sets(left, avoided), 0, _ => 0)
}
