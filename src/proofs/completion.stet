// Why the code lists every set once, and why its rounded sums still bound the chance.
part of completion

// Whether the chance is below so many steps, if the shortcut holds.
spec fn falls_short(pack: Pack, missing: [Int], packs: Int, steps: Int) -> Bool {
  not (shortcut_holds(pack, missing, packs) and is_at_least(pack, missing, packs, steps))
}

proof fn fewer_packs_fall_short(pack: Pack, missing: [Int], fewer: Int, packs: Int, steps: Int) {
  require pack.stock.could_miss(missing, []), 0 <= fewer <= packs
  decreases packs
  claim if is_at_least(pack, missing, fewer, steps) { is_at_least(pack, missing, packs, steps) }

  if fewer < packs and is_at_least(pack, missing, fewer, steps) {
    fewer_packs_fall_short(pack, missing, fewer, packs - 1, steps)
    chance_never_falls(pack, missing, packs - 1)
    total = pack.total.value()
    mul_monotonic(
      steps * total.power(packs - 1),
      certain * ways_to_complete(pack, missing, packs - 1),
      total,
    )
  }
}

// The last class that has an avoided sticker, or 0.
spec fn last_class(avoided: [Int]) -> Int {
  claim result >= 0 and (result == 0 or (result < avoided.size and avoided[result] > 0))
  claim every later in result + 1..avoided.size { avoided[later] <= 0 }

  last = avoided.last() else return 0
  if last > 0 { avoided.size - 1 } else { last_class(avoided[..avoided.size - 1]) }
}

spec fn Sets.are_counted(self, pack: Pack, missing: [Int]) -> Bool {
  can_reach(missing, @avoided)
    and @count.value() == count_sets(missing, @avoided)
    and @count.value() > 0
    and @ways.value() == pack.ways_avoiding(@avoided)
    and @ways.value() >= 0
}

// Adds up the ways that the packs avoid each of these sets.
spec fn Sets.ways_in(self, packs: Int) -> Int { @count.value() * @ways.value().power(packs) }

// The same, for the sets that `larger_sets` makes of these in `more` rounds.
spec fn Sets.grown_by(self, pack: Pack, missing: [Int], packs: Int, more: Int) -> Int {
  grown(pack, missing, packs, @avoided, last_class(@avoided), more)
}

spec data Growth { packs: Int, more: Int }

// Whether `kinds` stand for each set of this size once, and will grow into each larger set once.
spec fn are_all_sets(pack: Pack, missing: [Int], size: Int, kinds: [Sets]) -> Bool {
  opaque

  (every sets in kinds { sets.are_counted(pack, missing) }) and every growth: Growth {
    if growth.more >= 0 {
      kinds.sum(sets => sets.grown_by(pack, missing, growth.packs, growth.more))
        == exact_term(pack, missing, growth.packs, size + growth.more)
    }
  }
}

proof fn only_the_empty_set(pack: Pack, missing: [Int], empty: Sets) {
  require pack.stock.could_miss(missing, []), empty.avoided == zeros(missing.size)
  require empty.count.value() == 1, empty.ways.value() == pack.total.value()
  claim are_all_sets(pack, missing, 0, [empty])

  first_term_is_all_ways(pack, missing, 0)
  pack.avoids_nothing(empty.avoided)
}

proof fn kinds_grow_by(
  pack: Pack,
  missing: [Int],
  size: Int,
  kinds: [Sets],
  packs: Int,
  more: Int,
) {
  require are_all_sets(pack, missing, size, kinds), more >= 0
  claim kinds.sum(sets => sets.grown_by(pack, missing, packs, more))
    == exact_term(pack, missing, packs, size + more)
}

proof fn next_size(pack: Pack, missing: [Int], size: Int, smaller: [Sets], larger: [Sets]) {
  require are_all_sets(pack, missing, size, smaller),
    every sets in larger { sets.are_counted(pack, missing) }
  require every growth: Growth {
    if growth.more >= 0 {
      larger.sum(sets => sets.grown_by(pack, missing, growth.packs, growth.more))
        == smaller.sum(sets => sets.grown_by(pack, missing, growth.packs, growth.more + 1))
    }
  }

  claim are_all_sets(pack, missing, size + 1, larger)

  prove every growth: Growth {
    if growth.more >= 0 {
      larger.sum(sets => sets.grown_by(pack, missing, growth.packs, growth.more))
        == exact_term(pack, missing, growth.packs, size + 1 + growth.more)
    }
  } by {
    kinds_grow_by(pack, missing, size, smaller, growth.packs, growth.more + 1)
  }
}

proof fn kinds_make_the_term(pack: Pack, missing: [Int], size: Int, kinds: [Sets], packs: Int) {
  require are_all_sets(pack, missing, size, kinds)
  claim every sets in kinds { sets.count.value() > 0 and sets.ways.value() >= 0 }
  claim kinds.sum(sets => sets.ways_in(packs)) == exact_term(pack, missing, packs, size)

  kinds_grow_by(pack, missing, size, kinds, packs, 0)
}

// Whether `larger` adds to `before` what `sets` grow into by a sticker of a class before this one.
spec fn has_grown_up_to(
  pack: Pack,
  missing: [Int],
  before: [Sets],
  larger: [Sets],
  sets: Sets,
  class: Int,
) -> Bool {
  every growth: Growth {
    if growth.more >= 0 {
      larger.sum(each => each.grown_by(pack, missing, growth.packs, growth.more))
          + grown(pack, missing, growth.packs, sets.avoided, class, growth.more + 1)
        == before.sum(each => each.grown_by(pack, missing, growth.packs, growth.more))
          + sets.grown_by(pack, missing, growth.packs, growth.more + 1)
    }
  }
}

proof fn too_many_make_no_sets(
  pack: Pack,
  missing: [Int],
  packs: Int,
  avoided: [Int],
  class: Int,
  more: Int,
  full: Int,
) {
  require avoided.size == missing.size, 0 <= full < missing.size, avoided[full] > missing[full] >= 0
  decreases (more, avoided.size - class)
  claim grown(pack, missing, packs, avoided, class, more) == 0

  if more <= 0 {
    counting.product_with_a_zero(missing.size, full, each => sets_in_class(missing, avoided, each))
  } else if 0 <= class < avoided.size {
    too_many_make_no_sets(pack, missing, packs, one_more(avoided, class), class, more - 1, full)
    too_many_make_no_sets(pack, missing, packs, avoided, class + 1, more, full)
  }
}

proof fn skips_full_class(
  pack: Pack,
  missing: [Int],
  before: [Sets],
  larger: [Sets],
  sets: Sets,
  class: Int,
) {
  require can_reach(missing, sets.avoided),
    0 <= class < missing.size,
    sets.avoided[class] == missing[class]
  require has_grown_up_to(pack, missing, before, larger, sets, class)
  claim has_grown_up_to(pack, missing, before, larger, sets, class + 1)

  prove every growth: Growth {
    if growth.more >= 0 {
      grown(pack, missing, growth.packs, sets.avoided, class, growth.more + 1)
        == grown(pack, missing, growth.packs, sets.avoided, class + 1, growth.more + 1)
    }
  } by {
    too_many_make_no_sets(
      pack,
      missing,
      growth.packs,
      one_more(sets.avoided, class),
      class,
      growth.more,
      class,
    )
  }
}

proof fn adds_class(
  pack: Pack,
  missing: [Int],
  before: [Sets],
  larger: [Sets],
  sets: Sets,
  class: Int,
  kind: Sets,
) {
  require can_reach(missing, sets.avoided), last_class(sets.avoided) <= class < missing.size
  require has_grown_up_to(pack, missing, before, larger, sets, class),
    kind.avoided == one_more(sets.avoided, class)
  claim has_grown_up_to(pack, missing, before, larger + [kind], sets, class + 1)
}

proof fn counts_with_one_more(pack: Pack, missing: [Int], sets: Sets, class: Int) {
  require pack.stock.could_miss(missing, []), sets.are_counted(pack, missing)
  require 0 <= class < missing.size, sets.avoided[class] < missing[class]

  spec larger = one_more(sets.avoided, class)
  claim larger[class] * count_sets(missing, larger)
    == (missing[class] - sets.avoided[class]) * sets.count.value()
  claim count_sets(missing, larger) > 0 and pack.ways_avoiding(larger) >= 0

  sets_in_proportion(
    class,
    larger[class],
    missing,
    larger,
    missing[class] - sets.avoided[class],
    missing,
    sets.avoided,
  )
  pack.avoiding_is_not_negative(missing, larger)
}

// Whether `value / unit` is `(base / unit)` to this power, or off only the way that it's rounded.
// It's zero if the power is.
spec fn is_power(value: Int, base: Int, exponent: Int, unit: Int, rounding: Round) -> Bool {
  found = value * unit.power(exponent)
  exact = base.power(exponent) * unit
  value >= 0
    and (value == 0 or base.power(exponent) > 0)
    and if rounding is :floor { found <= exact } else { found >= exact }
}

proof fn next_bit(exponent: Int, bit: Int) {
  require exponent >= 0, bit >= 0
  claim exponent / big.power(2, bit)
    == 2 * (exponent / big.power(2, bit + 1)) + exponent / big.power(2, bit) % 2
  claim exponent / big.power(2, bit + 1) >= 0
}

proof fn products_compare(a: Int, b: Int, c: Int, d: Int) {
  require 0 <= a <= b, 0 <= c <= d
  claim a * c <= b * d
}

proof fn cancel(a: Int, b: Int, factor: Int) {
  require factor > 0, a * factor <= b * factor
  claim a <= b
}

proof fn powers_multiply(
  x: Int,
  m: Int,
  y: Int,
  n: Int,
  value: Int,
  base: Int,
  unit: Int,
  rounding: Round,
) {
  require base >= 0, unit > 0, m >= 0, n >= 0, rounding is :floor | :ceiling
  require is_power(x, base, m, unit, rounding), is_power(y, base, n, unit, rounding)
  require big.is_rounded_quotient(value, x * y, unit, rounding)
  claim is_power(value, base, m + n, unit, rounding)

  power_of_sum(base, m, n)
  power_of_sum(unit, m, n)
  power_grows_with_base(0, base, m)
  prove x * y >= 0 and value >= 0
  prove value == 0 or base.power(m + n) > 0
  if rounding is :floor {
    products_compare(
      x * unit.power(m),
      base.power(m) * unit,
      y * unit.power(n),
      base.power(n) * unit,
    )
  }
}

// Whether `ways / scale` is from `low / unit` to `high / unit`.
spec fn Bounds.enclose(self, ways: Int, scale: Int, unit: Integer) -> Bool {
  @low.value() * scale <= ways * unit.value() <= @high.value() * scale
}

// The same, for a sum of chances, whose upper bound is zero if they all are.
spec fn Bounds.enclose_sum(self, ways: Int, scale: Int, unit: Integer) -> Bool {
  @enclose(ways, scale, unit) and ways >= 0 and (ways > 0 or @high.value() == 0)
}

proof fn quotient_is_exact(ways: Int, total: Int, unit: Int) {
  require total > 0, unit > 0, unit % total == 0
  claim ways * unit == ways * (unit / total) * total
}

proof fn powers_enclose(
  sets: Sets,
  packs: Int,
  total: Int,
  unit: Int,
  base: Int,
  low: Int,
  high: Int,
) {
  spec ways = sets.ways.value()
  spec count = sets.count.value()

  require count > 0, ways >= 0, total > 0, unit > 0, packs >= 0, base * total == ways * unit
  require is_power(low, base, packs, unit, :floor), is_power(high, base, packs, unit, :ceiling)

  claim count * low * total.power(packs)
    <= sets.ways_in(packs) * unit
    <= count * high * total.power(packs)
  claim sets.ways_in(packs) >= 0 and (sets.ways_in(packs) > 0 or high == 0)

  power_of_product(base, total, packs)
  power_of_product(ways, unit, packs)
  scale = total.power(packs)
  cancel(ways.power(packs) * unit, high * scale, unit.power(packs))
}

spec fn steps_in(bound: Int, unit: Int) -> Int {
  if bound < 0 or unit <= 0 { 0 } else if bound > unit { certain } else { bound * certain / unit }
}

proof fn starts_between_none_and_all(pack: Pack, missing: [Int], packs: Int) {
  require pack.stock.could_miss(missing, []), packs >= 0
  claim is_at_least(pack, missing, packs, 0) and not is_at_least(pack, missing, packs, certain + 1)

  chance_is_a_share(pack, missing, packs)
}

proof fn steps_below(ways: Int, scale: Int, bound: Int, unit: Int) {
  require unit > 0, scale > 0, 0 <= ways <= scale, bound * scale <= ways * unit
  claim steps_in(bound, unit) * scale <= certain * ways

  if bound >= 0 {
    mul_monotonic(steps_in(bound, unit) * unit, bound * certain, scale)
  }
}

proof fn steps_above(ways: Int, scale: Int, bound: Int, unit: Int) {
  require unit > 0, scale > 0, 0 <= ways <= scale, ways * unit <= bound * scale
  claim certain * ways < (steps_in(bound, unit) + 1) * scale

  if bound <= unit {
    mul_monotonic(bound * certain + 1, (steps_in(bound, unit) + 1) * unit, scale)
  }
}

proof fn sum_bounds_the_steps(
  pack: Pack,
  missing: [Int],
  packs: Int,
  size: Int,
  sum: Bounds,
  unit: Integer,
) {
  spec scale = pack.total.value().power(packs)

  require pack.stock.could_miss(missing, []), packs >= 0, size >= 0, unit.value() > 0
  require sum.enclose(sum_up_to(pack, missing, packs, size), scale, unit)

  claim if size % 2 == 0 or size >= missing.sum() {
    not is_at_least(pack, missing, packs, steps_in(sum.high.value(), unit.value()) + 1)
  }

  claim if size % 2 == 1 or size >= missing.sum() {
    is_at_least(pack, missing, packs, steps_in(sum.low.value(), unit.value()))
  }

  ways = ways_to_complete(pack, missing, packs)
  chance_is_a_share(pack, missing, packs)
  sum_bounds_the_chance(pack, missing, packs, size)
  if size % 2 == 0 or size >= missing.sum() {
    steps_above(ways, scale, sum.high.value(), unit.value())
  }

  if size % 2 == 1 or size >= missing.sum() {
    steps_below(ways, scale, sum.low.value(), unit.value())
  }
}

proof fn shortfall_bounds_the_steps(
  pack: Pack,
  missing: [Int],
  packs: Int,
  term: Bounds,
  unit: Integer,
) {
  spec scale = pack.total.value().power(packs)

  require pack.stock.could_miss(missing, []), packs >= 0, unit.value() > 0
  require term.enclose_sum(exact_term(pack, missing, packs, 1), scale, unit)

  claim if term.low.value() >= 10 * unit.value() { falls_short(pack, missing, packs, 1) }
  claim term.high.value() == 0 or not is_at_least(pack, missing, packs, certain)
  claim not is_at_least(pack, missing, packs, certain + 1)

  chance_is_a_share(pack, missing, packs)
  first_term_is_all_ways(pack, missing, packs)
  second_term_is_shortfall(pack, missing, packs, 0)
  shortfall_needs_failures(pack, missing, packs, missing.sum())
}
