// Why the sum over sets of missing stickers, cut off after any size, bounds the chance of
// completing.
//
// With no packs, it's a fact about binomial coefficients. And one more pack acts in the same way on
// the sum as on the chance, so by induction it holds for any number of packs.
part of completion

spec fn one_more(avoided: [Int], class: Int) -> [Int] {
  if 0 <= class < avoided.size { avoided.with_item_at(class, avoided[class] + 1) } else { avoided }
}

spec fn zeros(size: Int) -> [Int] {
  claim result.size == max(size, 0) and every count in result { count == 0 }

  range_list(0, size).map(_ => 0)
}

// Adds up the ways that the packs avoid a set, over the sets that have `avoided` and `more` other
// stickers, none of which is of a class before `class`.
spec fn grown(
  pack: Pack,
  missing: [Int],
  packs: Int,
  avoided: [Int],
  class: Int,
  more: Int,
) -> Int {
  decreases (more, avoided.size - class)

  if more <= 0 {
    return count_sets(missing, avoided) * pack.ways_avoiding(avoided).power(packs)
  }

  if class < 0 or class >= avoided.size { return 0 }
  grown(pack, missing, packs, one_more(avoided, class), class, more - 1)
    + grown(pack, missing, packs, avoided, class + 1, more)
}

// The same, over all the sets of this size.
spec fn exact_term(pack: Pack, missing: [Int], packs: Int, size: Int) -> Int {
  grown(pack, missing, packs, zeros(pack.stock.sizes.size), 0, size)
}

spec fn sign_for(size: Int) -> Int {
  if size % 2 == 0 { 1 } else { -1 }
}

spec fn sum_up_to(pack: Pack, missing: [Int], packs: Int, size: Int) -> Int {
  decreases size + 1

  if size < 0 { return 0 }
  sum_up_to(pack, missing, packs, size - 1)
    + sign_for(size) * exact_term(pack, missing, packs, size)
}

proof fn grown_with_no_packs(pack: Pack, missing: [Int], avoided: [Int], class: Int, more: Int) {
  require avoided.size == missing.size, 0 <= class < missing.size, more >= 0
  require every count in missing { count >= 0 },
    every later in class + 1..avoided.size { avoided[later] == 0 }
  decreases (more, avoided.size - class)

  spec earlier = counting.product(class, each => sets_in_class(missing, avoided, each))
  claim grown(pack, missing, 0, avoided, class, more)
    == earlier * choose_from_two(missing[class], avoided[class], missing[class + 1..].sum(), more)

  if more == 0 {
    counting.product_ends_in_ones(
      missing.size,
      class + 1,
      each => sets_in_class(missing, avoided, each),
    )
    return
  }

  larger = one_more(avoided, class)
  grown_with_no_packs(pack, missing, larger, class, more - 1)
  counting.same_products(
    class,
    each => sets_in_class(missing, larger, each),
    each => sets_in_class(missing, avoided, each),
  )
  if class + 1 < missing.size {
    grown_with_no_packs(pack, missing, avoided, class + 1, more)
    counting.two_groups_make_one(missing[class + 1], missing[class + 2..].sum(), more)
  }

  prove grown(pack, missing, 0, avoided, class + 1, more)
    == earlier * choose(missing[class], avoided[class]) * choose(missing[class + 1..].sum(), more)
}

proof fn term_with_no_packs(pack: Pack, missing: [Int], size: Int) {
  require pack.stock.could_miss(missing, []), size >= 0
  claim exact_term(pack, missing, 0, size) == choose(missing.sum(), size)

  if missing.size > 0 {
    grown_with_no_packs(pack, missing, zeros(missing.size), 0, size)
    counting.two_groups_make_one(missing[0], missing[1..].sum(), size)
  }
}

proof fn sum_with_no_packs(pack: Pack, missing: [Int], size: Int) {
  require pack.stock.could_miss(missing, []), size >= 0
  decreases size
  claim sum_up_to(pack, missing, 0, size)
    == if missing.sum() == 0 { 1 } else { sign_for(size) * choose(missing.sum() - 1, size) }

  term_with_no_packs(pack, missing, size)
  if size > 0 { sum_with_no_packs(pack, missing, size - 1) }
}

proof fn grown_after_pack(
  pack: Pack,
  missing: [Int],
  packs: Int,
  avoided: [Int],
  class: Int,
  more: Int,
) {
  require pack.stock.could_miss(missing, []), packs >= 0, class >= 0
  require avoided.size == missing.size, every count in avoided { count >= 0 }
  decreases (more, avoided.size - class)
  claim pack.sum_over_outcomes(missing, left => grown(pack, left, packs, avoided, class, more))
    == grown(pack, missing, packs + 1, avoided, class, more)

  if more <= 0 or class >= avoided.size {
    pack.sets_after_pack(missing, avoided)
    pack.sums_are_linear(
      missing,
      left => grown(pack, left, packs, avoided, class, more),
      if more <= 0 { pack.ways_avoiding(avoided).power(packs) } else { 0 },
      left => count_sets(left, avoided),
      0,
      left => count_sets(left, avoided),
    )
    return
  }

  larger = one_more(avoided, class)
  rest = more - 1
  next = class + 1
  grown_after_pack(pack, missing, packs, larger, class, rest)
  grown_after_pack(pack, missing, packs, avoided, next, more)
  pack.sums_are_linear(
    missing,
    left => grown(pack, left, packs, avoided, class, more),
    1,
    left => grown(pack, left, packs, larger, class, rest),
    1,
    left => grown(pack, left, packs, avoided, next, more),
  )
}

proof fn term_after_pack(pack: Pack, missing: [Int], packs: Int, size: Int) {
  require pack.stock.could_miss(missing, []), packs >= 0
  claim pack.sum_over_outcomes(missing, left => exact_term(pack, left, packs, size))
    == exact_term(pack, missing, packs + 1, size)

  empty = zeros(pack.stock.sizes.size)
  first = 0
  grown_after_pack(pack, missing, packs, empty, first, size)
  pack.sums_are_linear(
    missing,
    left => exact_term(pack, left, packs, size),
    1,
    left => grown(pack, left, packs, empty, first, size),
    0,
    _ => 0,
  )
}

proof fn sum_after_pack(pack: Pack, missing: [Int], packs: Int, size: Int) {
  require pack.stock.could_miss(missing, []), packs >= 0, size >= 0
  decreases size
  claim pack.sum_over_outcomes(missing, left => sum_up_to(pack, left, packs, size))
    == sum_up_to(pack, missing, packs + 1, size)

  smaller = size - 1
  term_after_pack(pack, missing, packs, size)
  if size > 0 { sum_after_pack(pack, missing, packs, smaller) }
  pack.sums_are_linear(
    missing,
    left => sum_up_to(pack, left, packs, size),
    if size > 0 { 1 } else { 0 },
    left => sum_up_to(pack, left, packs, smaller),
    sign_for(size),
    left => exact_term(pack, left, packs, size),
  )
}

proof fn chance_after_draws(pack: Pack, mix: [Int], from: Int, missing: [Int], packs: Int) {
  decreases mix.size - from
  claim pack.stock.sum_over_draws(mix, from, missing, left => ways_to_complete(pack, left, packs))
    == ways_to_complete_after(pack, mix, from, missing, packs)

  if 0 <= from < mix.size and missing.get(mix[from]) is some(new) {
    chance_after_draws(pack, mix, from + 1, missing.with_item_at(mix[from], new - 1), packs)
    chance_after_draws(pack, mix, from + 1, missing, packs)
  }
}

proof fn chance_after_pack(pack: Pack, missing: [Int], packs: Int) {
  require packs >= 0
  claim pack.sum_over_outcomes(missing, left => ways_to_complete(pack, left, packs))
    == ways_to_complete(pack, missing, packs + 1)

  prove every mix in pack.mixes {
    pack.stock.sum_over_draws(mix.classes, 0, missing, left => ways_to_complete(pack, left, packs))
      == ways_to_complete_after(pack, mix.classes, 0, missing, packs)
  } by {
    chance_after_draws(pack, mix.classes, 0, missing, packs)
  }
}

// These are Bonferroni's inequalities.
pub proof fn sum_bounds_the_chance(pack: Pack, missing: [Int], packs: Int, size: Int) {
  require pack.stock.could_miss(missing, []), packs >= 0, size >= 0
  decreases packs
  claim if size % 2 == 0 or size >= missing.sum() {
    ways_to_complete(pack, missing, packs) <= sum_up_to(pack, missing, packs, size)
  }

  claim if size % 2 == 1 or size >= missing.sum() {
    ways_to_complete(pack, missing, packs) >= sum_up_to(pack, missing, packs, size)
  }

  if packs == 0 {
    sum_with_no_packs(pack, missing, size)
    return
  }

  fewer = packs - 1
  chance_after_pack(pack, missing, fewer)
  sum_after_pack(pack, missing, fewer, size)
  if size % 2 == 0 or size >= missing.sum() {
    prove every state: List<Int> {
      if can_reach(missing, state) {
        ways_to_complete(pack, state, fewer) <= sum_up_to(pack, state, fewer, size)
      }
    } by {
      sum_bounds_the_chance(pack, state, fewer, size)
    }

    pack.sums_compare(
      missing,
      left => ways_to_complete(pack, left, fewer),
      1,
      left => sum_up_to(pack, left, fewer, size),
      0,
      _ => 0,
    )
  }

  if size % 2 == 1 or size >= missing.sum() {
    prove every state: List<Int> {
      if can_reach(missing, state) {
        ways_to_complete(pack, state, fewer) >= sum_up_to(pack, state, fewer, size)
      }
    } by {
      prove state.sum() <= missing.sum()
      sum_bounds_the_chance(pack, state, fewer, size)
    }

    pack.sums_compare(
      missing,
      left => sum_up_to(pack, left, fewer, size),
      1,
      left => ways_to_complete(pack, left, fewer),
      0,
      _ => 0,
    )
  }
}

proof fn first_term_is_all_ways(pack: Pack, missing: [Int], packs: Int) {
  require pack.stock.could_miss(missing, [])
  claim count_sets(missing, zeros(missing.size)) == 1
  claim exact_term(pack, missing, packs, 0) == pack.total.value().power(packs)

  pack.avoids_nothing(zeros(missing.size))
  counting.product_of_ones(
    missing.size,
    class => sets_in_class(missing, zeros(missing.size), class),
  )
}

// The chance of completing is from zero to one.
pub proof fn chance_is_a_share(pack: Pack, missing: [Int], packs: Int) {
  require pack.stock.could_miss(missing, []), packs >= 0
  decreases packs
  claim 0 <= ways_to_complete(pack, missing, packs) <= pack.total.value().power(packs)

  sum_bounds_the_chance(pack, missing, packs, 0)
  first_term_is_all_ways(pack, missing, packs)
  if packs > 0 {
    fewer = packs - 1
    chance_after_pack(pack, missing, fewer)
    prove every state: List<Int> {
      if can_reach(missing, state) { ways_to_complete(pack, state, fewer) >= 0 }
    } by {
      chance_is_a_share(pack, state, fewer)
    }

    pack.sums_are_linear(missing, _ => 0, 0, _ => 0, 0, _ => 0)
    pack.sums_compare(missing, _ => 0, 1, left => ways_to_complete(pack, left, fewer), 0, _ => 0)
  }
}

// Another pack never lowers the chance of completing.
pub proof fn chance_never_falls(pack: Pack, missing: [Int], packs: Int) {
  require pack.stock.could_miss(missing, []), packs >= 0
  decreases packs
  claim pack.total.value() * ways_to_complete(pack, missing, packs)
    <= ways_to_complete(pack, missing, packs + 1)

  if packs == 0 {
    chance_is_a_share(pack, missing, 1)
    sum_bounds_the_chance(pack, missing, 1, 0)
    first_term_is_all_ways(pack, missing, 1)
    return
  }

  fewer = packs - 1
  chance_after_pack(pack, missing, fewer)
  chance_after_pack(pack, missing, packs)
  total = pack.total.value()
  prove every state: List<Int> {
    if can_reach(missing, state) {
      total * ways_to_complete(pack, state, fewer) <= ways_to_complete(pack, state, packs)
    }
  } by {
    chance_never_falls(pack, state, fewer)
  }

  pack.sums_are_linear(missing, _ => 0, 0, _ => 0, 0, _ => 0)
  pack.sums_compare(
    missing,
    _ => 0,
    1,
    left => ways_to_complete(pack, left, packs),
    -total,
    left => ways_to_complete(pack, left, fewer),
  )
}

proof fn second_term_is_shortfall(pack: Pack, missing: [Int], packs: Int, from: Int) {
  require pack.stock.could_miss(missing, []), 0 <= from <= missing.size
  decreases missing.size - from
  claim grown(pack, missing, packs, zeros(missing.size), from, 1)
    == range_list(from, missing.size).sum(class => shortfall_in(pack, missing, packs, class))

  if from == missing.size { return }
  none_yet = zeros(missing.size)
  sticker = just_one(from, missing.size)
  second_term_is_shortfall(pack, missing, packs, from + 1)
  first_term_is_all_ways(pack, missing, packs)
  counting.choose_one_more(missing[from], 0)
  sets_in_proportion(from, 1, missing, sticker, missing[from], missing, none_yet)
  prove one_more(none_yet, from) == sticker
}

// An album that isn't complete lacks at most `most` stickers, so any shortfall rules out a
// certainty.
proof fn shortfall_needs_failures(pack: Pack, missing: [Int], packs: Int, most: Int) {
  require pack.stock.could_miss(missing, []), packs >= 0, most >= missing.sum()
  decreases packs
  claim exact_term(pack, missing, packs, 1)
    <= most * exact_term(pack, missing, packs, 0) - most * ways_to_complete(pack, missing, packs)

  if packs == 0 {
    term_with_no_packs(pack, missing, 0)
    term_with_no_packs(pack, missing, 1)
    counting.choose_one_more(missing.sum(), 0)
    return
  }

  fewer = packs - 1
  chance_after_pack(pack, missing, fewer)
  prove every state: List<Int> {
    if can_reach(missing, state) {
      exact_term(pack, state, fewer, 1)
        <= most * exact_term(pack, state, fewer, 0) - most * ways_to_complete(pack, state, fewer)
    }
  } by {
    shortfall_needs_failures(pack, state, fewer, most)
  }

  (empty, single) = (0, 1)
  term_after_pack(pack, missing, fewer, empty)
  term_after_pack(pack, missing, fewer, single)
  pack.sums_compare(
    missing,
    left => exact_term(pack, left, fewer, single),
    most,
    left => exact_term(pack, left, fewer, empty),
    -most,
    left => ways_to_complete(pack, left, fewer),
  )
}
