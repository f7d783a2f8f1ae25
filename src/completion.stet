// The chance that some number of packs completes the album, with nothing ordered.
//
// By inclusion and exclusion, it's the sum over every set of missing stickers of the chance that
// all the packs avoid that set, where sets of odd size count as negative. Cut off after any size,
// the sum is too high if that size is even, and too low if it's odd. So only small sets are ever
// needed.
part proofs/completion, proofs/inclusion_exclusion

import big { Integer, Nat }
import ./counting { choose, choose_from_two }
import ./pack { Pack, count_sets, just_one, sets_in_class, sets_in_proportion }
import ./stock { can_reach, leaves }

// A chance is rounded down to a whole number of steps, of which there are this many in a certainty.
// That's enough to round it to a hundredth of a percent.
pub const certain = 20_000

pub type Steps = Int where 0 <= it <= certain

// The ways that so many packs, opened one after another, leave nothing missing. They're out of the
// pack's total to the power `packs`.
pub spec fn ways_to_complete(pack: Pack, missing: [Int], packs: Int) -> Int {
  decreases (packs, 0, 0)

  if packs <= 0 { return leaves(missing, 0) }
  pack.mixes.sum(
    mix => mix.weight.value() * ways_to_complete_after(pack, mix.classes, 0, missing, packs - 1)
  )
}

// The same, for drawing the stickers of `mix[from..]` and then opening the packs.
pub spec fn ways_to_complete_after(
  pack: Pack,
  mix: [Int],
  from: Int,
  missing: [Int],
  packs: Int,
) -> Int {
  decreases (packs, 1, mix.size - from)

  if from < 0 or from >= mix.size { return ways_to_complete(pack, missing, packs) }
  class = mix[from]
  new = missing.get(class) else return 0
  owned = pack.stock.pool(class, mix[..from]) - new
  new * ways_to_complete_after(pack, mix, from + 1, missing.with_item_at(class, new - 1), packs)
    + owned * ways_to_complete_after(pack, mix, from + 1, missing, packs)
}

// Whether the chance of completing with these packs is at least so many steps.
pub spec fn is_at_least(pack: Pack, missing: [Int], packs: Int, steps: Int) -> Bool {
  steps * pack.total.value().power(packs) <= certain * ways_to_complete(pack, missing, packs)
}

// The expected number of stickers that are still missing after the packs, times the pack's total to
// the power `packs`.
pub spec fn shortfall(pack: Pack, missing: [Int], packs: Int) -> Int {
  range_list(0, missing.size).sum(class => shortfall_in(pack, missing, packs, class))
}

pub spec fn shortfall_in(pack: Pack, missing: [Int], packs: Int, class: Int) -> Int {
  (missing.get(class) else 0) * pack.ways_avoiding(just_one(class, missing.size)).power(packs)
}

// What the claims take as given, and is only tested: if ten stickers or more are expected to be
// missing after the packs, the chance of completing is less than a step. See
// `most_given_shortfall`.
pub spec fn shortcut_holds(pack: Pack, missing: [Int], packs: Int) -> Bool {
  shortfall(pack, missing, packs) < 10 * pack.total.value().power(packs)
    or not is_at_least(pack, missing, packs, 1)
}

// All the sets that have `avoided` stickers of each class. There are `count` of them, and a pack
// avoids each in `ways` ways.
data Sets { avoided: List<Int>, count: Integer, ways: Integer }

data Bounds { low: Integer, high: Integer }

// `by_size` has the sets of each size that has been needed so far.
pub type Completion {
  pub readonly pack: Pack,
  pub readonly missing: List<Int>,
  by_size: List<List<Sets>>,
}
  claim @pack.stock.could_miss(@missing, []) and @by_size.size > 0
  claim every size, kinds in @by_size { are_all_sets(@pack, @missing, size, kinds) }
  claim every method { identical(@pack, old @pack) and @missing == old @missing }

pub fn Completion.new(pack: Pack, missing: [Int]) -> Completion {
  require pack.could_miss(missing)
  claim identical(result.pack, pack) and result.missing == missing

  empty = Sets {
    avoided: List.filled(missing.size, 0),
    count: Integer.from_int(1),
    ways: pack.total,
  }

  proof only_the_empty_set(pack, missing, empty)
  Completion { pack, missing, by_size: [[empty]] }
}

pub fn Completion.chance(edit self, packs: Nat) -> Steps {
  // It's the true chance, rounded down to a step.
  claim is_at_least(@pack, @missing, packs.value(), result)
  claim if shortcut_holds(@pack, @missing, packs.value()) {
    not is_at_least(@pack, @missing, packs.value(), result + 1)
  }

  (low, _) = @narrow(packs, (low, high) => low == high)
  Steps(low)
}

pub fn Completion.packs_for(edit self, target: Steps) -> Nat {
  require target < certain

  // These packs give at least the chance, and no fewer do.
  claim is_at_least(@pack, @missing, result.value(), target)
  claim every fewer in 0..result.value() {
    if shortcut_holds(@pack, @missing, result.value() - 1) {
      not is_at_least(@pack, @missing, fewer, target)
    }
  } by {
    fewer_packs_fall_short(@pack, @missing, fewer, result.value() - 1, target)
  }

  one = Nat.from_u64(1)
  if @reaches(Nat.zero(), target) { return Nat.zero() }
  var too_few = Nat.zero(), enough = one
  while not @reaches(enough, target) {
    invariant falls_short(@pack, @missing, too_few.value(), target)

    (too_few, enough) = (enough, enough.shl(1))
  }

  while too_few.add(one) != enough {
    // The answer stays between the two.
    invariant falls_short(@pack, @missing, too_few.value(), target)
      and is_at_least(@pack, @missing, enough.value(), target)

    middle = too_few.add(enough).shr(1)
    if @reaches(middle, target) { enough = middle } else { too_few = middle }
  }

  enough
}

fn Completion.reaches(edit self, packs: Nat, target: Steps) -> Bool {
  claim identical(@pack, old @pack) and @missing == old @missing
  claim if result {
    is_at_least(@pack, @missing, packs.value(), target)
  } else {
    falls_short(@pack, @missing, packs.value(), target)
  }

  (low, _) = @narrow(packs, (low, high) => low >= target or high < target)
  low >= target
}

// Narrows down the lowest and highest that the chance can be, in steps, until that's enough.
//
// Chances are whole multiples of 1 / total^places, and are rounded outward. If the rounding leaves
// too much doubt, the sum is done again with more places. Once there's a place for each pack,
// nothing is rounded at all, so even a chance that falls right on a step is settled.
fn Completion.narrow(edit self, packs: Nat, is_enough: fn(Int, Int) -> Bool) -> (Int, Int) {
  claim identical(@pack, old @pack) and @missing == old @missing
  claim is_enough(result.0, result.1)
  claim is_at_least(@pack, @missing, packs.value(), result.0)
  claim falls_short(@pack, @missing, packs.value(), result.1 + 1)

  proof starts_between_none_and_all(@pack, @missing, packs.value())
  largest = @missing.sum()
  var places = Int(192).ceil_div(@pack.total.magnitude.bit_length())
  var low = 0, high = certain
  loop {
    invariant identical(@pack, old @pack) and @missing == old @missing
    invariant is_at_least(@pack, @missing, packs.value(), low)
    invariant falls_short(@pack, @missing, packs.value(), high + 1)
    invariant places >= 1

    unit = @pack.total.pow(places)
    spec scale = @pack.total.value().power(packs.value())
    prove unit.value() == @pack.total.value() * big.power(@pack.total.value(), places - 1)
    prove unit.value() > 0 and unit.value() % @pack.total.value() == 0
    var sum = Bounds { low: Integer.from_int(0), high: Integer.from_int(0) }
    for size in 0..=largest {
      invariant identical(@pack, old @pack) and @missing == old @missing
      invariant is_at_least(@pack, @missing, packs.value(), low)
      invariant falls_short(@pack, @missing, packs.value(), high + 1)
      invariant sum.enclose(sum_up_to(@pack, @missing, packs.value(), size - 1), scale, unit)

      term = @term(size, packs, unit)
      is_even = size % 2 == 0
      sum = if is_even {
        Bounds { low: sum.low.add(term.low), high: sum.high.add(term.high) }
      } else {
        Bounds { low: sum.low.sub(term.high), high: sum.high.sub(term.low) }
      }

      prove sum.enclose(sum_up_to(@pack, @missing, packs.value(), size), scale, unit)
      proof sum_bounds_the_steps(@pack, @missing, packs.value(), size, sum, unit)
      if is_even or size == largest { high = min(high, in_steps(sum.high, unit)) }
      if not is_even or size == largest { low = max(low, in_steps(sum.low, unit)) }
      prove is_at_least(@pack, @missing, packs.value(), low)
        and falls_short(@pack, @missing, packs.value(), high + 1)
      if size == 1 {
        proof shortfall_bounds_the_steps(@pack, @missing, packs.value(), term, unit)
        high = min(high, most_given_shortfall(term, unit))
      }

      if is_enough(low, high) { return (low, high) }

      is_lost_in_rounding = term.high.compare(sum.high.sub(sum.low)) <= 0
      if is_lost_in_rounding { break }
    }

    places *= 2
  }
}

// Bounds the chance by the expected number of stickers that are still missing after the packs. This
// settles the two ends, where the sum would need very many terms or very many places.
fn most_given_shortfall(shortfall: Bounds, unit: Integer) -> Steps {
  // Finding one sticker never makes another likelier, so the chance is at most e^-shortfall, and
  // e^-10 is less than a step.
  if shortfall.low.compare(unit.mul_int(10)) >= 0 { return 0 }
  if shortfall.high.is_zero() { certain } else { certain - 1 }
}

// Adds up, over the sets of this size, the chance that all the packs avoid the set.
fn Completion.term(edit self, size: Int, packs: Nat, unit: Integer) -> Bounds {
  proved require size >= 0 and unit.value() > 0 and unit.value() % @pack.total.value() == 0
  claim identical(@pack, old @pack) and @missing == old @missing
  claim result.enclose_sum(
    exact_term(@pack, @missing, packs.value(), size),
    @pack.total.value().power(packs.value()),
    unit,
  )

  while @by_size.size <= size {
    larger = @larger_sets(@by_size[@by_size.size - 1])
    proof next_size(@pack, @missing, @by_size.size - 1, @by_size[@by_size.size - 1], larger)
    @by_size.push(larger)
  }

  kinds = @by_size[size]
  proof kinds_make_the_term(@pack, @missing, size, kinds, packs.value())
  var sum = Bounds { low: Integer.from_int(0), high: Integer.from_int(0) }
  for done, sets in kinds {
    invariant sum.enclose_sum(
      kinds[..done].sum(each => each.ways_in(packs.value())),
      @pack.total.value().power(packs.value()),
      unit,
    )

    bounds = sets.bounds(packs, @pack.total, unit)
    sum = Bounds { low: sum.low.add(bounds.low), high: sum.high.add(bounds.high) }
  }

  sum
}

// Adds up, over these sets, the chance that all the packs avoid the set.
fn Sets.bounds(self, packs: Nat, total: Integer, unit: Integer) -> Bounds {
  proved require @count.value() > 0 and @ways.value() >= 0
  proved require total.value() > 0 and unit.value() > 0 and unit.value() % total.value() == 0
  claim result.enclose_sum(@ways_in(packs.value()), total.value().power(packs.value()), unit)

  proof quotient_is_exact(@ways.value(), total.value(), unit.value())
  for_one_pack = divide(@ways.mul(unit), total, :floor)
  low = power(for_one_pack, packs, unit, :floor)
  high = power(for_one_pack, packs, unit, :ceiling)
  proof powers_enclose(
    self,
    packs.value(),
    total.value(),
    unit.value(),
    for_one_pack.value(),
    low.value(),
    high.value(),
  )
  Bounds { low: @count.mul(low), high: @count.mul(high) }
}

// Adds one sticker to each kind of set. It's never of an earlier class, so no kind is made twice.
fn Completion.larger_sets(self, smaller: [Sets]) -> List<Sets> {
  proved require every sets in smaller { sets.are_counted(@pack, @missing) }
  claim every sets in result { sets.are_counted(@pack, @missing) }
  claim every growth: Growth {
    if growth.more >= 0 {
      result.sum(sets => sets.grown_by(@pack, @missing, growth.packs, growth.more))
        == smaller.sum(sets => sets.grown_by(@pack, @missing, growth.packs, growth.more + 1))
    }
  }

  var larger = List<Sets>()
  for sets in smaller {
    invariant every each in larger { each.are_counted(@pack, @missing) }

    spec before = larger
    first = sets.avoided.find_last_where(count => count > 0) else 0
    for class in first..@missing.size {
      // The new kinds stand for all that these sets grow into by a sticker of an earlier class.
      invariant has_grown_up_to(@pack, @missing, before, larger, sets, class)

      others = @missing[class] - sets.avoided[class]
      if others == 0 {
        proof skips_full_class(@pack, @missing, before, larger, sets, class)
        continue
      }

      var avoided = copy sets.avoided
      avoided[class] += 1
      proof counts_with_one_more(@pack, @missing, sets, class)
      count = divide(sets.count.mul_int(others), Integer.from_int(avoided[class]), :floor)
      prove count.value() == count_sets(@missing, avoided)
      ways = @pack.count_ways_avoiding(avoided)
      kind = Sets { avoided, count, ways }
      proof adds_class(@pack, @missing, before, larger, sets, class, kind)
      larger.push(kind)
    }
  }

  larger
}

// Raises `base / unit` to a power, and returns the result times `unit`.
fn power(base: Integer, exponent: Nat, unit: Integer, rounding: Round) -> Integer {
  proved require base.value() >= 0 and unit.value() > 0 and rounding is :floor | :ceiling
  claim is_power(result.value(), base.value(), exponent.value(), unit.value(), rounding)

  var product = unit
  for bit in reverse 0..exponent.bit_length() {
    invariant is_power(
      product.value(),
      base.value(),
      exponent.value() / big.power(2, bit),
      unit.value(),
      rounding,
    )

    spec half = exponent.value() / big.power(2, bit + 1)
    proof next_bit(exponent.value(), bit)
    spec root = product.value()
    product = divide(product.mul(product), unit, rounding)
    proof powers_multiply(
      root,
      half,
      root,
      half,
      product.value(),
      base.value(),
      unit.value(),
      rounding,
    )
    if exponent.has_bit(bit) {
      spec square = product.value()
      product = divide(product.mul(base), unit, rounding)
      proof powers_multiply(
        square,
        2 * half,
        base.value(),
        1,
        product.value(),
        base.value(),
        unit.value(),
        rounding,
      )
    }
  }

  product
}

// Converts a bound on a chance, which says no more if it's below zero or above one.
fn in_steps(bound: Integer, unit: Integer) -> Int {
  proved require unit.value() > 0
  claim result == steps_in(bound.value(), unit.value())

  if bound.sign() < 0 { return 0 }
  if bound.compare(unit) > 0 { return certain }
  divide(bound.mul_int(certain), unit, :floor).to_int() else panic("it's at most `certain`")
}

fn divide(dividend: Integer, divisor: Integer, rounding: Round) -> Integer {
  proved require divisor.value() > 0
  claim big.is_rounded_quotient(result.value(), dividend.value(), divisor.value(), rounding)

  dividend.div_rounded(divisor, rounding) else panic("the divisor is positive")
}
