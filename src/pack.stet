// The exact odds of what one pack holds.
part proofs/outcomes

import big { Integer }
import ./counting { choose, product }
import ./slots { Slot }
import ./stock { Stock, can_reach }

// The class of each sticker in a pack. Every way to draw those stickers counts `weight` times.
pub data Mix { classes: List<Int>, weight: Integer }

// A chance for one pack is a number of ways out of `total`.
pub type Pack {
  pub readonly stock: Stock,
  pub readonly places: ProofOnly<List<Slot>>,
  pub readonly size: Size,
  pub readonly mixes: List<Mix>,
  pub readonly total: Integer,
}
  claim @total.value() > 0
  claim @total.value() == @mixes.sum(mix => mix.weight.value() * @stock.ways(mix.classes, 0))
  claim every mix in @mixes { mix.weight.value() > 0 and @stock.can_fill(mix.classes) }
  claim every mix in @mixes { mix.classes.size == @size }
  // Each mix has just the chance that the slots give it. As no mix is listed twice and their
  // chances total one, none is left out.
  claim every mix in @mixes {
    mix.weight.value() * @stock.ways(mix.classes, 0) * slots.ways_to_choose(@places)
      == slots.ways_to_hold(@places, mix.classes) * @total.value()
  }
  claim every at, mix in @mixes {
    mix.classes.is_sorted() and every earlier in 0..at { @mixes[earlier].classes != mix.classes }
  }

pub type Flaw =
  | too_few(Int)      // A pack could need more different stickers than this class has.
  | never_drawn(Int)  // No slot can hold this class.

pub fn Pack.new(stock: Stock, places: [Slot]) -> Pack {
  claim if succeeds { result.stock == stock and result.places == places }

  entries = slots.class_mixes(places).ways.entry_list()
  for class in 0..stock.sizes.size {
    if not entries.any(entry => entry.key.has(class)) { fail Flaw.never_drawn(class) }
  }

  // Each mix has its own number of ways to be drawn, so they need a common denominator.
  var common = Integer.from_int(1)
  for entry in entries {
    if stock.class_that_runs_out(entry.key) is some(class) { fail Flaw.too_few(class) }
    common = common_multiple(common, stock.count_ways(entry.key))
  }

  var mixes = List<Mix>()
  for done, entry in entries {
    invariant mixes.sum(mix => mix.weight.value() * stock.ways(mix.classes, 0))
      == common.value() * entries[..done].sum(each => each.value.value())
    invariant every mix in mixes { mix.weight.value() > 0 and stock.can_fill(mix.classes) }
    invariant mixes.size == done and every at, mix in mixes {
      mix.classes == entries[at].key
        and mix.weight.value() * stock.ways(mix.classes, 0)
          == entries[at].value.value() * common.value()
    }

    scale = exact_quotient(common, stock.count_ways(entry.key))
    mixes.push(Mix { classes: entry.key, weight: entry.value.mul(scale) })
  }

  prove every entry in entries {
    entry.key.is_sorted() and entry.value.value() == slots.ways_to_hold(places, entry.key)
  }

  Pack {
    stock,
    places: proof_only(places),
    size: places.size,
    mixes,
    total: slots.count_ways_to_choose(places).mul(common),
  }
}

// Whether the album can lack this many stickers of each class.
pub fn Pack.could_miss(self, missing: [Int]) -> Bool {
  claim result == @stock.could_miss(missing, [])

  missing.size == @stock.sizes.size
    and every class in 0..missing.size { 0 <= missing[class] <= @stock.sizes[class] }
}

// Adds up a `value` of what's still missing, over every way that one pack can turn out.
pub spec fn Pack.sum_over_outcomes(self, missing: [Int], value: fn([Int]) -> Int) -> Int {
  @mixes.sum(mix => mix.weight.value() * @stock.sum_over_draws(mix.classes, 0, missing, value))
}

// Counts the ways that a pack has each of its mixes.
pub fn Pack.ways_by_mix(self) -> List<Integer> {
  claim result.sum(ways => ways.value()) == @total.value()
  claim result.size == @mixes.size and every at, ways in result {
    ways.value() * slots.ways_to_choose(@places)
      == slots.ways_to_hold(@places, @mixes[at].classes) * @total.value()
  }

  @mixes.map(mix => mix.weight.mul(@stock.count_ways(mix.classes)))
}

// Counts the ways that a pack adds no new sticker, one, two and so on, up to a pack full.
pub fn Pack.ways_to_add(self, missing: [Int]) -> List<Integer> {
  require @could_miss(missing)

  // The chances total exactly one, and none is negative.
  claim result.sum(ways => ways.value()) == @total.value()
  claim every ways in result { ways.value() >= 0 }

  // Each is the chance of just that many new stickers.
  claim result.size == @size + 1
  claim every new, ways in result {
    ways.value() == @mixes.sum(
      mix => mix.weight.value() * @stock.ways_to_leave(mix.classes, 0, missing, missing.sum() - new)
    )
  }

  var by_new = List.filled(@size + 1, Integer.from_int(0))
  for done, mix in @mixes {
    invariant by_new.sum(ways => ways.value())
      == @mixes[..done].sum(each => each.weight.value() * @stock.ways(each.classes, 0))
    invariant every ways in by_new { ways.value() >= 0 }
    invariant by_new.size == @size + 1
    invariant every new, ways in by_new {
      ways.value() == @mixes[..done].sum(
        each => each.weight.value()
          * @stock.ways_to_leave(each.classes, 0, missing, missing.sum() - new)
      )
    }

    spec before = by_new
    in_mix = @stock.ways_to_add(mix.classes, missing)
    for new, ways in in_mix {
      invariant by_new.sum(each => each.value())
        == before.sum(each => each.value())
          + mix.weight.value() * in_mix[..new].sum(each => each.value())
      invariant by_new.size == before.size
      invariant every at, each in by_new {
        each.value()
          == before[at].value() + if at < new { mix.weight.value() * in_mix[at].value() } else { 0 }
      }

      by_new[new] = by_new[new].add(mix.weight.mul(ways))
    }
  }

  by_new
}

// The ways that a pack holds none of some given stickers, of which `avoided` has the number in each
// class.
pub spec fn Pack.ways_avoiding(self, avoided: [Int]) -> Int {
  @mixes.sum(mix => mix.weight.value() * @stock.ways_avoiding(mix.classes, 0, avoided))
}

pub fn Pack.count_ways_avoiding(self, avoided: [Int]) -> Integer {
  claim result.value() == @ways_avoiding(avoided)

  var sum = Integer.from_int(0)
  for mix in @mixes {
    sum = sum.add(mix.weight.mul(@stock.count_ways_avoiding(mix.classes, avoided)))
  }

  sum
}

// The ways that a pack holds a given sticker of this class, at least once.
pub spec fn Pack.ways_holding(self, class: Int) -> Int {
  @total.value() - @ways_avoiding(just_one(class, @stock.sizes.size))
}

pub spec fn just_one(class: Int, class_count: Int) -> [Int] {
  range_list(0, class_count).map(other => if other == class { 1 } else { 0 })
}

pub fn Pack.count_ways_holding(self, class: Int) -> Integer {
  claim result.value() == @ways_holding(class)

  sticker = List.filled_by(@stock.sizes.size, other => if other == class { 1 } else { 0 })
  @total.sub(@count_ways_avoiding(sticker))
}

fn common_multiple(a: Integer, b: Integer) -> Integer {
  require a.sign() > 0, b.sign() > 0
  claim result.value() > 0

  a.mul(exact_quotient(b, a.magnitude.gcd(b.magnitude).to_integer()))
}

fn exact_quotient(multiple: Integer, divisor: Integer) -> Integer {
  require multiple.sign() > 0, divisor.sign() > 0
  claim result.value() * divisor.value() == multiple.value() and result.value() > 0

  division = multiple.div_rem_floor(divisor) else panic("the divisor is positive")
  if not division.remainder.is_zero() { panic("the divisor divides its multiple") }
  division.quotient
}
