// The chance that some number of packs completes the album, with nothing ordered.
//
// By inclusion and exclusion, it's the sum over every set of missing stickers of the chance that
// all the packs avoid that set, where sets of odd size count as negative. Cut off after any size,
// the sum is too high if that size is even, and too low if it's odd. So only small sets are ever
// needed.
part proofs/inclusion_exclusion

import big { Integer, Nat }
import ./counting { choose, choose_from_two }
import ./pack { Pack, count_sets, sets_in_class }
import ./stock { can_reach, leaves }

// A chance is rounded down to a whole number of steps, of which there are this many in a certainty.
// That's enough to round it to a hundredth of a percent.
pub const certain = 20_000

pub type Steps = Int where 0 <= it <= certain

// The ways that so many packs, opened one after another, leave nothing missing. They're out of the
// pack's total to the power `packs`.
pub spec fn ways_to_complete(pack: Pack, missing: [Int], packs: Int) -> Int {
  decreases (packs, 0, 0)

  if packs <= 0 { return leaves(missing, 0) }
  pack.mixes.sum(
    mix => mix.weight.value() * ways_to_complete_after(pack, mix.classes, 0, missing, packs - 1)
  )
}

// The same, for drawing the stickers of `mix[from..]` and then opening the packs.
pub spec fn ways_to_complete_after(
  pack: Pack,
  mix: [Int],
  from: Int,
  missing: [Int],
  packs: Int,
) -> Int {
  decreases (packs, 1, mix.size - from)

  if from < 0 or from >= mix.size { return ways_to_complete(pack, missing, packs) }
  class = mix[from]
  new = missing.get(class) else return 0
  owned = pack.stock.pool(class, mix[..from]) - new
  new * ways_to_complete_after(pack, mix, from + 1, missing.with_item_at(class, new - 1), packs)
    + owned * ways_to_complete_after(pack, mix, from + 1, missing, packs)
}

// All the sets that have `avoided` stickers of each class. There are `count` of them, and a pack
// avoids each in `ways` ways.
data Sets { avoided: List<Int>, count: Integer, ways: Integer }

data Bounds { low: Integer, high: Integer }

// `by_size` has the sets of each size that has been needed so far.
pub type Completion { pack: Pack, missing: List<Int>, by_size: List<List<Sets>> }

pub fn Completion.new(pack: Pack, missing: [Int]) -> Completion {
  require pack.could_miss(missing)

  empty = Sets {
    avoided: List.filled(missing.size, 0),
    count: Integer.from_int(1),
    ways: pack.total,
  }

  Completion { pack, missing, by_size: [[empty]] }
}

pub fn Completion.chance(edit self, packs: Nat) -> Steps {
  (low, _) = @narrow(packs, (low, high) => low == high)
  Steps(low)
}

// Returns the fewest packs that give at least this chance.
pub fn Completion.packs_for(edit self, target: Steps) -> Nat {
  require target < certain

  one = Nat.from_u64(1)
  if @reaches(Nat.zero(), target) { return Nat.zero() }
  var too_few = Nat.zero(), enough = one
  while not @reaches(enough, target) { (too_few, enough) = (enough, enough.shl(1)) }
  while too_few.add(one) != enough {
    middle = too_few.add(enough).shr(1)
    if @reaches(middle, target) { enough = middle } else { too_few = middle }
  }

  enough
}

fn Completion.reaches(edit self, packs: Nat, target: Steps) -> Bool {
  (low, _) = @narrow(packs, (low, high) => low >= target or high < target)
  low >= target
}

// Narrows down the lowest and highest that the chance can be, in steps, until that's enough.
//
// Chances are whole multiples of 1 / total^places, and are rounded outward. If the rounding leaves
// too much doubt, the sum is done again with more places. Once there's a place for each pack,
// nothing is rounded at all, so even a chance that falls right on a step is settled.
fn Completion.narrow(edit self, packs: Nat, is_enough: fn(Int, Int) -> Bool) -> (Int, Int) {
  largest = @missing.sum()
  var places = Int(192).ceil_div(@pack.total.magnitude.bit_length())
  var low = 0, high = certain
  loop {
    unit = @pack.total.pow(places)
    var sum = Bounds { low: Integer.from_int(0), high: Integer.from_int(0) }
    for size in 0..=largest {
      term = @term(size, packs, unit)
      is_even = size % 2 == 0
      sum = if is_even {
        Bounds { low: sum.low.add(term.low), high: sum.high.add(term.high) }
      } else {
        Bounds { low: sum.low.sub(term.high), high: sum.high.sub(term.low) }
      }

      if is_even or size == largest { high = min(high, in_steps(sum.high, unit)) }
      if not is_even or size == largest { low = max(low, in_steps(sum.low, unit)) }
      if size == 1 { high = min(high, most_given_shortfall(term, unit)) }
      if is_enough(low, high) { return (low, high) }

      is_lost_in_rounding = term.high.compare(sum.high.sub(sum.low)) <= 0
      if is_lost_in_rounding { break }
    }

    places *= 2
  }
}

// Bounds the chance by the expected number of stickers that are still missing after the packs. This
// settles the two ends, where the sum would need very many terms or very many places.
fn most_given_shortfall(shortfall: Bounds, unit: Integer) -> Steps {
  // Finding one sticker never makes another likelier, so the chance is at most e^-shortfall, and
  // e^-10 is less than a step.
  if shortfall.low.compare(unit.mul_int(10)) >= 0 { return 0 }
  if shortfall.high.is_zero() { certain } else { certain - 1 }
}

// Adds up, over the sets of this size, the chance that all the packs avoid the set.
fn Completion.term(edit self, size: Int, packs: Nat, unit: Integer) -> Bounds {
  while @by_size.size <= size { @by_size.push(@larger_sets(@by_size[@by_size.size - 1])) }

  var low = Integer.from_int(0), high = Integer.from_int(0)
  for sets in @by_size[size] {
    for_one_pack = divide(sets.ways.mul(unit), @pack.total, :floor)
    low = low.add(sets.count.mul(power(for_one_pack, packs, unit, :floor)))
    high = high.add(sets.count.mul(power(for_one_pack, packs, unit, :ceiling)))
  }

  Bounds { low, high }
}

// Adds one sticker to each kind of set. It's never of an earlier class, so no kind is made twice.
fn Completion.larger_sets(self, smaller: [Sets]) -> List<Sets> {
  var larger = List<Sets>()
  for sets in smaller {
    first = sets.avoided.find_last_where(count => count > 0) else 0
    for class in first..@missing.size {
      others = @missing[class] - sets.avoided[class]
      if others == 0 { continue }
      var avoided = copy sets.avoided
      avoided[class] += 1
      count = divide(sets.count.mul_int(others), Integer.from_int(avoided[class]), :floor)
      ways = @pack.count_ways_avoiding(avoided)
      larger.push(Sets { avoided, count, ways })
    }
  }

  larger
}

// Raises `base / unit` to a power, and returns the result times `unit`.
fn power(base: Integer, exponent: Nat, unit: Integer, rounding: Round) -> Integer {
  var product = unit
  for bit in reverse 0..exponent.bit_length() {
    product = divide(product.mul(product), unit, rounding)
    if exponent.has_bit(bit) { product = divide(product.mul(base), unit, rounding) }
  }

  product
}

// Converts a bound on a chance, which says no more if it's below zero or above one.
fn in_steps(bound: Integer, unit: Integer) -> Int {
  if bound.sign() < 0 { return 0 }
  if bound.compare(unit) > 0 { return certain }
  divide(bound.mul_int(certain), unit, :floor).to_int() else panic("it's at most `certain`")
}

fn divide(dividend: Integer, divisor: Integer, rounding: Round) -> Integer {
  dividend.div_rounded(divisor, rounding) else panic("the divisor is positive")
}
