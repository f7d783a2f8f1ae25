// The chances of finishing the album for some amount or less. Amounts are in cents.
//
// What an amount pays for, and whether it's certain to be enough, are decided in whole numbers.
// Other chances are in floating point.
import big { Nat }
import ./advice { Advisor, Prices }
import ./completion { Steps, certain }
import ./opener { Opener }
import ./pack { Pack }
import ./spending
import ./spread { Leg, Spread }

// All that's bought to finish the album.
data Purchase { packs: u64, singles: Int }

fn Purchase.is_within(self, prices: Prices, amount: Nat) -> Bool {
  claim result == spending.is_allowed(prices, amount, @packs, @singles)

  spending.most_packs(prices, amount, @singles) is some(most)
    and most.compare(Nat.from_u64(@packs)) >= 0
}

// Returns what's missing after the unluckiest pack of each mix. Further packs may all be the same
// as the first, so nothing is certain after them that isn't certain after one.
fn unluckiest_states(pack: Pack, missing: [Int]) -> List<List<Int>> {
  pack.mixes.map(mix => List.filled_by(missing.size, class => {
    drawn = mix.classes.count(each => each == class)
    different = if pack.stock.no_duplicates { drawn } else { min(drawn, 1) }
    min(missing[class], pack.stock.sizes[class] - different)
  }))
}

fn one_unlucky_pack(pack: Pack, missing: [Int]) -> Purchase {
  singles = unluckiest_states(pack, missing).map(state => state.sum()).max()
  Purchase { packs: 1, singles: singles else panic("a pack has a mix") }
}

// Rounds down a chance that isn't a certainty. One that's right on a step, such as a half, may have
// come out a little under it.
fn to_steps(chance: F64) -> Steps {
  steps = ((chance + 1e-13) * F64(certain)).to_int(0, certain) else panic("a chance is from 0 to 1")
  min(steps, certain - 1)
}

// How following the advice turns out. `at_worst` is none if there's no end to what it may cost.
type Advised { prices: Prices, at_worst: Purchase?, legs: List<Leg> }

fn Advised.new(advisor: Advisor, missing: [Int], edit opener: Opener) -> Advised {
  prices = advisor.prices
  if advisor.advise(missing) is :order {
    return Advised { prices, at_worst: Purchase { packs: 0, singles: missing.sum() }, legs: [] }
  }

  always_ends =
    unluckiest_states(advisor.pack, missing).all(state => advisor.advise(state) is :order)
  var spread = Spread(opener)
  Advised {
    prices,
    at_worst: if always_ends { one_unlucky_pack(advisor.pack, missing) } else { none },
    legs: spread.buy(edit opener, none, state => advisor.advise(state) is :order),
  }
}

fn Advised.chance(self, amount: Nat) -> Steps {
  if @at_worst is some(purchase) and purchase.is_within(@prices, amount) { return certain }
  var chance = 0.0
  for leg in @legs {
    chance += leg.chance_of_ordering(singles => spending.most_packs(@prices, amount, singles))
  }

  to_steps(chance)
}

// Returns the least amount that gives at least this chance.
fn Advised.amount_for(self, target: Steps) -> Nat {
  require target < certain

  if @chance(Nat.zero()) >= target { return Nat.zero() }
  cent = Nat.from_u64(1)
  var too_little = Nat.zero(), enough = cent
  while @chance(enough) < target { (too_little, enough) = (enough, enough.shl(1)) }
  while too_little.add(cent) != enough {
    middle = too_little.add(enough).shr(1)
    if @chance(middle) >= target { enough = middle } else { too_little = middle }
  }

  enough
}
