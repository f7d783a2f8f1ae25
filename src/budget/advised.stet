// The chance of finishing for an amount by following the advice, whatever that then costs.
import big { Nat }
import ../advice { Advisor, Prices }
import ../completion { Steps, certain }
import ../states/opener { Opener }
import ../states/spread { Leg, Spread }
import ./certainty { Purchase, one_unlucky_pack, unluckiest_states }
import ./estimate { Attempt, Estimate }
import ./spending

// How following the advice turns out. `at_worst` is none if there's no end to what it may cost.
pub type Advised { prices: Prices, at_worst: Purchase?, legs: List<Leg>, doubt: F64 }

// `start` may have had packs already, if the advice was to buy them all.
pub fn Advised.new(
  advisor: Advisor,
  missing: [Int],
  start: Spread,
  edit opener: Opener,
  attempt: Attempt,
) -> Advised {
  prices = advisor.prices
  if advisor.advise(missing) is :order {
    return Advised {
      prices,
      at_worst: Purchase { packs: 0, singles: missing.sum() },
      legs: [],
      doubt: 0.0,
    }
  }

  always_ends =
    unluckiest_states(advisor.pack, missing).all(state => advisor.advise(state) is :order)
  var spread = start.fork()
  legs = spread.buy(edit opener, none, state => advisor.advise(state) is :order)
  Advised {
    prices,
    at_worst: if always_ends { one_unlucky_pack(advisor.pack, missing) } else { none },
    legs,
    doubt: attempt.doubt(spread),
  }
}

pub fn Advised.chance(self, amount: Nat) -> Steps {
  if @is_certain(amount) { certain } else { @estimate(amount).steps() }
}

fn Advised.is_certain(self, amount: Nat) -> Bool {
  @at_worst is some(purchase) and purchase.is_within(@prices, amount)
}

fn Advised.estimate(self, amount: Nat) -> Estimate {
  var chance = 0.0
  for leg in @legs {
    chance += leg.chance_of_ordering(singles => spending.most_packs(@prices, amount, singles))
  }

  Estimate { chance, doubt: @doubt }
}

// Returns the least amount that gives at least this chance.
pub fn Advised.amount_for(self, target: Steps) -> Nat {
  require target < certain

  if @reaches(Nat.zero(), target) { return Nat.zero() }
  cent = Nat.from_u64(1)
  var too_little = Nat.zero(), enough = cent
  while not @reaches(enough, target) { (too_little, enough) = (enough, enough.shl(1)) }
  while too_little.add(cent) != enough {
    middle = too_little.add(enough).shr(1)
    if @reaches(middle, target) { enough = middle } else { too_little = middle }
  }

  enough
}

fn Advised.reaches(self, amount: Nat, target: Steps) -> Bool {
  @is_certain(amount) or @estimate(amount).reaches(target)
}
