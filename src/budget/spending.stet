// What a budget pays for, in whole numbers. A budget is in cents, and may be of any size.
import big { Nat }
import ../advice { Prices }

// Whether one may finish with these packs and singles, for this amount or less.
pub spec fn is_allowed(prices: Prices, budget: Nat, packs: Int, singles: Int) -> Bool {
  singles <= prices.limit
    and packs * prices.pack.units + singles * prices.single.units <= budget.value()
}

// Returns the most packs that can be bought before ordering these singles, or none if they can't be
// ordered even at once.
pub fn most_packs(prices: Prices, budget: Nat, singles: Int) -> Nat? {
  require prices.pack > 0, singles >= 0
  claim every packs: Int {
    if packs >= 0 {
      is_allowed(prices, budget, packs, singles) == (result is some(most) and packs <= most.value())
    }
  }

  if singles > prices.limit { return none }
  left = try budget.checked_sub(to_nat(singles).mul(to_nat(prices.single.units)))
  divide(left, prices.pack.units)
}

// A run of packs, up to `until` in all, after each of which up to so many `singles` can be ordered.
pub data Stretch { until: Nat, singles: Int }

// Returns the stretch that follows the packs that have been `bought`, or none if another pack would
// go over the budget.
pub fn next_stretch(prices: Prices, budget: Nat, bought: Nat) -> Stretch? {
  require prices.pack > 0
  claim (result is not none) == is_allowed(prices, budget, bought.value() + 1, 0)
  claim if result is some(stretch) {
    stretch.until.value() > bought.value() and stretch.singles >= 0
  }

  // After each of its packs, it offers all that the limit and the money allow, and nothing more.
  claim if result is some(stretch) {
    every packs in bought.value() + 1..=stretch.until.value() {
      every singles: Int {
        is_allowed(prices, budget, packs, singles) == (singles <= stretch.singles)
      }
    }
  }

  left = try budget.checked_sub(bought.add(to_nat(1)).mul(to_nat(prices.pack.units)))
  singles = most_singles(prices, left)
  until = most_packs(prices, budget, singles) else panic("what's left pays for the singles")
  Stretch { until, singles }
}

// Returns the most singles that the limit and this money allow.
fn most_singles(prices: Prices, money: Nat) -> Int {
  claim result >= 0
  claim every singles: Int { is_allowed(prices, money, 0, singles) == (singles <= result) }

  if prices.single == 0 { return prices.limit }
  paid_for = divide(money, prices.single.units).to_integer().to_int() else return prices.limit
  min(paid_for, prices.limit)
}

fn divide(money: Nat, price: Int) -> Nat {
  require price > 0
  claim every count: Int {
    (count * price <= money.value()) == (count <= result.value())
  }

  (money.div_rem(to_nat(price)) else panic("the price isn't 0")).quotient
}

fn to_nat(count: Int) -> Nat {
  require count >= 0
  claim result.value() == count

  Nat.from_u64(u64(count))
}
