// The best chance of finishing for an amount, which is by ordering as soon as the limit and the
// money allow.
import big { Nat }
import ../advice { Advisor, Prices }
import ../completion { Steps, certain }
import ../rising { Rising }
import ../states/opener { Opener }
import ../states/spread { Spread }
import ./certainty { can_be_certain }
import ./estimate { Attempt, Estimate }
import ./spending

// Returns the chance for each amount. `start` may have had packs already, if nothing could be
// ordered after them.
//
// The amounts are worked out together, so that the packs which they'd all buy in the same way are
// opened only once. A pack can't be taken back, which is why the amounts have to rise.
pub fn chances(
  advisor: Advisor,
  missing: [Int],
  amounts: Rising,
  take start: Spread,
  edit opener: Opener,
  attempt: Attempt,
) -> List<Steps> {
  prices = advisor.prices
  uncertain =
    amounts[..amounts.partition_point(amount => not can_be_certain(advisor, missing, amount))]
  largest = uncertain.last() else return List.filled(amounts.size, certain)

  var shared = until_affordable(start, prices, largest, edit opener), found = List<Steps>()
  for amount in uncertain {
    // Every larger amount also pays for a full order after each of these packs.
    if spending.most_packs(prices, amount, prices.limit) is some(packs) {
      _ = shared.buy(edit opener, packs, state => state.sum() <= prices.limit)
    }

    own = until_spent(shared.fork(), prices, amount, edit opener)
    found.push(Estimate { chance: own.ordered, doubt: attempt.doubt(own) }.steps())
  }

  found.grow_to(amounts.size, certain)
  found
}

// Buys the packs after which this amount wouldn't pay for the rest, and so no smaller one would. It
// stops short of those that a full order could follow.
fn until_affordable(
  take spread: Spread,
  prices: Prices,
  amount: Nat,
  edit opener: Opener,
) -> Spread {
  while spending.next_stretch(prices, amount, spread.packs) is some(stretch)
      and stretch.singles != prices.limit {
    goes_on = spread.buy_short_of_orders(
      edit opener,
      stretch.until,
      state => state.sum() <= stretch.singles,
    )
    if not goes_on { break }
  }

  spread
}

// Buys packs until the amount is spent, and orders the rest as soon as what's left of it allows.
fn until_spent(take spread: Spread, prices: Prices, amount: Nat, edit opener: Opener) -> Spread {
  while not spread.is_settled()
      and spending.next_stretch(prices, amount, spread.packs) is some(stretch) {
    _ = spread.buy(edit opener, stretch.until, state => state.sum() <= stretch.singles)
  }

  spread
}
