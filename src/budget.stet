// The chances of finishing the album for some amount or less. Amounts are in cents.
//
// What an amount pays for, and whether it's certain to be enough, are decided in whole numbers.
// Other chances are in floating point.
import big { Nat }
import ./advice { Advisor, Prices }
import ./budget/estimate { Attempt, Estimate, InDoubt }
import ./completion { Completion, Steps, certain }
import ./pack { Pack }
import ./rising { in_order }
import ./spending
import ./states/opener { Opener }
import ./states/spread { Leg, Spread }

// The chance with this amount by following the advice, by the best way of buying, and by never
// ordering.
pub data Row { amount: Nat, advised: Steps, best: Steps, packs_alone: Steps }

// Returns a row for each budget, and for the least amount at which following the advice reaches
// each milestone.
pub fn rows(advisor: Advisor, missing: [Int], budgets: [Nat], milestones: [Steps]) -> List<Row> {
  require advisor.pack.could_miss(missing)
  claim if succeeds { are_consistent(result) }

  prices = advisor.prices
  if prices.pack == 0 {
    return in_order(budgets + [Nat.zero()])
      .map(amount => Row { amount, advised: certain, best: certain, packs_alone: certain })
  }

  var opener = Opener(advisor.pack, missing)
  found = find_rows(
    advisor,
    missing,
    budgets,
    milestones,
    edit opener,
    first_attempt,
  ) catch InDoubt(_) {
    find_rows(advisor, missing, budgets, milestones, edit opener, :thorough) catch InDoubt(_) {
      panic("a thorough attempt has no doubt")
    }
  }

  reconciled(found)
}

// Leaving out the states that are less likely than this takes about half the time, and seldom
// leaves a row in doubt.
const first_attempt = Attempt.quick(1e-15)

fn find_rows(
  advisor: Advisor,
  missing: [Int],
  budgets: [Nat],
  milestones: [Steps],
  edit opener: Opener,
  attempt: Attempt,
) -> List<Row> {
  // Every way of buying starts with the packs after which too many are missing to order.
  limit = advisor.prices.limit
  var shared = Spread(opener, attempt.cutoff())
  if missing.sum() > limit {
    _ = shared.buy_short_of_orders(edit opener, none, state => state.sum() <= limit)
  }

  advised = Advised(advisor, missing, shared, edit opener, attempt)
  amounts = in_order(budgets + milestones.map(target => advised.amount_for(target)))
  if amounts.last_where(amount => not can_be_certain(advisor, missing, amount)) is some(largest) {
    buy_while_too_dear(advisor.prices, largest, edit shared, edit opener)
  }

  var completion = Completion(advisor.pack, missing), found = List<Row>()
  for amount in amounts {
    packs =
      spending.most_packs(advisor.prices, amount, 0) else panic("ordering nothing costs nothing")
    found.push(Row {
      amount,
      advised: advised.chance(amount),
      best: best_chance(advisor, missing, amount, edit shared, edit opener, attempt),
      packs_alone: completion.chance(packs),
    })
  }

  found
}

// Whether the best chance is never below either of the others, and no column falls.
pub spec fn are_consistent(found: [Row]) -> Bool {
  every at, row in found {
    row.best >= row.advised
      and row.best >= row.packs_alone
      and (at == 0
        or (row.advised >= found[at - 1].advised
          and row.best >= found[at - 1].best
          and row.packs_alone >= found[at - 1].packs_alone))
  }
}

// Two chances that are equal, or very nearly, may have been rounded to opposite sides of a step.
// This raises the one that can't really be the lower.
fn reconciled(found: [Row]) -> List<Row> {
  claim are_consistent(result)

  var raised = List<Row>(), last = Row { amount: Nat.zero(), advised: 0, best: 0, packs_alone: 0 }
  for row in found {
    advised = at_least(row.advised, last.advised)
    packs_alone = at_least(row.packs_alone, last.packs_alone)
    best = at_least(row.best, max(last.best, max(advised, packs_alone)))
    last = Row { amount: row.amount, advised, best, packs_alone }
    raised.push(last)
  }

  raised
}

fn at_least(chance: Steps, floor: Steps) -> Steps {
  if chance < floor - 1 { panic("rounding errors are far less than a step") }
  max(chance, floor)
}

// All that's bought to finish the album.
data Purchase { packs: u64, singles: Int }

fn Purchase.is_within(self, prices: Prices, amount: Nat) -> Bool {
  claim result == spending.is_allowed(prices, amount, @packs, @singles)

  spending.most_packs(prices, amount, @singles) is some(most)
    and most.compare(Nat.from_u64(@packs)) >= 0
}

// Returns what's missing after the unluckiest pack of each mix. Further packs may all be the same
// as the first, so nothing is certain after them that isn't certain after one.
fn unluckiest_states(pack: Pack, missing: [Int]) -> List<List<Int>> {
  pack.mixes.map(mix => List.filled_by(missing.size, class => {
    drawn = mix.classes.count(each => each == class)
    different = if pack.stock.no_duplicates { drawn } else { min(drawn, 1) }
    min(missing[class], pack.stock.sizes[class] - different)
  }))
}

fn one_unlucky_pack(pack: Pack, missing: [Int]) -> Purchase {
  singles = unluckiest_states(pack, missing).map(state => state.sum()).max()
  Purchase { packs: 1, singles: singles else panic("a pack has a mix") }
}

// How following the advice turns out. `at_worst` is none if there's no end to what it may cost.
type Advised { prices: Prices, at_worst: Purchase?, legs: List<Leg>, doubt: F64 }

// `start` may have had packs already, if the advice was to buy them all.
fn Advised.new(
  advisor: Advisor,
  missing: [Int],
  start: Spread,
  edit opener: Opener,
  attempt: Attempt,
) -> Advised {
  prices = advisor.prices
  if advisor.advise(missing) is :order {
    return Advised {
      prices,
      at_worst: Purchase { packs: 0, singles: missing.sum() },
      legs: [],
      doubt: 0.0,
    }
  }

  always_ends =
    unluckiest_states(advisor.pack, missing).all(state => advisor.advise(state) is :order)
  var spread = start.fork()
  legs = spread.buy(edit opener, none, state => advisor.advise(state) is :order)
  Advised {
    prices,
    at_worst: if always_ends { one_unlucky_pack(advisor.pack, missing) } else { none },
    legs,
    doubt: attempt.doubt(spread),
  }
}

fn Advised.chance(self, amount: Nat) -> Steps {
  if @is_certain(amount) { certain } else { @estimate(amount).steps() }
}

fn Advised.is_certain(self, amount: Nat) -> Bool {
  @at_worst is some(purchase) and purchase.is_within(@prices, amount)
}

fn Advised.estimate(self, amount: Nat) -> Estimate {
  var chance = 0.0
  for leg in @legs {
    chance += leg.chance_of_ordering(singles => spending.most_packs(@prices, amount, singles))
  }

  Estimate { chance, doubt: @doubt }
}

// Returns the least amount that gives at least this chance.
fn Advised.amount_for(self, target: Steps) -> Nat {
  require target < certain

  if @reaches(Nat.zero(), target) { return Nat.zero() }
  cent = Nat.from_u64(1)
  var too_little = Nat.zero(), enough = cent
  while not @reaches(enough, target) { (too_little, enough) = (enough, enough.shl(1)) }
  while too_little.add(cent) != enough {
    middle = too_little.add(enough).shr(1)
    if @reaches(middle, target) { enough = middle } else { too_little = middle }
  }

  enough
}

fn Advised.reaches(self, amount: Nat, target: Steps) -> Bool {
  @is_certain(amount) or @estimate(amount).reaches(target)
}

// Buys the packs after which this amount wouldn't pay for the rest, and so no smaller one would.
fn buy_while_too_dear(prices: Prices, amount: Nat, edit shared: Spread, edit opener: Opener) {
  while spending.next_stretch(prices, amount, shared.packs) is some(stretch) {
    // The packs that a full order could follow are shared anyway, in `best_chance`.
    if stretch.singles == prices.limit { return }
    if not shared.buy_short_of_orders(
      edit opener,
      stretch.until,
      state => state.sum() <= stretch.singles,
    ) {
      return
    }
  }
}

// Whether some way of buying is certain to finish for this amount.
fn can_be_certain(advisor: Advisor, missing: [Int], amount: Nat) -> Bool {
  sure_ways = [
    Purchase { packs: 0, singles: missing.sum() },
    one_unlucky_pack(advisor.pack, missing),
  ]
  sure_ways.any(purchase => purchase.is_within(advisor.prices, amount))
}

// Returns the chance by ordering as soon as the limit and the money allow.
//
// That's the same for every amount, for as long as it would pay for a full order. `shared` has
// those packs, so it has to be given the amounts from the smallest up. It may also be further on,
// if this amount couldn't have ordered yet.
fn best_chance(
  advisor: Advisor,
  missing: [Int],
  amount: Nat,
  edit shared: Spread,
  edit opener: Opener,
  attempt: Attempt,
) -> Steps {
  if can_be_certain(advisor, missing, amount) { return certain }

  prices = advisor.prices
  if spending.most_packs(prices, amount, prices.limit) is some(packs) {
    _ = shared.buy(edit opener, packs, state => state.sum() <= prices.limit)
  }

  var own = shared.fork()
  while not own.is_settled() and spending.next_stretch(prices, amount, own.packs) is some(stretch) {
    _ = own.buy(edit opener, stretch.until, state => state.sum() <= stretch.singles)
  }

  Estimate { chance: own.ordered, doubt: attempt.doubt(own) }.steps()
}
