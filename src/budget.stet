// The table of the chances of finishing the album for some amount or less. Amounts are in cents.
//
// In budget/, spending and certainty decide in whole numbers what an amount pays for, and whether
// it's sure to be enough. advised and best each work out a column in floating point, and estimate
// decides whether such a chance can be shown. The column for never ordering is completion's.
import big { Nat }
import ./advice { Advisor }
import ./budget/advised { Advised }
import ./budget/best
import ./budget/estimate { Attempt, InDoubt }
import ./budget/spending
import ./completion { Completion, Steps, certain }
import ./rising { in_order }
import ./states/opener { Opener }
import ./states/spread { Spread }

// The chance with this amount by following the advice, by the best way of buying, and by never
// ordering.
pub data Row { amount: Nat, advised: Steps, best: Steps, packs_alone: Steps }

// Returns a row for each budget, and for the least amount at which following the advice reaches
// each milestone.
pub fn rows(advisor: Advisor, missing: [Int], budgets: [Nat], milestones: [Steps]) -> List<Row> {
  require advisor.pack.could_miss(missing)
  claim if succeeds { are_consistent(result) }

  prices = advisor.prices
  if prices.pack == 0 {
    return in_order(budgets + [Nat.zero()])
      .map(amount => Row { amount, advised: certain, best: certain, packs_alone: certain })
  }

  var opener = Opener(advisor.pack, missing)
  found = find_rows(
    advisor,
    missing,
    budgets,
    milestones,
    edit opener,
    first_attempt,
  ) catch InDoubt(_) {
    find_rows(advisor, missing, budgets, milestones, edit opener, :thorough) catch InDoubt(_) {
      panic("a thorough attempt has no doubt")
    }
  }

  reconciled(found)
}

// Leaving out the states that are less likely than this takes about half the time, and seldom
// leaves a row in doubt.
const first_attempt = Attempt.quick(1e-15)

fn find_rows(
  advisor: Advisor,
  missing: [Int],
  budgets: [Nat],
  milestones: [Steps],
  edit opener: Opener,
  attempt: Attempt,
) -> List<Row> {
  start = first_packs(advisor.prices.limit, missing, edit opener, attempt)
  by_advice = Advised(advisor, missing, start, edit opener, attempt)
  amounts = in_order(budgets + milestones.map(target => by_advice.amount_for(target)))
  advised_chances = amounts.map(amount => by_advice.chance(amount))
  best_chances = best.chances(advisor, missing, amounts, start, edit opener, attempt)

  var completion = Completion(advisor.pack, missing), found = List<Row>()
  for at, amount in amounts {
    packs =
      spending.most_packs(advisor.prices, amount, 0) else panic("ordering nothing costs nothing")
    found.push(Row {
      amount,
      advised: advised_chances[at],
      best: best_chances[at],
      packs_alone: completion.chance(packs),
    })
  }

  found
}

// Every way of buying starts with these packs, after which too many are missing to order.
fn first_packs(limit: Int, missing: [Int], edit opener: Opener, attempt: Attempt) -> Spread {
  var start = Spread(opener, attempt.cutoff())
  if missing.sum() > limit {
    _ = start.buy_short_of_orders(edit opener, none, state => state.sum() <= limit)
  }

  start
}

// Whether the best chance is never below either of the others, and no column falls.
pub spec fn are_consistent(found: [Row]) -> Bool {
  every at, row in found {
    row.best >= row.advised
      and row.best >= row.packs_alone
      and (at == 0
        or (row.advised >= found[at - 1].advised
          and row.best >= found[at - 1].best
          and row.packs_alone >= found[at - 1].packs_alone))
  }
}

// Two chances that are equal, or very nearly, may have been rounded to opposite sides of a step.
// This raises the one that can't really be the lower.
fn reconciled(found: [Row]) -> List<Row> {
  claim are_consistent(result)

  var raised = List<Row>(), last = Row { amount: Nat.zero(), advised: 0, best: 0, packs_alone: 0 }
  for row in found {
    advised = at_least(row.advised, last.advised)
    packs_alone = at_least(row.packs_alone, last.packs_alone)
    best = at_least(row.best, max(last.best, max(advised, packs_alone)))
    last = Row { amount: row.amount, advised, best, packs_alone }
    raised.push(last)
  }

  raised
}

fn at_least(chance: Steps, floor: Steps) -> Steps {
  if chance < floor - 1 { panic("rounding errors are far less than a step") }
  max(chance, floor)
}
