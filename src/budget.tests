import ./advice { Prices }
import ./budget_model { FewPacks, Paid, cents }
import ./count_model { LargerSketch }
import ./model { Sketch, SmallPrice, Terms }
import ./rounding { exact_steps, is_rounded_down }
import ./sample_packs { plain_pack }

const usual_milestones: List<Steps> = [
  200, 1000, 2000, 5000, 10_000, 15_000, 18_000, 19_000, 19_800,
]

test "the best chance is the exact one, and only a certainty is certain" (
  sketch: Sketch,
  paid: Paid,
  packs: FewPacks,
  more: SmallPrice,
) {
  set_time_limit(120s)
  game = sketch.game()
  terms = paid.terms()
  amount = packs * terms.pack + more
  advisor = Advisor(game.pack(), terms.prices())
  found = rows(advisor, game.count_by_class(game.missing), [cents(amount)], [])
  exact = budget_model.exact_chance(
    game,
    terms,
    amount,
    (left, money) => budget_model.can_order(terms, left.size, money),
  )

  expect found.size == 1 and found[0].best == exact_steps(exact)
}

test "each column matches a plain model, at every amount" (sketch: LargerSketch, paid: Paid) {
  set_time_limit(120s)
  game = sketch.game()
  missing = sketch.missing()
  terms = paid.terms()
  advisor = Advisor(game.pack(), terms.prices())
  advised = budget_model.chances_by_amount(
    game,
    missing,
    terms,
    60,
    (state, _) => advisor.advise(state) is :order,
  )
  best = budget_model.chances_by_amount(
    game,
    missing,
    terms,
    60,
    (state, money) => budget_model.can_order(terms, state.sum(), money),
  )
  packs_alone = budget_model.chances_by_amount(game, missing, terms, 60, (_, _) => false)

  found = rows(advisor, missing, List.filled_by(61, at => cents(60 - at)), [])
  expect found.size == 61
  for amount, row in found {
    expect row.amount == cents(amount)
    expect is_rounded_down(row.advised, advised[amount]) and is_rounded_down(row.best, best[amount])
    expect is_rounded_down(row.packs_alone, packs_alone[amount])
  }
}

test "sharing the first packs changes no chance, in an album that takes many" {
  // Nothing can be ordered for dozens of packs, because of the limit or of the price.
  set_time_limit(120s)
  terms = each(
    Terms { pack: 1, single: 1, limit: 5 },
    Terms { pack: 1, single: 5, limit: 9 },
    Terms { pack: 2, single: 8, limit: 9 },
  )
  game = model.Game.empty([40, 3], [[9, 1]], false)
  missing = [40, 3]
  advisor = Advisor(game.pack(), terms.prices())
  advised = budget_model.chances_by_amount(
    game,
    missing,
    terms,
    240,
    (state, _) => advisor.advise(state) is :order,
  )
  best = budget_model.chances_by_amount(
    game,
    missing,
    terms,
    240,
    (state, money) => budget_model.can_order(terms, state.sum(), money),
  )
  for largest in [20, 70, 100, 130, 240] {
    amounts = [largest - 15, largest - 4, largest]
    for at, row in rows(advisor, missing, amounts.map(amount => cents(amount)), []) {
      expect is_rounded_down(row.advised, advised[amounts[at]])
        and is_rounded_down(row.best, best[amounts[at]])
    }
  }
}

test "however much is left out, a row is either right or in doubt" (
  sketch: LargerSketch,
  paid: Paid,
  amount: u8,
) {
  set_time_limit(120s)
  missing = sketch.missing()
  advisor = Advisor(sketch.game().pack(), paid.terms().prices())
  var opener = Opener(advisor.pack, missing)
  budgets = [cents(amount)]
  targets = [usual_milestones[Int(amount) % 9]]
  exact = find_rows(advisor, missing, budgets, targets, edit opener, :thorough)
  for cutoff in [1e-2, 1e-4, 1e-6, 1e-7, 1e-9] {
    found = find_rows(
      advisor,
      missing,
      budgets,
      targets,
      edit opener,
      :quick(cutoff),
    ) catch InDoubt(_) {
      continue
    }

    expect found == exact
  }
}

test "rows that the first cutoff leaves in doubt are worked out again" {
  // One more pack adds less to the chance than the first cutoff leaves out.
  advisor = Advisor(plain_pack(10_000_000_000_000, 1, no_duplicates: false), Prices {
    pack: 0.01,
    single: 0.01,
    limit: 0,
  })

  var opener = Opener(advisor.pack, [100])
  expect find_rows(advisor, [100], [], [10_000], edit opener, first_attempt) fails InDoubt {}
  found = rows(advisor, [100], [], [10_000])
  expect found == reconciled(find_rows(advisor, [100], [], [10_000], edit opener, :thorough))
}

test "with nothing to order, all three columns are the exact chance by packs" {
  // The last two stickers are each in one pack out of `stickers`.
  stickers = each(2, 3, 670, 1_000_000)
  pack = plain_pack(stickers, 1, no_duplicates: false)
  advisor = Advisor(pack, Prices { pack: 0.01, single: 0.01, limit: 0 })
  found = rows(advisor, [2], [], usual_milestones)
  var completion = Completion(pack, [2])
  amounts = in_order(usual_milestones.map(target => completion.packs_for(target)))
  expect found.map(row => row.amount) == amounts
  expect found.all(row => row.advised == row.packs_alone and row.best == row.packs_alone)
}

test "a chance that was rounded to the wrong side of a step is raised to it" {
  found = reconciled([
    Row { amount: cents(1), advised: 625, best: 624, packs_alone: 0 },
    Row { amount: cents(2), advised: 624, best: 624, packs_alone: 0 },
    Row { amount: cents(3), advised: 700, best: 874, packs_alone: 875 },
  ])

  expect found.map(row => (row.advised, row.best)) == [(625, 625), (625, 625), (700, 875)]
}
