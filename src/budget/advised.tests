import ../budget_model { FewPacks, Paid, cents }
import ../count_model { LargerSketch }
import ../model { Sketch, SmallPrice }
import ../rounding { exact_steps, is_rounded_down }

fn advised_for(advisor: Advisor, missing: [Int]) -> Advised {
  var opener = Opener(advisor.pack, missing)
  Advised(advisor, missing, Spread(opener, Attempt.thorough.cutoff()), edit opener, :thorough)
}

test "the advice's chance is the exact one, and only a certainty is certain" (
  sketch: Sketch,
  paid: Paid,
  packs: FewPacks,
  more: SmallPrice,
) {
  set_time_limit(120s)
  game = sketch.game()
  terms = paid.terms()
  costs = game.costs(terms)
  advised = advised_for(Advisor(game.pack(), terms.prices()), game.count_by_class(game.missing))
  amount = packs * terms.pack + more
  exact = budget_model.exact_chance(game, terms, amount, (left, _) => costs[left].says_order())
  expect advised.chance(cents(amount)) == exact_steps(exact)
}

test "the advice's chances and least amounts match a plain model" (
  sketch: LargerSketch,
  paid: Paid,
) {
  set_time_limit(120s)
  game = sketch.game()
  missing = sketch.missing()
  advisor = Advisor(game.pack(), paid.terms().prices())
  advised = advised_for(advisor, missing)
  chances = budget_model.chances_by_amount(
    game,
    missing,
    paid.terms(),
    100,
    (state, _) => advisor.advise(state) is :order,
  )

  for amount, chance in chances {
    expect is_rounded_down(advised.chance(cents(amount)), chance)
  }

  for target in [200, 10_000, 19_800] {
    least = advised.amount_for(target)
    for amount, chance in chances {
      excess = chance - F64(target) / F64(certain)
      expect excess.abs() < 1e-9 or (excess > 0.0) == (cents(amount).compare(least) >= 0)
    }
  }
}
