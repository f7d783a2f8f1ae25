import ./model { Sketch, Terms }
import ./sample_packs { plain_pack }

fn one_class(stickers: Size, per_pack: Size, prices: Prices) -> Advisor {
  Advisor(plain_pack(stickers, per_pack, no_duplicates: true), prices)
}

test "the advice is the cheaper choice, when every plan is costed" (sketch: Sketch, terms: Terms) {
  game = sketch.game()
  advisor = Advisor(game.pack(), terms.prices())
  for missing, costs in game.costs(terms) {
    expect (advisor.advise(game.count_by_class(missing)) is :order) == costs.says_order()
  }
}

test "the limit holds however cheap ordering is" {
  advisor = one_class(682, 5, Prices { pack: 1.00, single: each(0.00, 0.25), limit: 50 })
  expect advisor.advise([51]) == :buy
  expect advisor.advise([50]) == :order
}

test "a tie goes to ordering" {
  // With 40 missing, a pack has 2 new stickers on average, which are worth just what it costs.
  advisor = one_class(100, 5, Prices { pack: 1.00, single: 0.50, limit: 100 })
  expect advisor.advise([41]) == :buy
  expect advisor.advise([40]) == :order
}

test "the largest prices don't overflow" {
  most = Money.units(Int.max_value())
  advisor = one_class(100, 5, Prices { pack: most, single: most, limit: Int.max_value() })
  expect advisor.advise([21]) == :buy
  expect advisor.advise([20]) == :order
}
