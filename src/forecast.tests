import ./count_model { LargerSketch }
import ./model { Game, Sketch, Terms }
import ./rounding { is_close }
import ./sample_packs { plain_pack }

test "the costs match exact fractions for every plan" (sketch: Sketch, terms: Terms) {
  set_time_limit(120s)
  game = sketch.game()
  found = forecast(Advisor(game.pack(), terms.prices()), game.count_by_class(game.missing))

  costs = game.costs(terms)
  expect is_close(found.advised.cost(terms.prices()), costs[game.missing].lowest().to_float())

  var after_a_pack = F64(terms.pack)
  for left, chance in model.after_pack(game.possible_packs(), game.missing) {
    after_a_pack += chance.times(costs[left].lowest()).to_float()
  }

  expect is_close(found.after_a_pack.cost(terms.prices()), after_a_pack)

  packs_alone = game.costs(Terms { pack: 1, single: 0, limit: 0 })[game.missing].lowest()
  expect is_close(found.advised.packs_alone, packs_alone.to_float())
}

test "the costs match a plain model in larger albums" (sketch: LargerSketch, terms: Terms) {
  set_time_limit(120s)
  game = sketch.game()
  missing = sketch.missing()
  found = forecast(Advisor(game.pack(), terms.prices()), missing)
  costs = count_model.lowest_costs(game, missing, F64(terms.pack), F64(terms.single), terms.limit)
  expect is_close(found.advised.cost(terms.prices()), costs[missing])

  packs_alone = count_model.lowest_costs(game, missing, 1.0, 0.0, 0)[missing]
  expect is_close(found.advised.packs_alone, packs_alone)
}

test "packs of one sticker follow the coupon collector's formula" {
  prices = Prices { pack: 0.20, single: 0.25, limit: 50 }
  found = forecast(Advisor(plain_pack(682, 1, no_duplicates: false), prices), [682]).advised

  // With m missing, the next new sticker takes 682 / m packs on average.
  waits = List.filled_by(682, owned => 682.0 / F64(682 - owned))
  expect is_close(found.packs_alone, waits.sum())
  expect is_close(found.packs, waits[..682 - 50].sum())
  expect is_close(found.singles, 50.0)
}

test "leaving out unlikely states loses nothing, in an album that has many" {
  // The weights make every sticker as likely, so the classes change nothing.
  set_time_limit(120s)
  prices = Prices { pack: 1.00, single: 1.50, limit: 30 }
  split = Game.empty([60, 50, 10], List.filled(3, [6, 5, 1]), false).pack()
  found = forecast(Advisor(split, prices), [60, 50, 10]).advised
  whole = forecast(Advisor(plain_pack(120, 3, no_duplicates: false), prices), [120]).advised
  expect is_close(found.packs, whole.packs) and is_close(found.singles, whole.singles)
  expect is_close(found.packs_alone, whole.packs_alone)
}

expect count_states([2, 0, 9]) == 30
expect count_states(List.filled(each(8, 20), 99)) is none
