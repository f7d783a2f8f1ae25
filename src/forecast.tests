import ./count_model { LargerSketch }
import ./model { Sketch, Terms, plain_pack }

fn is_close(found: F64, exact: F64) -> Bool { (found - exact).abs() <= exact * 1e-12 }

test "the costs match exact fractions for every plan" (sketch: Sketch, terms: Terms) {
  set_time_limit(120s)
  game = sketch.game()
  found = forecast(Advisor(game.pack(), terms.prices()), game.count_by_class(game.missing))

  costs = game.costs(terms)
  expect is_close(found.advised.cost(terms.prices()), costs[game.missing].lowest().to_float())

  var after_a_pack = F64(terms.pack)
  for left, chance in model.after_pack(game.possible_packs(), game.missing) {
    after_a_pack += chance.times(costs[left].lowest()).to_float()
  }

  expect is_close(found.after_a_pack.cost(terms.prices()), after_a_pack)

  packs_alone = game.costs(Terms { pack: 1, single: 0, limit: 0 })[game.missing].lowest()
  expect is_close(found.advised.packs_alone, packs_alone.to_float())
}

test "the odds in floating point are the pack's, in every state" (sketch: LargerSketch) {
  set_time_limit(120s)
  game = sketch.game()
  missing = sketch.missing()

  // With these in place of outlooks, `gained` is an average over where the pack leads.
  var solver = Solver(game.pack(), missing)
  loop {
    var stays = 0.0, moves = 0.0, marks = 0.0
    for left, chance in count_model.after_pack(game, solver.state) {
      if left == solver.state {
        stays += chance
        continue
      }

      moves += chance
      marks += chance * mark(left)
    }

    next = solver.next_pack()
    expect is_close(next.adds_none, stays) and is_close(next.adds_some, moves)
    expect is_close(next.gained.packs, moves) and is_close(next.gained.singles, marks)
    if solver.state == missing { break }
    solver.advance(Outlook { packs: 1.0, singles: mark(solver.state) })
  }
}

// Returns a different number for each state.
fn mark(state: [Int]) -> F64 {
  var number = 1.0
  for count in state { number = number * 20.0 + F64(count) }
  number
}

test "the costs match a plain model in larger albums" (sketch: LargerSketch, terms: Terms) {
  set_time_limit(120s)
  game = sketch.game()
  missing = sketch.missing()
  found = forecast(Advisor(game.pack(), terms.prices()), missing)
  costs = count_model.lowest_costs(game, missing, F64(terms.pack), F64(terms.single), terms.limit)
  expect is_close(found.advised.cost(terms.prices()), costs[missing])
}

test "packs of one sticker follow the coupon collector's formula" {
  prices = Prices { pack: 0.20, single: 0.25, limit: 50 }
  found = forecast(Advisor(plain_pack(682, 1, no_duplicates: false), prices), [682]).advised

  // With m missing, the next new sticker takes 682 / m packs on average.
  waits = List.filled_by(682, owned => 682.0 / F64(682 - owned))
  expect is_close(found.packs_alone, waits.sum())
  expect is_close(found.packs, waits[..682 - 50].sum())
  expect is_close(found.singles, 50.0)
}

test "the memory that's counted covers the solver's tables" (sketch: LargerSketch) {
  pack = sketch.game().pack()
  solver = Solver(pack, sketch.missing())
  gains = solver.recipes.flat_map(recipe => recipe.shares).flat_map(share => share.gains)
  held = 24 * solver.solved.size + gains.sum(each => 32 + 8 * each.by_new.size)
  expect count_bytes(pack, sketch.missing()) is some(bytes) and held <= bytes <= 2 * held
}

expect count_states([2, 0, 9]) == 30
expect count_states(List.filled(each(8, 20), 99)) is none
