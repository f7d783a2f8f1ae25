import ../count_model { LargerSketch }
import ../sample_packs { plain_pack }

fn is_complete(state: [Int]) -> Bool { state.sum() == 0 }

test "the chance of completing matches a plain model, pack by pack" (sketch: LargerSketch) {
  set_time_limit(120s)
  game = sketch.game()
  missing = sketch.missing()
  if missing.sum() == 0 { return }

  var opener = Opener(game.pack(), missing)
  var whole = Spread(opener, negligible), in_parts = Spread(opener, negligible)
  legs = whole.buy(edit opener, none, is_complete)
  expect whole.is_settled() and (whole.ordered - 1.0).abs() <= 1e-12

  // It's the same whether it's read from the legs afterward, or they're cut short there.
  chances = count_model.chances_of_completing(game, missing, 200)
  for count in [0, 1, 2, 3, 7, 20, 63, 64, 65, 130, 200] {
    packs = Nat.from_u64(u64(count))
    found = legs.map(leg => leg.chance_of_ordering(_ => packs)).sum()
    expect (found - chances[count]).abs() <= 1e-12

    _ = in_parts.buy(edit opener, packs, is_complete)
    expect (in_parts.ordered - chances[count]).abs() <= 1e-12
  }
}

test "very rare stickers take no more work, and lose no precision" {
  // Each of the three that are missing is in one pack out of `stickers`.
  stickers = each(1000, 1_000_000_000, 1 << 55)
  var opener = Opener(plain_pack(stickers, 1, no_duplicates: false), [3])
  var spread = Spread(opener, negligible)
  legs = spread.buy(edit opener, none, is_complete)
  expect legs.size <= 4

  for times in [1, 2, 5, 25] {
    packs = times * stickers
    avoiding =
      [1.0, 2.0, 3.0].map(some_of => (F64(packs) * (-some_of / F64(stickers)).log1p()).exp())
    exact = 1.0 - 3.0 * avoiding[0] + 3.0 * avoiding[1] - avoiding[2]
    found = legs.map(leg => leg.chance_of_ordering(_ => Nat.from_u64(u64(packs)))).sum()
    expect (found - exact).abs() <= 1e-13
  }
}
