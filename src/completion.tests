import ./count_model { LargerSketch }
import ./model { Game, Sketch }
import ./rounding { exact_steps, is_rounded_down }
import ./sample_packs { plain_pack }
import ./slots { Choice, Slot }
import ./stock { Stock }

test "the chances match opening every possible pack in turn" (sketch: Sketch) {
  set_time_limit(120s)
  game = sketch.game()
  var completion = Completion(game.pack(), game.count_by_class(game.missing))
  for packs, exact in game.chances_of_completing(6) {
    expect completion.chance(Nat.from_u64(u64(packs))) == exact_steps(exact)
  }
}

// Returns the expected number of stickers that are still missing after these packs.
fn shortfall_after(game: Game, missing: [Int], packs: Int) -> F64 {
  List
    .filled_by(
      missing.size,
      class => F64(missing[class]) * count_model.chance_of_lacking(game, class).pow(F64(packs)),
    )
    .sum()
}

test "the chances match a plain model in larger albums" (sketch: LargerSketch) {
  set_time_limit(120s)
  game = sketch.game()
  missing = sketch.missing()
  var completion = Completion(game.pack(), missing)
  chances = count_model.chances_of_completing(game, missing, 64)
  for packs in [0, 1, 2, 3, 4, 6, 8, 12, 16, 32, 64] {
    expect is_rounded_down(completion.chance(Nat.from_u64(u64(packs))), chances[packs])
  }
}

// The shortcut for a shortfall of ten rests on this, which no proof covers.
test "the chance is at most e^-shortfall" (sketch: LargerSketch) {
  set_time_limit(120s)
  game = sketch.game()
  missing = sketch.missing()
  lacking = List.filled_by(missing.size, class => count_model.chance_of_lacking(game, class))
  for packs, chance in count_model.chances_of_completing(game, missing, 64) {
    // Finding one sticker never makes another likelier.
    var if_independent = 1.0
    for class, count in missing {
      if_independent *= (1.0 - lacking[class].pow(F64(packs))).pow(F64(count))
    }

    expect chance <= if_independent * (1.0 + 1e-9)
    expect chance <= (-shortfall_after(game, missing, packs)).exp() * (1.0 + 1e-9)
  }
}

expect (-10.0).exp() * F64(certain) < 1.0

test "the chances are right on both sides of a shortfall of ten" {
  set_time_limit(120s)
  game = Game.empty([40, 12], [[1, 0], [9, 1], [3, 1]], no_duplicates: each(false, true))
  missing = [40, 12]
  var completion = Completion(game.pack(), missing)
  chances = count_model.chances_of_completing(game, missing, 60)
  for packs, chance in chances {
    expect is_rounded_down(completion.chance(Nat.from_u64(u64(packs))), chance)
  }

  // The shortcut was taken when the album could be complete, and later the chance passed a step.
  expect chances[25] > 0.0 and shortfall_after(game, missing, 25) > 10.0
  expect chances[60] * F64(certain) > 1.0
}

test "a chance that falls right on a step is settled" {
  // Three of the six pairs have the missing sticker.
  var completion = Completion(plain_pack(4, 2, no_duplicates: true), [1])
  expect completion.chance(Nat.from_u64(5)) == 19_375
  expect completion.packs_for(10_000) == Nat.from_u64(1)
  expect completion.packs_for(10_001) == Nat.from_u64(2)
}

test "only a certainty is called certain" {
  var likely = Completion(plain_pack(4, 2, no_duplicates: true), [4])
  expect likely.chance(Nat.from_u64(1 << 60)) == certain - 1

  var sure = Completion(plain_pack(4, 4, no_duplicates: true), [4])
  expect sure.chance(Nat.from_u64(1)) == certain
}

test "a complete album needs no packs" {
  var completion = Completion(plain_pack(4, 2, no_duplicates: false), [0])
  expect completion.packs_for(19_800) == Nat.zero()
}

test "the coupon collector's medians" {
  // The birthday version is well known: it takes 2,287 people to have every birthday among them.
  var birthdays = Completion(plain_pack(365, 1, no_duplicates: false), [365])
  expect birthdays.packs_for(10_000) == Nat.from_u64(2287)
  expect birthdays.chance(Nat.from_u64(400)) == 0
}

test "a sticker can be so rare that its packs don't fit in 64 bits" {
  slot = Slot {
    choices: [Choice { class: 0, weight: 999_999_999_999_999_999 }, Choice { class: 1, weight: 1 }],
  }

  var completion = Completion(Pack(Stock { sizes: [1, 100], no_duplicates: false }, [slot]), [0, 1])

  // That's ln 2 times 10^20.
  expect completion.packs_for(10_000).decimal() == "69314718055994530942"
}
