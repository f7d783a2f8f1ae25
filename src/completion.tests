import ./model { Sketch, plain_pack }
import ./slots { Choice, Slot }
import ./stock { Stock }

test "the chances match opening every possible pack in turn" (sketch: Sketch) {
  set_time_limit(120s)
  game = sketch.game()
  var completion = Completion(game.pack(), game.count_by_class(game.missing))
  for packs, exact in game.chances_of_completing(6) {
    steps = exact.top.mul_int(certain).div_rounded(exact.bottom, :floor)?.to_int()
    expect completion.chance(Nat.from_u64(u64(packs))) == steps
  }
}

test "a chance that falls right on a step is settled" {
  // Three of the six pairs have the missing sticker.
  var completion = Completion(plain_pack(4, 2, no_duplicates: true), [1])
  expect completion.chance(Nat.from_u64(5)) == 19_375
  expect completion.packs_for(10_000) == Nat.from_u64(1)
  expect completion.packs_for(10_001) == Nat.from_u64(2)
}

test "only a certainty is called certain" {
  var likely = Completion(plain_pack(4, 2, no_duplicates: true), [4])
  expect likely.chance(Nat.from_u64(1 << 60)) == certain - 1

  var sure = Completion(plain_pack(4, 4, no_duplicates: true), [4])
  expect sure.chance(Nat.from_u64(1)) == certain
}

test "a complete album needs no packs" {
  var completion = Completion(plain_pack(4, 2, no_duplicates: false), [0])
  expect completion.packs_for(19_800) == Nat.zero()
}

test "the coupon collector's medians" {
  // The birthday version is well known: it takes 2,287 people to have every birthday among them.
  var birthdays = Completion(plain_pack(365, 1, no_duplicates: false), [365])
  expect birthdays.packs_for(10_000) == Nat.from_u64(2287)
  expect birthdays.chance(Nat.from_u64(400)) == 0
}

test "a sticker can be so rare that its packs don't fit in 64 bits" {
  slot = Slot {
    choices: [Choice { class: 0, weight: 999_999_999_999_999_999 }, Choice { class: 1, weight: 1 }],
  }

  var completion = Completion(Pack(Stock { sizes: [1, 100], no_duplicates: false }, [slot]), [0, 1])

  // That's ln 2 times 10^20.
  expect completion.packs_for(10_000).decimal() == "69314718055994530942"
}
