const usual = Prices { pack: 0.90, single: 0.36, limit: 50 }

test "a budget is spent to the cent" {
  expect most_packs(usual, to_nat(2700), 50) == to_nat(10)
  expect most_packs(usual, to_nat(2699), 50) == to_nat(9)
  expect most_packs(usual, to_nat(1799), 50) is none
  expect most_packs(usual, to_nat(1_000_000), 51) is none
}

test "fewer singles can be ordered as the money goes on packs" {
  budget = to_nat(2700)
  expect next_stretch(usual, budget, to_nat(0)) == Stretch { until: to_nat(10), singles: 50 }
  expect next_stretch(usual, budget, to_nat(10)) == Stretch { until: to_nat(11), singles: 47 }
  expect next_stretch(usual, budget, to_nat(29)) == Stretch { until: to_nat(30), singles: 0 }
  expect next_stretch(usual, budget, to_nat(30)) is none
}

test "free singles are only held back by the limit" {
  expect next_stretch(Prices { ..usual, single: 0 }, to_nat(90), to_nat(0))
    == Stretch { until: to_nat(1), singles: 50 }
}

test "the largest prices and limit don't overflow" {
  most = Int.max_value()
  prices = Prices { pack: advice.Money.units(most), single: advice.Money.units(most), limit: most }
  budget = to_nat(most).mul(to_nat(most)).mul(to_nat(3))
  expect next_stretch(prices, budget, to_nat(0))
    == Stretch { until: to_nat(most).mul(to_nat(2)), singles: most }
}
