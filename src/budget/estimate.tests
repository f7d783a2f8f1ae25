test "doubt only matters if it could change the answer" {
  // It's 9,999 steps, or with the doubt 10,001.
  estimate = Estimate { chance: 0.49999, doubt: 0.0001 }
  expect estimate.steps() fails InDoubt {}
  expect estimate.reaches(each(10_000, 10_001)) fails InDoubt {}
  expect estimate.reaches(9999) and not estimate.reaches(10_002)
  expect Estimate { ..estimate, doubt: 1e-6 }.steps() == 9999
}

test "no estimate is a certainty" {
  expect Estimate { chance: each(0.99999, 1.0), doubt: 0.5 }.steps() == certain - 1
}
