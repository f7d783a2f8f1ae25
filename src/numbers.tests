import ./fraction { fraction }

fn as_percent(ways: Int, total: Int) -> Text {
  ways_as_percent(Integer.from_int(ways), Integer.from_int(total))
}

test "a chance is rounded to the nearest hundredth of a percent, with halves going up" {
  expect as_percent(1, 3) == "33.33%"
  expect as_percent(2, 3) == "66.67%"
  expect as_percent(1, 32) == "3.13%"
  expect as_percent(1, 20_000) == "0.01%"
}

test "so is each step, and each chance between two steps" {
  for ways in 1..=40_000 {
    expect as_percent(ways, 40_000) == fraction(ways, 40_000).as_percent()
  }
}

test "rounding never makes a chance impossible or certain" {
  expect as_percent(0, 20_001) == "0%"
  expect as_percent(1, 20_001) == "<0.01%"
  expect as_percent(19_999, 20_000) == ">99.99%"
  expect as_percent(20_000, 20_000) == "100%"
}

expect hundredths(Integer.from_int(0)) == "0.00"
expect hundredths(Integer.from_int(123_456_705)) == "1,234,567.05"

test "a huge average shows only the digits that can be trusted" {
  expect average(1234.5) == "12.35"
  expect average(9_999_999_999.0) == "99,999,999.99"
  expect average(12_345_678_901.0) == "about 123,457,000"
  expect average(9.9999999e21) == "about 100,000,000,000,000,000,000"
}
