fn opened(stock: Stock, mix: [Int], missing: [Int]) -> List<Text> {
  stock.open(mix, missing).ways.map((left, ways) => "{left}: {ways}").sorted()
}

test "a pack that may have duplicates can hold a new sticker twice" {
  stock = Stock { sizes: [4], no_duplicates: false }
  expect stock.count_ways([0, 0]).to_int() == 16
  expect opened(stock, [0, 0], [4]) == ["[2]: 12", "[3]: 4"]
  expect opened(stock, [0, 0], [1]) == ["[0]: 7", "[1]: 9"]
}

test "a pack with no duplicates can't" {
  stock = Stock { sizes: [4], no_duplicates: true }
  expect stock.count_ways([0, 0]).to_int() == 12
  expect opened(stock, [0, 0], [4]) == ["[2]: 12"]
  expect opened(stock, [0, 0], [1]) == ["[0]: 6", "[1]: 6"]
}

test "each class is drawn from its own stickers" {
  stock = Stock { sizes: [3, 2], no_duplicates: true }
  expect opened(stock, [0, 1], [1, 2]) == ["[0, 1]: 2", "[1, 1]: 4"]
}

test "a complete album stays complete" {
  expect opened(Stock { sizes: [3], no_duplicates: each(false, true) }, [0], [0]) == ["[0]: 3"]
}
