import ./fraction { fraction, ratio }
import ./model { Sketch }
import ./sample_packs { only }

test "what a pack adds matches a list of every possible pack" (sketch: Sketch) {
  game = sketch.game()
  var expected = List.filled(game.slots.size + 1, fraction(0))
  for left, chance in model.after_pack(game.possible_packs(), game.missing) {
    new = game.missing.size - left.size
    expected[new] = expected[new].plus(chance)
  }

  pack = game.pack()
  by_new = pack.ways_to_add(game.count_by_class(game.missing))
  expect by_new.map(ways => ratio(ways, pack.total)) == expected
}

test "a first pack with no duplicates is all new" {
  pack = Pack.new(Stock { sizes: [980], no_duplicates: true }, List.filled(7, only(0)))
  expect pack.ways_to_add([980]) == List.filled(7, Integer.from_int(0)) + [pack.total]
}

test "a class can be too small for a pack with no duplicates" {
  places = [only(0), only(1), only(1)]
  expect Pack.new(Stock { sizes: [9, 1], no_duplicates: true }, places) fails Flaw.too_few(1)
  expect Pack.new(Stock { sizes: [9, 1], no_duplicates: false }, places).size == 3
}

test "every class has to be in some slot" {
  stock = Stock { sizes: [9, 1], no_duplicates: false }
  expect Pack.new(stock, [only(0)]) fails Flaw.never_drawn(1)
}
