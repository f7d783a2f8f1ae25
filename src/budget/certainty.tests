import ../model { Sketch }

test "the unluckiest packs are as bad as any that can be opened" (sketch: Sketch) {
  game = sketch.game()
  unluckiest = unluckiest_states(game.pack(), game.count_by_class(game.missing))
  possible = model.after_pack(game.possible_packs(), game.missing)
    .map((left, _) => game.count_by_class(left))
  expect unluckiest.all(state => possible.has(state))
  for state in possible {
    expect unluckiest.any(worst => every class, count in state { count <= worst[class] })
  }
}
