import ../count_model { LargerSketch }

test "the memory that's counted covers the strips" (sketch: LargerSketch) {
  pack = sketch.game().pack()
  missing = sketch.missing()
  var odds = Moves(pack, missing), sweep = Sweep(pack, missing, odds.draws.size)
  top = missing[odds.long]
  sweep.reach(odds.strip_number, top, top + 1)[top] = 1.0
  loop {
    strip = sweep.next() else break
    odds.look_at(strip.number)
    sweep.pass_on(odds, strip)
    sweep.put_back(strip)
  }

  held = F64(48 * sweep.ring.size + sweep.spare.sum(chances => 24 + 8 * chances.size))
  expect held <= count_bytes(pack, missing) - moves.count_bytes(pack, missing) <= 2.0 * held
}
