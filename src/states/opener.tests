import ../count_model { LargerSketch, Many }
import ../sample_packs { plain_pack }
import ./moves { state_at }
import ./strips { negligible }

fn Opener.by_state(edit self, states: Cases) -> Map<List<Int>, F64> {
  var chances = Map<List<Int>, F64>()
  states.each_strip((number, from, in_strip) => {
    @moves.look_at(number)
    for at, chance in in_strip {
      if chance > 0.0 { chances[state_at(@moves, from + at)] = chance }
    }
  })

  chances
}

fn are_close<K: Key>(found: Map<K, F64>, expected: Map<K, F64>) -> Bool {
  found.all((key, chance) => (chance - (expected.get(key) else 0.0)).abs() <= 1e-14)
    and expected.all((key, chance) => found.has(key) or chance <= 1e-14)
}

test "each pack leads where it does in a plain model" (sketch: LargerSketch, limit: Many) {
  set_time_limit(120s)
  game = sketch.game()
  missing = sketch.missing()
  if missing.sum() <= limit { return }

  var opener = Opener(game.pack(), missing)
  var states = opener.start(negligible)
  expect opener.by_state(states) == Map.of_pairs([(missing, 1.0)])
  for _ in 0..3 {
    var kept = Map<List<Int>, F64>(), ordered = Map<Int, F64>()
    for state, chance in opener.by_state(states) {
      for left, step in count_model.after_pack(game, state) {
        if left.sum() <= limit {
          ordered.get_or_insert(left.sum(), 0.0) += chance * step
        } else {
          kept.get_or_insert(left, 0.0) += chance * step
        }
      }
    }

    opened = opener.open(states, 1.0, state => state.sum() <= limit)
    expect are_close(opener.by_state(opened.left), kept) and are_close(opened.ordered, ordered)
    states = opened.left
  }
}

test "at the highest rate, the one state that has it is always left" {
  // One pack in 1,000 has the sticker.
  var opener = Opener(plain_pack(1000, 1, no_duplicates: false), [1])
  rate = opener.highest_rate(opener.start(negligible))
  expect rate == 0.001
  opened = opener.open(opener.start(negligible), rate, state => state.sum() == 0)
  expect opened.left.is_empty() and opened.ordered == Map.of_pairs([(0, 1.0)])
}
