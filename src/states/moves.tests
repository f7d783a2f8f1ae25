import ../count_model { LargerSketch, Many }
import ../rounding { is_close }

fn Moves.strip_number_of(self, state: [Int]) -> StripNumber {
  @wheels.sum(wheel => wheel.stride * state[wheel.class])
}

// Returns the state with this count, in the strip that's being looked at.
pub fn state_at(moves: Moves, count: Int) -> List<Int> {
  var state = copy moves.state[..moves.holding.size]
  state[moves.long] = count
  state
}

test "a pack leads where it does in a plain model, from every state" (sketch: LargerSketch) {
  set_time_limit(120s)
  game = sketch.game()
  missing = sketch.missing()
  var moves = Moves(game.pack(), missing)
  expect moves.strip_number == moves.strip_number_of(missing)
  expect moves.all.last()?.step == longest_step(game.pack(), missing)
  for state in count_model.states_within(missing).reversed() {
    moves.look_at(moves.strip_number_of(state))
    count = state[moves.long]
    var found = Map<(Int, Int), F64>()
    for move in moves.all {
      for at, draw in move.draws {
        for new, odds in moves.draws[draw].by_new {
          chance = moves.chances()[move.first + at] * odds[count]
          if chance > 0.0 {
            found.get_or_insert((moves.strip_number - move.step, count - new), 0.0) += chance
          }
        }
      }
    }

    expected = count_model.after_pack(game, state)
    expect found.size == expected.size
    var adds_some = 0.0, new = 0.0
    for left, chance in expected {
      expect is_close(found[(moves.strip_number_of(left), left[moves.long])], chance)
      if left != state { adds_some += chance }
      new += chance * F64(state.sum() - left.sum())
    }

    var in_strip = 0.0
    for at, draw in moves.draws { in_strip += moves.chances()[at] * draw.any_new[count] }
    expect is_close(moves.chance_of_leaving() + in_strip, adds_some)
    expect is_close(moves.expected_new(count), new)
  }
}

test "the states that order are the lowest of a strip" (
  sketch: LargerSketch,
  limit: Many,
  from: Many,
) {
  missing = sketch.missing()
  moves = Moves(sketch.game().pack(), missing)
  to = max(from, missing[moves.long] + 1)
  in_others = missing.sum() - missing[moves.long]
  expect moves.first_to_buy(from, to, state => state.sum() <= limit)
    == (limit - in_others + 1).clamp(from, to)
}

test "the memory that's counted covers the odds" (sketch: LargerSketch) {
  pack = sketch.game().pack()
  moves = Moves(pack, sketch.missing())
  rows = moves.draws.flat_map(draw => draw.by_new + [draw.any_new, draw.any_new])
    + moves.wheels.flat_map(wheel => wheel.odds)
  expect 8.0 * F64(rows.sum(row => row.size)) <= count_bytes(pack, sketch.missing())
}
