// Opens a pack in every state that the album may be in, and gives the states that it may be in
// then.
import ../pack { Pack }
import ./cases { Cases }
import ./moves { Moves }
import ./strips { StripNumber }
import ./sweep { Sweep }

// `ordered` has the chance that the rest was ordered, for each number of singles. `left` has the
// states in which it wasn't.
pub data Opened { left: Cases, ordered: Map<Int, F64> }

// The album is now in the `first_strip`, and lacks `first_count` of the long class.
pub type Opener { first_strip: StripNumber, first_count: Int, moves: Moves, sweep: Sweep }

pub fn Opener.new(pack: Pack, missing: [Int]) -> Opener {
  require pack.could_miss(missing)

  moves = Moves(pack, missing)
  Opener {
    first_strip: moves.strip_number,
    first_count: missing[moves.long],
    sweep: Sweep(pack, missing, moves.draws.size),
    moves,
  }
}

// Returns the state that the album is in now, which is certain.
pub fn Opener.start(self, cutoff: F64) -> Cases {
  var start = Cases(cutoff)
  start.push(@first_strip, @first_count, [1.0])
  start
}

// Opens a pack, and orders the rest in each state for which `orders` is true. If it's true of one,
// it has to be true with fewer missing.
//
// With a `rate` below one, the pack stands for 1 / rate packs, of which all the others add nothing.
// No state in `before` may have a higher chance than that of a new sticker.
pub simd fn Opener.open(edit self, before: Cases, rate: F64, orders: fn([Int]) -> Bool) -> Opened {
  var opened = Opened { left: Cases(before.cutoff), ordered: Map() }
  before.each_strip((number, from, chances) => {
    @take_strips(number + 1, edit opened, orders)
    var strip = @sweep.new_strip(number, from, from + chances.size)
    strip.chances[strip.from..strip.to].copy_from(chances)
    @moves.look_at(number)
    @sweep.open_pack(@moves, strip, rate, before.cutoff)
    @sweep.put_back(strip)
  })

  @take_strips(0, edit opened, orders)
  opened
}

// Takes the strips that have been reached, down to the `lowest` number.
inline fn Opener.take_strips(
  edit self,
  lowest: StripNumber,
  edit opened: Opened,
  orders: fn([Int]) -> Bool,
) {
  loop {
    strip = @sweep.next(lowest) else return
    @moves.look_at(strip.number)
    buying = @moves.first_to_buy(strip.from, strip.to, orders)
    for count in strip.from..buying {
      chance = strip.chances[count]
      if chance >= opened.left.cutoff {
        opened.ordered.get_or_insert(@moves.count_missing(count), 0.0) += chance
      }
    }

    opened.left.push(strip.number, buying, strip.chances[buying..strip.to])
    @sweep.put_back(strip)
  }
}

// Returns the most new stickers that a pack adds on average, in any of these states. Its chance of
// adding any is no higher than that, there or in the states that they lead to.
pub fn Opener.highest_rate(edit self, states: Cases) -> F64 {
  var highest = 0.0
  states.each_strip((number, from, chances) => {
    @moves.look_at(number)
    highest = max(highest, @moves.expected_new(from + chances.size - 1))
  })

  highest
}
