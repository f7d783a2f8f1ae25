// Passes chances from strip to strip, as packs move the album.
//
// A pack never leads to a strip with a higher number. So the strips are taken from the highest
// down, and each has had all that it's going to get by then.
import ../memory
import ../pack { Pack }
import ./moves { Moves, block, longest_step, padded_size }
import ./strips { Strip, StripNumber, negligible }

// The `ring` holds the strips that have been reached and not yet taken, and `waiting` has their
// numbers. Its size is a power of two. `spare` has lists of zeros to use again, and `drawn` has,
// for each block of the strip that's being passed on, its chances after each of the draws.
pub type Sweep {
  padded_size: Int,
  ring: List<Strip>,
  waiting: Heap<StripNumber>,
  spare: List<List<F64>>,
  drawn: List<Block>,
}

pub fn Sweep.new(pack: Pack, missing: [Int], draws: Int) -> Sweep {
  size = padded_size(pack, missing)
  step = longest_step(pack, missing)
  var ring_size = 1
  while ring_size <= step { ring_size *= 2 }
  Sweep {
    padded_size: size,
    ring: List.filled(ring_size, Strip {}),
    waiting: Heap(),
    spare: [],
    drawn: List.filled(draws * (size / block), zeros),
  }
}

// Returns about how much memory a sweep and its moves take, if every strip is reached.
pub fn count_bytes(pack: Pack, missing: [Int]) -> F64 {
  strips = F64(longest_step(pack, missing) + 1)
  moves.count_bytes(pack, missing) + strips * (strip_bytes + 8.0 * F64(padded_size(pack, missing)))
}

// What a strip takes besides its chances, with the ring's spare room.
const strip_bytes = 128.0

// Returns a strip whose chances are all zero.
pub inline fn Sweep.new_strip(edit self, number: StripNumber, from: Int, to: Int) -> Strip {
  chances = @spare.pop() else {
    memory.check_room(8.0 * F64(@padded_size))
    return Strip { number, from, to, chances: List.filled(@padded_size, 0.0) }
  }

  Strip { number, from, to, chances }
}

// Returns the chances of the strip with this number, which may be added to in `from..to`.
pub inline fn Sweep.reach(edit self, number: StripNumber, from: Int, to: Int) -> edit [F64]
    fails memory.OutOfMemory {
  place = number & (@ring.size - 1)
  if @ring[place].chances.is_empty() {
    @ring[place] = @new_strip(number, from, to)
    @waiting.push(number, (a, b) => a > b)
  }

  edit strip = @ring[place]
  (strip.from, strip.to) = (min(strip.from, from), max(strip.to, to))
  strip.chances[..]
}

// Takes the highest strip that has been reached, unless its number is below the `lowest`.
pub inline fn Sweep.next(edit self, lowest: StripNumber = 0) -> Strip? {
  number = try @waiting.peek()
  if number < lowest { return none }
  @waiting.pop((a, b) => a > b)
  replace(edit @ring[number & (@ring.size - 1)], Strip {})
}

// Keeps the list of a strip that's finished with, to use again.
pub inline fn Sweep.put_back(edit self, take strip: Strip) {
  for at in strip.from..strip.to by block { strip.chances[at..at + block].copy_from(zeros) }
  @spare.push(take strip.chances)
}

// Opens as many packs in each state as the strip says, and passes on what leaves the strip. That's
// the one which `moves` is looking at.
pub simd fn Sweep.pass_on(edit self, moves: Moves, strip: Strip) {
  from = lowest_count_reached(moves, strip)
  for index in 0..count_blocks(from, strip.to) { _ = @draw_block(moves, strip, from, index, 1.0) }
  @make_moves(moves, strip, from, 1.0, negligible)
}

// Opens one pack in each state of the strip that `moves` is looking at, and passes on all of its
// chances. Those that stay go to a new strip with the same number.
//
// Each chance of a new sticker is divided by `rate`, and a move that's less likely than the
// `cutoff` is left out.
pub simd fn Sweep.open_pack(edit self, moves: Moves, strip: Strip, rate: F64, cutoff: F64) {
  scale = 1.0 / rate
  staying = 1.0 - moves.chance_of_leaving() * scale
  from = lowest_count_reached(moves, strip)
  for index in 0..count_blocks(from, strip.to) {
    at = from + index * block
    var stays = @draw_block(moves, strip, from, index, scale)
    add_products(edit stays, block_at(strip.chances, at), adding_nothing(moves, at, staying, scale))
    add_block(edit @reach(strip.number, from, strip.to), at, stays)
  }

  @make_moves(moves, strip, from, scale, cutoff)
}

inline fn lowest_count_reached(moves: Moves, strip: Strip) -> Int {
  most_new = moves.draws[moves.draws.size - 1].by_new.size - 1
  max(strip.from - most_new, 0)
}

inline fn count_blocks(from: Int, to: Int) -> Int { (to - from).ceil_div(block) }

// Fills in `drawn` for one of the blocks that start at `from`. Returns the chances of arriving in
// it from higher counts of the same strip, times `scale`.
inline fn Sweep.draw_block(
  edit self,
  moves: Moves,
  strip: Strip,
  from: Int,
  index: Int,
  scale: F64,
) -> Block {
  at = from + index * block
  here = block_at(strip.chances, at)
  var arriving = zeros
  for place, draw in moves.draws {
    var drawn = zeros
    for new in 1..draw.by_new.size {
      add_products(
        edit drawn,
        block_at(strip.chances, at + new),
        block_at(draw.by_new[new], at + new),
      )
    }

    add_times(edit arriving, drawn, moves.chances()[place] * scale)
    add_products(edit drawn, here, block_at(draw.by_new[0], at))
    @drawn[index * moves.draws.size + place] = drawn
  }

  arriving
}

// Returns the chances that a pack adds nothing in a block's states, given that of `staying` in the
// strip. This goes by the chance of a new sticker, as that of none would lose a very small one.
inline fn adding_nothing(moves: Moves, at: Int, staying: F64, scale: F64) -> Block {
  var chances = zeros
  for place, draw in moves.draws {
    add_times(edit chances, block_at(draw.any_new, at), moves.chances()[place] * scale)
  }

  for lane in 0..block { chances[lane] = staying - chances[lane] }
  chances
}

// Passes what's been `drawn` on to the other strips, by each move that's likely enough.
inline fn Sweep.make_moves(
  edit self,
  moves: Moves,
  strip: Strip,
  from: Int,
  scale: F64,
  cutoff: F64,
) {
  blocks = count_blocks(from, strip.to)
  total = sum_blocks(strip.chances[from..], blocks) * scale
  draws = moves.draws.size
  for move in moves.all[1..] {
    chances = moves.chances()[move.first..move.first + move.draws.size]
    if total * chances.sum() < cutoff { continue }
    edit reached = @reach(strip.number - move.step, from, strip.to)
    for index in 0..blocks {
      var sums = zeros
      for at, place in move.draws {
        add_times(edit sums, @drawn[index * draws + place], chances[at] * scale)
      }

      add_block(edit reached, from + index * block, sums)
    }
  }
}

type Block = [F64; block]

const zeros: Block = [0.0; block]

inline fn block_at(chances: [F64], at: Int) -> [F64] { chances[at..at + block] }

// This is on the path of every strip, where a call to `math.sum` would be slower.
inline fn sum_blocks(chances: [F64], blocks: Int) -> F64 {
  var sums = zeros, fours = [0.0; 4]
  for index in 0..blocks { add_times(edit sums, block_at(chances, index * block), 1.0) }
  for at in 0..block by 4 {
    for lane in 0..4 { fours[lane] += sums[at + lane] }
  }

  (fours[0] + fours[2]) + (fours[1] + fours[3])
}

inline fn add_block(edit chances: [F64], at: Int, items: Block) {
  edit sums = chances[at..at + block]
  for lane in 0..block { sums[lane] += items[lane] }
}

inline fn add_times(edit sums: Block, items: [F64], factor: F64) {
  require items.size == block

  for lane in 0..block { sums[lane] += items[lane] * factor }
}

inline fn add_products(edit sums: Block, items: [F64], factors: [F64]) {
  require items.size == block, factors.size == block

  for lane in 0..block { sums[lane] += items[lane] * factors[lane] }
}
