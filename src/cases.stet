// The states that an album may be in, with their chances.
//
// The album's *long* class is the one that lacks the most. A *strip* is a list of the chances of
// states that differ only in that class, so that they can all be worked on at once.
import runtime

// A state that's less likely than this is left out. It would take a hundred billion of them to
// change a chance by a billionth.
pub const negligible = 1e-20

// Each strip has `width` states, from one with `fewest` missing in the long class upward. Its key
// is the number that its states would have with none missing there.
pub data Cases { fewest: Int, width: Int, strips: Map<Int, List<F64>> = Map() }

// Returns no cases, but with room for these and for those with up to `found` more of the long
// class.
pub fn Cases.room_for(self, found: Int) -> Cases {
  more = min(found, @fewest)
  Cases { fewest: @fewest - more, width: @width + more }
}

pub fn Cases.total(self) -> F64 { @strips.map((_, strip) => strip.sum()).sum() }

// Adds `weight` times the chances to a strip, from its state with `fewest` missing upward.
pub fn Cases.add(edit self, number: Int, fewest: Int, chances: [F64], weight: F64) {
  edit strip = @strips.get(number) else {
    @add_strip(number)
    return @add(number, fewest, chances, weight)
  }

  from = fewest - @fewest
  add_times(edit strip[from..from + chances.size], chances, weight)
}

// How many states are worth following isn't known ahead, so memory is asked for as the strips grow.
fn Cases.add_strip(edit self, number: Int) {
  batch = batch_bytes.ceil_div(@strip_bytes())
  if @strips.size % batch == 0 {
    // The Map may be about to move to one of twice the size.
    check_room(F64(batch * @strip_bytes() + 2 * @strips.size * entry_bytes))
  }

  @strips[number] = List.filled(@width, 0.0)
}

const batch_bytes = 256 * 1024
const entry_bytes = 64

fn Cases.strip_bytes(self) -> Int { entry_bytes + 8 * @width }

pub fn Cases.count_bytes(self) -> F64 { F64(@strips.size) * F64(@strip_bytes()) }

pub data OutOfMemory {}

// Fails unless so many more bytes would fit in memory.
pub fn check_room(bytes: F64) {
  size = bytes.to_int(0, Size.max_items()) else fail OutOfMemory {}
  if runtime.reserve(size) is none { fail OutOfMemory {} }
}

// Leaves out the states that are negligible, and narrows the strips to the rest.
pub fn Cases.trim(edit self) {
  var from = @width, to = 0
  for _, edit strip in @strips {
    for edit chance in strip {
      chance = if chance < negligible { 0.0 } else { chance }
    }

    if strip.find_where(chance => chance > 0.0) is some(at) { from = min(from, at) }
    if strip.find_last_where(chance => chance > 0.0) is some(at) { to = max(to, at + 1) }
  }

  @strips.retain((_, strip) => strip.any(chance => chance > 0.0))
  for _, edit strip in @strips {
    strip.truncate(to)
    strip.remove_range(0, from)
  }

  if from < to { (@fewest, @width) = (@fewest + from, to - from) }
}

pub simd fn add_times(edit sums: [F64], items: [F64], factor: F64) {
  require sums.size == items.size

  for at in 0..sums.size { sums[at] += items[at] * factor }
}

pub simd fn add_products(edit sums: [F64], items: [F64], factors: [F64]) {
  require sums.size == items.size, sums.size == factors.size

  for at in 0..sums.size { sums[at] += items[at] * factors[at] }
}
