// What one pack does to each state of an album, in floating point. A state is the number missing in
// each class.
import big { Integer }
import ./pack { Mix, Pack }

// The chances that a pack adds no sticker of one class, one, two and so on, and that it adds any.
pub data Gains { by_new: List<F64>, any_new: F64 }

// One class of a mix, with its gains for each number that may be missing.
pub data Share { class: Int, stride: Int, gains: List<Gains> }

pub data Recipe { chance: F64, shares: List<Share> }

// States are numbered like the readings of an odometer, whose `wheels` are the classes from the
// fastest to the slowest. One more missing in a class adds its stride to the number. A ring holds
// only the states that a pack can still reach, and its size is a power of two.
pub data Layout { wheels: List<Int>, strides: List<Int>, ring_size: Int }

pub fn Layout.new(pack: Pack, missing: [Int], wheels: [Int]) -> Layout {
  var strides = List.filled(missing.size, 0), stride = 1, reach = 0
  for class in wheels {
    strides[class] = stride
    reach += stride * min(pack.size, missing[class])
    stride *= missing[class] + 1
  }

  var ring_size = 1
  while ring_size <= reach { ring_size *= 2 }
  Layout { wheels, strides, ring_size }
}

// Returns a recipe for each of the pack's mixes.
pub fn for_pack(pack: Pack, missing: [Int], strides: [Int]) -> List<Recipe> {
  chances = pack.ways_by_mix().map(ways => to_float(ways, pack.total))
  List.filled_by(chances.size, at => Recipe {
    chance: chances[at],
    shares: shares_of(pack, pack.mixes[at], missing, strides),
  })
}

// Returns about how much memory the recipes take.
pub fn count_bytes(pack: Pack, missing: [Int]) -> F64 {
  var bytes = 0.0
  for mix in pack.mixes {
    for class, drawn in mix.classes.group_by(class => class) {
      chances = min(drawn.size, missing[class]) + 1
      bytes += F64(missing[class] + 1) * (gains_bytes + F64(chances) * chance_bytes)
    }
  }

  bytes
}

// What the recipes take for each item. Half of `gains_bytes` is for its list's spare room.
const gains_bytes = 64.0
const chance_bytes = 8.0

fn shares_of(pack: Pack, mix: Mix, missing: [Int], strides: [Int]) -> List<Share> {
  var shares = List<Share>()

  // The last share is the innermost loop, so it should be the longest.
  for drawn in mix.classes.group_by(class => class).values().sorted_by(drawn => drawn.size) {
    class = drawn[0]
    gains = List.filled_by(missing[class] + 1, count => class_gains(pack, drawn, count))
    shares.push(Share { class, stride: strides[class], gains })
  }

  shares
}

// `drawn` has the same class once for each sticker of it in the pack.
fn class_gains(pack: Pack, drawn: [Int], count: Int) -> Gains {
  class = drawn[0]
  var state = List.filled(pack.stock.sizes.size, 0)
  state[class] = count
  if not pack.could_miss(state) { panic("no more are missing than the class has") }

  total = pack.stock.count_ways(drawn)
  exact = pack.stock.ways_to_add(drawn, state)
  by_new = exact.first_items(count + 1).map(ways => to_float(ways, total))
  Gains { any_new: by_new[1..].sum(), by_new }
}

fn to_float(ways: Integer, total: Integer) -> F64 {
  ways.divide_to_float(total) else panic("a chance is from 0 to 1")
}
