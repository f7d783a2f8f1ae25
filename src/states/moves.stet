// What one pack does to a strip of states. strips.stet has the terms.
//
// A pack *moves* the album to some strip, and *draws* so many stickers of the long class. Many
// mixes come to the same move and draw, so their chances are added up first, once for the whole
// strip. A move takes the same *step* down from any strip's number.
import big { Integer }
import ../memory
import ../pack { Pack }
import ../stock { most_classes }
import ./strips { StripNumber }

// Strips are worked on in blocks of this many states.
pub const block = 16

// `by_new[new][count]` is the chance that a draw adds `new` stickers when `count` are missing, and
// `any_new[count]` that it adds any. The lists go on with zeros, up to `padded_size`.
pub data Draw { by_new: List<List<F64>>, any_new: List<F64> }

// The `draws` that a move can come with are positions in `Moves.draws`. The chance of each is in
// `Moves.chances()`, from `first` on.
pub data Move { step: Int, first: Int, draws: List<Int> }

// The draws go from the smallest up, and the moves from the shortest step. So the first move stays
// in the strip, and it has every draw. `strip_number` is that of the strip that's being looked at,
// and `state` starts with one of its states. That's an array, so that it's quick to copy. `holding`
// has the chance that a pack holds a given sticker of each class.
//
// A pack's *outcomes* start as its mixes, with the number that's drawn of each class. Each wheel in
// turn replaces its class's number with the number that's new. `stages` has the outcomes' chances
// before the first wheel, and after each.
pub type Moves {
  pub readonly long: Int,
  pub readonly draws: List<Draw>,
  pub readonly all: List<Move>,
  pub readonly strip_number: StripNumber,
  state: [Int; most_classes],
  holding: List<F64>,
  wheels: List<Wheel>,
  stages: List<List<F64>>,
}

// `links` has the ways to each outcome of the next stage, and `odds[count]` has their chances when
// `count` of the class are missing.
data Wheel { class: Int, stride: Int, links: List<List<Link>>, odds: List<List<F64>> }

// These are positions in the stage before the wheel, and in the wheel's odds.
data Link { outcome: Int, odds: Int }

// Returns the moves, which start by looking at the strip that the album is in now.
pub fn Moves.new(pack: Pack, missing: [Int]) -> Moves {
  require pack.could_miss(missing), missing.size <= most_classes

  classes = longest_last(missing)
  long = classes[classes.size - 1]
  var outcomes = pack.mixes.map(mix => classes.map(class => count_drawn(mix.classes, class)))
  var stages: List<List<F64>> = [pack.ways_by_mix().map(ways => to_float(ways, pack.total))]
  var wheels = List<Wheel>()
  for place, class in classes[..classes.size - 1] {
    (starts, odds) = wheel_odds(pack, class, missing[class])
    links = link_outcomes(edit outcomes, place, missing[class], starts)
    wheels.push(Wheel { class, stride: stride_at(place, classes, missing), links, odds })
    stages.push(List.filled(outcomes.size, 0.0))
  }

  sizes = numbers_drawn(pack, long)
  var all = List<Move>(), first = 0
  for same_move in outcomes.chunks_by(outcome => step_for(wheels, outcome)) {
    draws = same_move.map(outcome => sizes.partition_point(size => size < outcome[wheels.size]))
    all.push(Move { step: step_for(wheels, same_move[0]), first, draws })
    first += draws.size
  }

  var state = [0; most_classes]
  state[..missing.size].copy_from(missing)
  var moves = Moves {
    long,
    draws: sizes.map(size => Draw(pack, missing, long, size)),
    all,
    strip_number: wheels.sum(wheel => wheel.stride * missing[wheel.class]),
    state,
    holding: List.filled_by(
      missing.size,
      class => to_float(pack.count_ways_holding(class), pack.total),
    ),
    wheels,
    stages,
  }

  moves.follow_wheels(0)
  moves
}

// Returns the wheels' classes from the slowest to the fastest, and then the long class. The steps
// are shortest if a class that lacks more turns slower.
fn longest_last(missing: [Int]) -> List<Int> {
  classes = List.filled_by(missing.size, class => Int(class)).sorted_by(class => -missing[class])
  classes[1..] + classes[..1]
}

fn stride_at(place: Int, classes: [Int], missing: [Int]) -> Int {
  var stride = 1
  for class in classes[place + 1..classes.size - 1] { stride *= missing[class] + 1 }
  stride
}

fn step_for(wheels: [Wheel], outcome: [Int]) -> Int {
  var step = 0
  for place, wheel in wheels { step += wheel.stride * outcome[place] }
  step
}

fn count_drawn(mix: [Int], class: Int) -> Int { mix.count(each => each == class) }

// Returns each number of this class's stickers that a pack can hold, in order.
fn numbers_drawn(pack: Pack, class: Int) -> List<Int> {
  Set.of(pack.mixes.map(mix => count_drawn(mix.classes, class))).keys().sorted()
}

// Returns a wheel's odds, and where in each row they start for each number that's drawn.
fn wheel_odds(pack: Pack, class: Int, missing: Int) -> (Map<Int, Int>, List<List<F64>>) {
  var starts = Map<Int, Int>(), odds = List.filled(missing + 1, List<F64>())
  for size in numbers_drawn(pack, class) {
    starts[size] = odds[0].size
    for count, edit row in odds {
      row.extend(chances_by_new(pack, class, size, count).first_items(missing + 1))
    }
  }

  (starts, odds)
}

// Takes the outcomes on through the wheel at this place, and returns the links to each. They end up
// in order.
fn link_outcomes(
  edit outcomes: List<List<Int>>,
  place: Int,
  missing: Int,
  starts: Map<Int, Int>,
) -> List<List<Link>> {
  memory.check_room(link_bytes * F64(outcomes.sum(outcome => min(outcome[place], missing) + 1)))

  var links = Map<List<Int>, List<Link>>()
  for at, edit outcome in outcomes {
    drawn = outcome[place]
    for new in 0..=min(drawn, missing) {
      outcome[place] = new
      links.get_or_insert(outcome, []).push(Link { outcome: at, odds: starts[drawn] + new })
    }
  }

  outcomes = links.keys().sorted()
  outcomes.map(outcome => replace(edit links[outcome], []))
}

// About what a link takes while it's being made, with its share of an outcome.
const link_bytes = 64.0

fn Draw.new(pack: Pack, missing: [Int], long: Int, size: Int) -> Draw {
  zeros = List.filled(padded_size(pack, missing), 0.0)
  var draw = Draw { by_new: List.filled(min(size, missing[long]) + 1, zeros), any_new: zeros }
  for count in 0..=missing[long] {
    chances = chances_by_new(pack, long, size, count)
    for new, edit row in draw.by_new { row[count] = chances[new] }
    draw.any_new[count] = chances[1..].sum()
  }

  draw
}

// Returns a length that holds a block from any state of a strip, moved up by a pack's stickers.
pub fn padded_size(pack: Pack, missing: [Int]) -> Int {
  longest = missing.max() else panic("an album has a class")
  longest + block + min(pack.size, longest)
}

// Returns the step of the last move, without making the moves.
pub fn longest_step(pack: Pack, missing: [Int]) -> Int {
  classes = longest_last(missing)
  var longest = 0
  for mix in pack.mixes {
    var step = 0
    for place, class in classes[..classes.size - 1] {
      most_new = min(count_drawn(mix.classes, class), missing[class])
      step += stride_at(place, classes, missing) * most_new
    }

    longest = max(longest, step)
  }

  longest
}

// Returns about how much memory the odds take, with a strip's worth of scratch space for each draw.
// The links are checked as they're made.
pub fn count_bytes(pack: Pack, missing: [Int]) -> F64 {
  var bytes = 0.0
  for class, count in missing {
    rows = numbers_drawn(pack, class).sum(size => min(size, count) + 3)
    bytes += 8.0 * F64(rows) * F64(count + block + min(pack.size, count))
  }

  bytes
}

// Returns the chances that `size` stickers of a class that lacks `count` add none, one and so on.
pub fn chances_by_new(pack: Pack, class: Int, size: Int, count: Int) -> List<F64> {
  var state = List.filled(pack.stock.sizes.size, 0)
  state[class] = count
  if not pack.could_miss(state) { panic("no more are missing than the class has") }

  drawn = List.filled(size, class)
  total = pack.stock.count_ways(drawn)
  pack.stock.ways_to_add(drawn, state).map(ways => to_float(ways, total))
}

pub fn to_float(ways: Integer, total: Integer) -> F64 {
  ways.divide_to_float(total) else panic("a chance is from 0 to 1")
}

// Makes the functions below answer for this strip. That's quickest for one near the last.
pub fn Moves.look_at(edit self, number: StripNumber) {
  if replace(edit @strip_number, number) == number { return }
  var rest = number, first_turned = @wheels.size
  for place, wheel in @wheels {
    count = rest / wheel.stride
    rest %= wheel.stride
    if replace(edit @state[wheel.class], count) != count { first_turned = min(first_turned, place) }
  }

  @follow_wheels(first_turned)
}

fn Moves.follow_wheels(edit self, first: Int) {
  for place in first..@wheels.size {
    wheel = @wheels[place]
    follow(wheel.links, wheel.odds[@state[wheel.class]], @stages[place], edit @stages[place + 1])
  }
}

fn follow(links: [List<Link>], odds: [F64], before: [F64], edit after: [F64]) {
  for at, ways in links {
    var chance = 0.0
    for link in ways { chance += before[link.outcome] * odds[link.odds] }
    after[at] = chance
  }
}

// Returns the chance of each move with each of its draws.
pub fn Moves.chances(self) -> [F64] { @stages[@wheels.size] }

// Returns the chance of a move to another strip.
pub fn Moves.chance_of_leaving(self) -> F64 { @chances()[@draws.size..].sum() }

// Returns how many are missing in all, in this strip's state with this count.
pub fn Moves.count_missing(self, count: Int) -> Int {
  count + @wheels.sum(wheel => @state[wheel.class])
}

// Returns how many new stickers a pack adds on average, in this strip's state with this count.
pub fn Moves.expected_new(self, count: Int) -> F64 {
  var new = F64(count) * @holding[@long]
  for wheel in @wheels { new += F64(@state[wheel.class]) * @holding[wheel.class] }
  new
}

// Returns the lowest count in `from..to` at which the rest isn't ordered in this strip, or else
// `to`. If `orders` is true of a state, it has to be true with fewer missing.
pub fn Moves.first_to_buy(self, from: Int, to: Int, orders: fn([Int]) -> Bool) -> Int {
  // Most strips order nothing, so the lowest count is tried first.
  var low = from, high = to, tried = from, state = @state
  while low < high {
    state[@long] = tried
    if orders(state[..@holding.size]) { low = tried + 1 } else { high = tried }
    tried = (low + high) / 2
  }

  low
}
