// The expected cost of finishing the album.
//
// A state is the number missing in each class. A pack leads to the same state or to one with fewer
// missing, so the states are solved in turn, from the complete album up to this one.
//
// This is in floating point. Every number here is positive, and none is subtracted from another, so
// rounding errors stay small next to the answer.
import ./advice { Advisor, Prices }
import ./pack { Pack }
import ./recipes { Layout, Recipe, Share }

// What's left to buy, on average: `packs` and `singles` by following the advice, or `packs_alone`
// by never ordering.
pub data Outlook { packs: F64 = 0.0, singles: F64 = 0.0, packs_alone: F64 = 0.0 }

// `after_a_pack` buys one pack whatever the advice is, and follows the advice from then on.
pub data Forecast { advised: Outlook, after_a_pack: Outlook }

// Returns the cost of the packs and the singles, in cents.
pub fn Outlook.cost(self, prices: Prices) -> F64 {
  @packs * F64(prices.pack.units) + @singles * F64(prices.single.units)
}

fn Outlook.add(edit self, other: Outlook, factor: F64) {
  @packs += other.packs * factor
  @singles += other.singles * factor
  @packs_alone += other.packs_alone * factor
}

const one_pack = Outlook { packs: 1.0, packs_alone: 1.0 }

// Returns none if there are more states than could ever be solved.
pub fn count_states(missing: [Int]) -> Int? {
  var states = 1
  for count in missing { states = try states.checked_mul(count + 1) }
  if states <= Size.max_items() { states } else { none }
}

// Returns about how much memory the forecast takes, or none if that's more than any computer has.
pub fn count_bytes(pack: Pack, missing: [Int]) -> Size? {
  require count_states(missing) is not none

  ring_bytes = F64(layout(pack, missing).ring_size) * outlook_bytes
  Size.of(try (ring_bytes + recipes.count_bytes(pack, missing)).to_int())
}

const outlook_bytes = 24.0

// The ring is smallest if the class with the most missing turns slowest.
fn layout(pack: Pack, missing: [Int]) -> Layout {
  wheels = List.filled_by(missing.size, class => Int(class)).sorted_by(class => missing[class])
  Layout(pack, missing, wheels)
}

pub fn forecast(advisor: Advisor, missing: [Int]) -> Forecast {
  require advisor.pack.could_miss(missing), count_states(missing) is not none

  var solver = Solver(advisor.pack, missing)
  loop {
    pack = solver.next_pack()
    var bought = one_pack
    bought.add(pack.gained, 1.0)

    // Buying on repeats the pack until it adds something.
    var advised = Outlook {}
    if solver.index > 0 { advised.add(bought, 1.0 / pack.adds_some) }
    if advisor.advise(solver.state) is :order {
      advised = Outlook { ..advised, packs: 0.0, singles: F64(solver.state.sum()) }
    }

    if solver.state == missing {
      bought.add(advised, pack.adds_none)
      return Forecast { advised, after_a_pack: bought }
    }

    solver.advance(advised)
  }
}

// What a pack does in one state. `gained` adds up the outlooks of the other states that it can lead
// to, each times its chance.
data NextPack { adds_none: F64 = 0.0, adds_some: F64 = 0.0, gained: Outlook = Outlook {} }

// `solved` is the ring, and `index` is the number of the `state` that's being solved.
type Solver {
  missing: List<Int>,
  wheels: List<Int>,
  recipes: List<Recipe>,
  solved: List<Outlook>,
  state: List<Int>,
  index: Int = 0,
}

fn Solver.new(pack: Pack, missing: [Int]) -> Solver {
  Layout { wheels, strides, ring_size } = layout(pack, missing)
  Solver {
    missing,
    wheels,
    recipes: recipes.for_pack(pack, missing, strides),
    solved: List.filled(ring_size, Outlook {}),
    state: List.filled(missing.size, 0),
  }
}

fn Solver.next_pack(self) -> NextPack {
  var next = NextPack {}
  for recipe in @recipes {
    var adds_none = recipe.chance
    for share in recipe.shares {
      gains = share.gains[@state[share.class]]
      next.adds_some += adds_none * gains.any_new
      adds_none *= gains.by_new[0]
    }

    next.adds_none += adds_none
    next.gained.add(@average(recipe.shares, @index), recipe.chance)
  }

  // The exact odds are proved to total one, but no proof covers putting them together here.
  if not ((next.adds_none + next.adds_some - 1.0).abs() <= 1e-9) {
    panic("a pack's chances total one")
  }

  next
}

// Averages the outlooks of the states that these shares lead to, from the state numbered `index`.
fn Solver.average(self, shares: [Share], index: Int) -> Outlook {
  share = shares.first() else return @solved[@ring_position(index)]
  var sum = Outlook {}
  for new, chance in share.gains[@state[share.class]].by_new {
    reached = index - new * share.stride
    outlook = if shares.size == 1 {
      @solved[@ring_position(reached)]
    } else {
      @average(shares[1..], reached)
    }

    sum.add(outlook, chance)
  }

  sum
}

fn Solver.ring_position(self, index: Int) -> Int { index & (@solved.size - 1) }

// Records the outlook for this state, and moves on to the next.
fn Solver.advance(edit self, outlook: Outlook) {
  @solved[@ring_position(@index)] = outlook
  @index += 1

  // The state that's being solved has to count for nothing in `average`.
  @solved[@ring_position(@index)] = Outlook {}
  for class in @wheels {
    if @state[class] < @missing[class] {
      @state[class] += 1
      return
    }

    @state[class] = 0
  }
}
