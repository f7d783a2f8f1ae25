// Opens a pack in every state that the album may be in, and gives the states that it may be in
// then.
import ./pack { Pack }
import ./recipes { Layout, Recipe, Share }

// A state that's less likely than this is left out. It would take a hundred billion of them to
// change a chance by a billionth.
pub const negligible = 1e-20

// A state that the album may be in, by its number. A list of cases goes from the highest number
// down.
pub data Case { number: Int, chance: F64 }

// `ordered` has the chance that the rest was ordered, for each number of singles. `cases` are the
// states in which it wasn't.
pub data Opened { cases: List<Case> = [], ordered: Map<Int, F64> = Map() }

// `ring` adds up the chances of the states that are still to be listed, and is otherwise all zero.
// `state` is the one that's being looked at.
pub type Opener {
  missing: List<Int>,
  layout: Layout,
  recipes: List<Recipe>,
  ring: List<F64>,
  state: List<Int>,
}

pub fn Opener.new(pack: Pack, missing: [Int]) -> Opener {
  require pack.could_miss(missing)

  // The commonest class fills first. If it turns slowest, the states that are left after that have
  // no gaps between their numbers.
  var wheels = List.filled_by(missing.size, class => Int(class))
  holding = wheels.map(class => pack.count_ways_holding(class))
  wheels.sort_with((a, b) => holding[a].compare(holding[b]) < 0)

  layout = Layout(pack, missing, wheels)
  Opener {
    missing,
    layout,
    recipes: recipes.for_pack(pack, missing, layout.strides),
    ring: List.filled(layout.ring_size, 0.0),
    state: missing,
  }
}

// Returns the state that the album is in now, which is certain.
pub fn Opener.start(self) -> Case {
  Case {
    number: @layout.wheels.sum(class => @missing[class] * @layout.strides[class]),
    chance: 1.0,
  }
}

// Opens a pack, and orders the rest in each state for which `orders` is true. It has to be false
// for those in `before`.
//
// With a `rate` below one, the pack stands for 1 / rate packs, of which all the others add nothing.
// No state in `before` may have a higher chance than that of a new sticker.
pub fn Opener.open(edit self, before: [Case], rate: F64, orders: fn([Int]) -> Bool) -> Opened {
  var opened = Opened {}
  for at, case in before {
    // A pack only leads to lower numbers, so all that can reach this state has reached it.
    arrived = @take_chance(case.number)
    @look_at(case.number)
    for recipe in @recipes {
      chance = case.chance * recipe.chance / rate
      share_out(edit @ring, recipe.shares, @state, case.number, chance)
    }

    // What stays here depends on the rate, and not on the packs that were seen to add nothing.
    _ = @take_chance(case.number)
    opened.keep(case.number, arrived + case.chance * (1.0 - @chance_of_new() / rate))

    next = before.get(at + 1)?.number else -1
    for number in reverse max(next, case.number - @ring.size) + 1..case.number {
      chance = @take_chance(number)
      if chance < negligible { continue }
      @look_at(number)
      if orders(@state) {
        opened.ordered.get_or_insert(@state.sum(), 0.0) += chance
      } else {
        opened.keep(number, chance)
      }
    }
  }

  opened
}

// Returns the highest chance that a pack adds a new sticker, in any of these states. It's no higher
// in those that they lead to.
pub fn Opener.highest_rate(edit self, cases: [Case]) -> F64 {
  var highest = 0.0
  for case in cases {
    @look_at(case.number)
    highest = max(highest, @chance_of_new())
  }

  highest
}

fn Opened.keep(edit self, number: Int, chance: F64) {
  if chance >= negligible { @cases.push(Case { number, chance }) }
}

fn Opener.look_at(edit self, number: Int) {
  var rest = number
  for class in reverse @layout.wheels {
    @state[class] = rest / @layout.strides[class]
    rest %= @layout.strides[class]
  }
}

fn Opener.take_chance(edit self, number: Int) -> F64 {
  replace(edit @ring[number & (@ring.size - 1)], 0.0)
}

// This adds up the ways to a new sticker, as subtracting from one would lose a very small chance.
fn Opener.chance_of_new(self) -> F64 {
  var adds_some = 0.0
  for recipe in @recipes {
    var adds_none = recipe.chance
    for share in recipe.shares {
      gains = share.gains[@state[share.class]]
      adds_some += adds_none * gains.any_new
      adds_none *= gains.by_new[0]
    }
  }

  adds_some
}

// Splits the chance among the states that these shares lead to, from the one with this number.
fn share_out(edit ring: [F64], shares: [Share], state: [Int], number: Int, chance: F64) {
  share = shares[0]
  for new, part in share.gains[state[share.class]].by_new {
    reached = number - new * share.stride
    if shares.size == 1 {
      ring[reached & (ring.size - 1)] += chance * part
    } else {
      share_out(edit ring, shares[1..], state, reached, chance * part)
    }
  }
}
