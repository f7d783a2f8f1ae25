// Opens a pack in every state that the album may be in, and gives the states that it may be in
// then.
import ./cases { Cases, add_products, add_times, negligible }
import ./pack { Pack }
import ./recipes { Layout, Recipe, Share }

// `ordered` has the chance that the rest was ordered, for each number of singles. `left` has the
// states in which it wasn't.
pub data Opened { left: Cases, ordered: Map<Int, F64> }

// A recipe whose gains in the long class are laid out as strips are. So `by_new[new][count]` is the
// chance of `new` stickers of that class, when it lacks `count`.
data StripRecipe { chance: F64, by_new: List<List<F64>>, any_new: List<F64>, others: List<Share> }

fn StripRecipe.new(recipe: Recipe, long: Int, missing: Int) -> StripRecipe {
  others = recipe.shares.filter(share => share.class != long)
  share = recipe.shares.first_where(each => each.class == long) else return StripRecipe {
    chance: recipe.chance,
    by_new: [List.filled(missing + 1, 1.0)],
    any_new: List.filled(missing + 1, 0.0),
    others,
  }

  by_new = List.filled_by(
    share.gains[missing].by_new.size,
    new => share.gains.map(gains => gains.by_new.get(new) else 0.0),
  )

  any_new = share.gains.map(gains => gains.any_new)
  StripRecipe { chance: recipe.chance, by_new, any_new, others }
}

pub type Opener {
  pub readonly pack_size: Int,
  missing: List<Int>,
  long: Int,
  layout: Layout,
  recipes: List<StripRecipe>,
}

pub fn Opener.new(pack: Pack, missing: [Int]) -> Opener {
  require pack.could_miss(missing)

  // The recipes are held twice for a moment, and a mix may be given gains that it didn't have.
  longest = missing.max() else panic("an album has a class")
  padding = 16.0 * F64(pack.mixes.size) * F64(longest + 1)
  cases.check_room(2.0 * recipes.count_bytes(pack, missing) + padding)

  wheels = List.filled_by(missing.size, class => Int(class)).sorted_by(class => -missing[class])
  long = wheels[0]
  layout = Layout(pack, missing, wheels)
  Opener {
    pack_size: pack.size,
    missing,
    long,
    layout,
    recipes: recipes.for_pack(pack, missing, layout.strides)
      .map(recipe => StripRecipe(recipe, long, missing[long])),
  }
}

// Returns the state that the album is in now, which is certain.
pub fn Opener.start(self) -> Cases {
  var start = Cases { fewest: @missing[@long], width: 1 }
  number = @layout.wheels[1..].sum(class => @missing[class] * @layout.strides[class])
  start.add(number, start.fewest, [1.0], 1.0)
  start
}

// Opens a pack, and orders the rest in each state for which `orders` is true. If it's true of one,
// it has to be true with fewer missing.
//
// With a `rate` below one, the pack stands for 1 / rate packs, of which all the others add nothing.
// No state in `before` may have a higher chance than that of a new sticker.
pub fn Opener.open(self, before: Cases, rate: F64, orders: fn([Int]) -> Bool) -> Opened {
  var after = before.room_for(@pack_size)
  var state = copy @missing, stays = List.filled(before.width, 0.0)
  var drawn = Drawn { with_new: List.filled(after.width, 0.0), all: List.filled(after.width, 0.0) }
  for number, strip in before.strips {
    @look_up(number, edit state)
    for recipe in @recipes {
      drawn.fill(recipe, strip, before.fewest)
      drawn.share_out(edit after, recipe.others, state, number, number, recipe.chance / rate)
    }

    @chances_of_new(state, before.fewest, edit stays)
    for at, chance in strip { stays[at] = chance * (1.0 - stays[at] / rate) }
    after.add(number, before.fewest, stays, 1.0)
  }

  ordered = @take_orders(edit after, orders)
  after.trim()
  Opened { left: after, ordered }
}

// Returns the highest chance that a pack adds a new sticker, in any of these states. It's no higher
// in those that they lead to.
pub fn Opener.highest_rate(self, states: Cases) -> F64 {
  var highest = 0.0, state = copy @missing, rate = [0.0]
  for number, strip in states.strips {
    most = strip.find_last_where(chance => chance > 0.0) else continue
    @look_up(number, edit state)
    @chances_of_new(state, states.fewest + most, edit rate)
    highest = max(highest, rate[0])
  }

  highest
}

fn Opener.look_up(self, number: Int, edit state: [Int]) {
  var rest = number
  for class in reverse @layout.wheels {
    state[class] = rest / @layout.strides[class]
    rest %= @layout.strides[class]
  }
}

// Gives the chance of a new sticker in each state of a strip, from the one with `fewest` missing.
// It adds up the ways to one, as subtracting from a certainty would lose a very small chance.
fn Opener.chances_of_new(self, state: [Int], fewest: Int, edit chances: [F64]) {
  chances.fill(0.0)
  var in_others = 0.0
  for recipe in @recipes {
    var none_in_others = recipe.chance
    for share in recipe.others {
      gains = share.gains[state[share.class]]
      in_others += none_in_others * gains.any_new
      none_in_others *= gains.by_new[0]
    }

    add_times(edit chances, recipe.any_new[fewest..fewest + chances.size], none_in_others)
  }

  for edit chance in chances { chance += in_others }
}

// Removes the states that order, and returns their chance for each number of singles.
fn Opener.take_orders(self, edit states: Cases, orders: fn([Int]) -> Bool) -> Map<Int, F64> {
  var ordered = Map<Int, F64>(), state = copy @missing
  fewest = states.fewest
  for number, edit strip in states.strips {
    @look_up(number, edit state)
    for at, edit chance in strip {
      if chance < negligible { continue }
      state[@long] = fewest + at
      if not orders(state) { break }
      ordered.get_or_insert(state.sum(), 0.0) += replace(edit chance, 0.0)
    }
  }

  ordered
}

// A strip's chances once a recipe's stickers of the long class are drawn: for `all` the ways to
// draw them, and for just those `with_new` ones. They end at the same state as the strip does.
data Drawn { with_new: List<F64>, all: List<F64> }

fn Drawn.fill(edit self, recipe: StripRecipe, strip: [F64], fewest: Int) {
  start = @all.size - strip.size
  @with_new.fill(0.0)
  for new in 1..min(recipe.by_new.size, @all.size) {
    too_few = max(new - fewest, 0)  // These states don't lack so many.
    add_products(
      edit @with_new[start + too_few - new..@all.size - new],
      strip[too_few..],
      recipe.by_new[new][fewest + too_few..fewest + strip.size],
    )
  }

  @all.copy_from(@with_new)
  add_products(edit @all[start..], strip, recipe.by_new[0][fewest..fewest + strip.size])
}

// Adds these chances to each strip that the other classes' shares lead to from the one that's been
// `reached`. It leaves out the packs that add nothing, which would stay in the strip `from`.
fn Drawn.share_out(
  self,
  edit after: Cases,
  shares: [Share],
  state: [Int],
  from: Int,
  reached: Int,
  weight: F64,
) {
  share = shares.first() else return after.add(
    reached,
    after.fewest,
    if reached == from { @with_new[..] } else { @all[..] },
    weight,
  )

  for new, chance in share.gains[state[share.class]].by_new {
    @share_out(edit after, shares[1..], state, from, reached - new * share.stride, weight * chance)
  }
}
