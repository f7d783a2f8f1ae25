// Follows an album through any number of packs.
//
// A rare sticker can take more packs than could be opened one by one. But if no state has a higher
// chance than `rate` of a new sticker, it's as if each pack were set aside unopened, except with
// that chance, and those that are opened were richer to make up for it. The number that are opened
// is binomial. So the work depends on the stickers that are found, and not on the packs that it
// takes.
import big { Integer, Nat }
import ../memory
import ./cases { Cases }
import ./opener { Opener }
import ./strips { negligible }

// About how many packs are opened before the rate is worked out again.
const opened_per_leg = 64.0

// Up to this many packs, or above this rate, it's quicker just to open them all. A leg then has no
// more than these.
const few_packs = 32
const high_rate = 0.35

// Where an album may be after so many `packs`. `ordered` is the chance that the rest has been
// ordered, and `left` has the states in which it hasn't.
pub type Spread { pub readonly packs: Nat, pub readonly ordered: F64, left: Cases }

// A run of `packs`, after some `earlier` ones, that are opened at one rate. For each number of
// singles, `orders` has the chance of ordering them after opening none of these packs, one, two and
// so on.
pub type Leg { earlier: Nat, packs: Nat, rate: F64, orders: Map<Int, List<F64>> }

pub fn Spread.new(opener: Opener, cutoff: F64) -> Spread {
  Spread { packs: Nat.zero(), ordered: 0.0, left: opener.start(cutoff) }
}

// Returns a copy, if there's memory for one.
pub fn Spread.fork(self) -> Spread {
  memory.check_room(@left.count_bytes())
  self
}

// Whether there's no chance worth counting that the rest hasn't been ordered.
pub fn Spread.is_settled(self) -> Bool { @left.is_empty() }

// Returns the chance of the states that were left out. Rounding may make it a little negative.
pub fn Spread.chance_left_out(self) -> F64 { 1.0 - @ordered - @left.total() }

// Buys packs until there are at least `until` in all, or if that's none, until it's settled. The
// rest is ordered as soon as `orders` is true, which it has to be of a complete album, and of no
// state that this one may be in now.
pub fn Spread.buy(
  edit self,
  edit opener: Opener,
  until: Nat?,
  orders: fn([Int]) -> Bool,
) -> List<Leg> {
  var legs = List<Leg>()
  while @can_buy(until) { legs.push(@buy_leg(edit opener, until, orders)) }
  legs
}

// Buys as `buy` does, but stops short of the first leg in which anything may be ordered. Returns
// whether it got as far as `until`, and isn't settled.
pub fn Spread.buy_short_of_orders(
  edit self,
  edit opener: Opener,
  until: Nat?,
  orders: fn([Int]) -> Bool,
) -> Bool {
  while @can_buy(until) {
    var next = @fork()
    if not next.buy_leg(edit opener, until, orders).orders.is_empty() { return false }
    self = next
  }

  not @is_settled()
}

fn Spread.can_buy(self, until: Nat?) -> Bool {
  last = until else return not @is_settled()
  not @is_settled() and @packs.compare(last) < 0
}

fn Spread.buy_leg(edit self, edit opener: Opener, until: Nat?, orders: fn([Int]) -> Bool) -> Leg {
  to_go = until.map(last => last.checked_sub(@packs) else panic("no pack is taken back"))
  is_short = to_go is some(few) and few.compare(Nat.from_u64(few_packs)) <= 0
  highest = if is_short { 1.0 } else { opener.highest_rate(@left) }
  rate = if highest > high_rate { 1.0 } else { highest }
  opened = if rate == 1.0 { F64(few_packs) } else { opened_per_leg }
  var packs = (Integer.from_float(opened / rate) else panic("the rate isn't 0")).magnitude
  if to_go is some(most) and most.compare(packs) < 0 { packs = most }
  @run_leg(edit opener, packs, rate, orders)
}

fn Spread.run_leg(
  edit self,
  edit opener: Opener,
  packs: Nat,
  rate: F64,
  orders: fn([Int]) -> Bool,
) -> Leg {
  var leg = Leg { earlier: @packs, packs, rate, orders: Map() }
  weights = chances_of_opening(packs, rate)
  var latest = replace(edit @left, Cases(@left.cutoff))
  for count, weight in weights {
    if count > 0 {
      opened = opener.open(latest, rate, orders)
      for singles, chance in opened.ordered {
        leg.orders.get_or_insert_by(singles, () => List.filled(weights.size, 0.0))[count] = chance
      }

      latest = take opened.left
    }

    if rate < 1.0 and weight >= negligible { @left = @left.plus(latest, weight) }
  }

  if rate == 1.0 { @left = latest }
  @packs = @packs.add(packs)
  @ordered += leg.chance_of_ordering(_ => @packs)
  leg
}

// Returns the chance of ordering in this leg, after no more packs in all than `most_packs` allows
// for the number of singles. That's none if they can't be ordered at all.
pub fn Leg.chance_of_ordering(self, most_packs: fn(Int) -> Nat?) -> F64 {
  var sum = 0.0
  for singles, by_count in @orders {
    allowed = most_packs(singles)?.checked_sub(@earlier) else continue
    weights = chances_of_opening(if allowed.compare(@packs) < 0 { allowed } else { @packs }, @rate)
    var so_far = 0.0
    for count, weight in weights.first_items(by_count.size) {
      so_far += by_count[count]
      sum += weight * so_far
    }
  }

  sum
}

// Returns the chances that none of the packs is opened, one, two and so on, until they're
// negligible.
fn chances_of_opening(packs: Nat, rate: F64) -> List<F64> {
  if rate == 1.0 {
    all = packs.to_u64() else panic("a leg is short if every pack is opened")
    return List.filled(Int(all), 0.0) + [1.0]
  }

  count = packs.to_integer().to_float() else panic("a leg's length came from a float")
  var chances = List<F64>(), chance = (count * (-rate).log1p()).exp(), opened = 0.0
  while chance >= negligible or opened < count * rate {
    chances.push(chance)
    chance *= (count - opened) / (opened + 1.0) * rate / (1.0 - rate)
    opened += 1.0
  }

  chances
}
