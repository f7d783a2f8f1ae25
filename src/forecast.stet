// The expected cost of finishing the album.
//
// This follows the album forward with nothing ever ordered, and works out how many packs are opened
// in each state, on average. Once the advice is to order, it stays so. So following the advice buys
// just the packs that are opened before then, and orders the stickers that the others would find.
//
// This is in floating point. Every number here is positive, and none is subtracted from another, so
// rounding errors stay small next to the answer. No state costs more to finish from than the first,
// so leaving out the negligible ones changes a cost by no more than their share of it.
import math { ExactSum }
import ./advice { Advisor, Prices }
import ./pack { Pack }
import ./states/moves { Moves, chances_by_new, to_float }
import ./states/strips { Strip, negligible }
import ./states/sweep { Sweep }

// What's left to buy, on average: `packs` and `singles` by following the advice, or `packs_alone`
// by never ordering.
pub data Outlook { packs: F64 = 0.0, singles: F64 = 0.0, packs_alone: F64 = 0.0 }

// `after_a_pack` buys one pack whatever the advice is, and follows the advice from then on.
pub data Forecast { advised: Outlook, after_a_pack: Outlook }

// Returns the cost of the packs and the singles, in cents.
pub fn Outlook.cost(self, prices: Prices) -> F64 {
  @packs * F64(prices.pack.units) + @singles * F64(prices.single.units)
}

// Returns none if there are more states than could ever be solved.
pub fn count_states(missing: [Int]) -> Int? {
  var states = 1
  for count in missing { states = try states.checked_mul(count + 1) }
  if states <= Size.max_items() { states } else { none }
}

// Returns about the most memory that a forecast can take.
pub fn count_bytes(pack: Pack, missing: [Int]) -> F64 { sweep.count_bytes(pack, missing) }

pub fn forecast(advisor: Advisor, missing: [Int]) -> Forecast {
  require advisor.pack.could_miss(missing), count_states(missing) is not none

  advised = follow_advice(advisor, missing)
  if advisor.advise(missing) is :buy { return Forecast { advised, after_a_pack: advised } }

  // After one more pack, the advice is still to order whatever is left.
  Forecast {
    advised: Outlook { ..advised, singles: F64(missing.sum()) },
    after_a_pack: Outlook {
      ..advised,
      packs: 1.0,
      singles: left_after_pack(advisor.pack, missing),
    },
  }
}

// Returns how many stickers are still missing after one pack, on average.
//
// That's often exactly on a half cent, where the order of these sums decides how it's rounded. The
// owner's examples have such cases, some rounded up and some down.
fn left_after_pack(pack: Pack, missing: [Int]) -> F64 {
  var left = 0.0, adds_none = 0.0
  for at, ways in pack.ways_by_mix() {
    by_class = pack.mixes[at].classes
      .group_by(class => class)
      .values()
      .sorted_by(drawn => drawn.size)
      .map(drawn => chances_by_new(pack, drawn[0], drawn.size, missing[drawn[0]]))
    var chance = to_float(ways, pack.total)
    left += chance * left_if_any_new(by_class, missing.sum(), 0)
    for by_new in by_class { chance *= by_new[0] }
    adds_none += chance
  }

  left + adds_none * F64(missing.sum())
}

// Adds up what's left over the ways to draw these classes, once so many have been `found`.
fn left_if_any_new(by_class: [List<F64>], missing: Int, found: Int) -> F64 {
  by_new = by_class.first() else return if found == 0 { 0.0 } else { F64(missing - found) }
  var left = 0.0
  for new, chance in by_new {
    if chance > 0.0 {
      left += chance * left_if_any_new(by_class[1..], missing, found + new)
    }
  }

  left
}

fn follow_advice(advisor: Advisor, missing: [Int]) -> Outlook {
  pack = advisor.pack
  var moves = Moves(pack, missing), sweep = Sweep(pack, missing, moves.draws.size)
  long = moves.long
  sweep.reach(moves.strip_number, missing[long], missing[long] + 1)[missing[long]] = 1.0

  var packs = ExactSum(), singles = ExactSum(), packs_alone = ExactSum(), completed = 0.0
  loop {
    var strip = sweep.next() else break
    moves.look_at(strip.number)
    completed += count_packs(moves, edit strip)
    buying = moves.first_to_buy(strip.from, strip.to, state => advisor.advise(state) is :order)
    packs.add(strip.chances[buying..strip.to].sum())
    packs_alone.add(strip.chances[strip.from..strip.to].sum())
    var found = 0.0
    for count in strip.from..buying { found += strip.chances[count] * moves.expected_new(count) }
    singles.add(found)
    sweep.pass_on(moves, strip)
    sweep.put_back(strip)
  }

  // This catches too much being left out as negligible, or lost in rounding.
  if not ((completed - 1.0).abs() <= 1e-9) { panic("packs alone complete the album in the end") }

  Outlook { packs: packs.value(), singles: singles.value(), packs_alone: packs_alone.value() }
}

// Replaces the chance of arriving in each state from another strip with the packs that are opened
// there. Returns the chance of the complete album, where none are, if it's in this strip.
fn count_packs(moves: Moves, edit strip: Strip) -> F64 {
  chances = moves.chances()
  leaving = moves.chance_of_leaving()
  var count = strip.to
  while count > strip.from {
    count -= 1
    reached = replace(edit strip.chances[count], 0.0)
    if count == 0 and strip.number == 0 { return reached }
    if reached < negligible {
      if strip.to == count + 1 { strip.to = count }
      continue
    }

    var adds_some = leaving, adds_none = 0.0
    for at, draw in moves.draws {
      adds_some += chances[at] * draw.any_new[count]
      adds_none += chances[at] * draw.by_new[0][count]
    }

    // The exact odds are proved to total one, but no proof covers putting them together here.
    if not ((adds_none + adds_some - 1.0).abs() <= 1e-9) { panic("a pack's chances total one") }

    // Packs are opened until one adds something.
    packs = reached / adds_some
    strip.chances[count] = packs
    for at, draw in moves.draws {
      most_new = min(draw.by_new.size - 1, count)
      strip.from = min(strip.from, count - most_new)
      for new in 1..=most_new {
        strip.chances[count - new] += packs * chances[at] * draw.by_new[new][count]
      }
    }
  }

  strip.from += strip.chances[strip.from..strip.to].find_where(packs => packs > 0.0) else 0
  0.0
}
