// A model for albums that are too large to follow every sticker. It counts them by class, and fills
// a pack slot by slot in floating point, where the program groups the slots into mixes.
import ./model { Game }

pub type ClassCount = Int where 1 <= it <= 4
pub type SlotCount = Int where 1 <= it <= 5
pub type SlotWeight = Int where 0 <= it <= 9
pub type Few = Int where 0 <= it <= 3
pub type Many = Int where 0 <= it <= 16

// What a test draws. One class may lack many stickers, and the others lack a few.
pub data LargerSketch {
  class_count: ClassCount,
  long_class: Few,
  many: Many,
  few: [Few; 4],
  owned: [Many; 4],
  slot_count: SlotCount,
  slots: [[SlotWeight; 4]; 5],
  no_duplicates: Bool,
}

pub fn LargerSketch.missing(self) -> List<Int> {
  var missing = List.filled_by(@class_count, class => Int(@few[class]))
  missing[@long_class % @class_count] += @many
  missing
}

pub fn LargerSketch.game(self) -> Game {
  missing = @missing()
  sizes = List.filled_by(@class_count, class => missing[class] + @owned[class])
  slots = List.filled_by(@slot_count, at => List.filled_by(@class_count, c => Int(@slots[at][c])))
  Game.empty(sizes, slots, @no_duplicates)
}

// Returns each state that's left by finding some of `missing`. None comes before one that it can
// lead to.
pub fn states_within(missing: [Int]) -> List<List<Int>> {
  var states: List<List<Int>> = [[]]
  for most in missing {
    states = states.flat_map(state => List.filled_by(most + 1, count => state + [Int(count)]))
  }

  states
}

// Returns the chance of each state that one pack can lead to.
pub fn after_pack(game: Game, missing: [Int]) -> Map<List<Int>, F64> {
  sizes = game.count_by_class(game.missing)

  // Each has what's still missing, and how many stickers of each class the next one is drawn from.
  var partly_open = Map.of_pairs([((copy missing, sizes), 1.0)])
  for weights in game.slots {
    var next = Map<(List<Int>, List<Int>), F64>()
    for (left, pools), chance in partly_open {
      for class, weight in weights {
        if weight == 0 { continue }
        each_sticker = chance * F64(weight) / F64(weights.sum() * pools[class])
        pools_after = if game.no_duplicates { one_fewer(pools, class) } else { copy pools }
        owned = pools[class] - left[class]
        if owned > 0 {
          next.get_or_insert((left, pools_after), 0.0) += each_sticker * F64(owned)
        }

        if left[class] > 0 {
          next.get_or_insert((one_fewer(left, class), pools_after), 0.0) += each_sticker
            * F64(left[class])
        }
      }
    }

    partly_open = next
  }

  var after = Map<List<Int>, F64>()
  for (left, _), chance in partly_open { after.get_or_insert(left, 0.0) += chance }
  after
}

fn one_fewer(take counts: List<Int>, class: Int) -> List<Int> {
  counts[class] -= 1
  counts
}

// Costs both choices in every state, and returns the lower cost in each.
pub fn lowest_costs(
  game: Game,
  missing: [Int],
  pack: F64,
  single: F64,
  limit: Int,
) -> Map<List<Int>, F64> {
  var costs = Map<List<Int>, F64>()
  for state in states_within(missing) {
    var spent = pack, progress = 0.0
    for left, chance in after_pack(game, state) {
      if left == state { continue }
      spent += chance * costs[left]
      progress += chance
    }

    order = if state.sum() <= limit { single * F64(state.sum()) } else { F64.infinity() }
    costs[state] = if state.sum() == 0 { 0.0 } else { min(order, spent / progress) }
  }

  costs
}

// Returns the chance that the album is complete after no packs, one, two and so on.
pub fn chances_of_completing(game: Game, missing: [Int], most_packs: Int) -> List<F64> {
  states = states_within(missing)
  positions = Map.of_pairs(List.filled_by(states.size, at => (states[at], at)))
  moves = states.map(state => after_pack(game, state).map((left, step) => (positions[left], step)))
  var by_state = states.map(state => if state.sum() == 0 { 1.0 } else { 0.0 })
  var chances = List<F64>()
  for _ in 0..=most_packs {
    chances.push(by_state[states.size - 1])
    by_state = moves.map(steps => steps.map(((left, step)) => step * by_state[left]).sum())
  }

  chances
}

// Returns the chance that a given sticker of this class isn't in a pack.
pub fn chance_of_lacking(game: Game, class: Int) -> F64 {
  sticker = List.filled_by(game.class_count, each => if each == class { 1 } else { 0 })
  after_pack(game, sticker).get(sticker) else 0.0
}
