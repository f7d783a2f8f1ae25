// A slow and obvious model of small albums. It follows every single sticker, where the program only
// counts them by class, and works out its answers without the program's code. Only `Game.pack` and
// `Terms.prices` use that, to hand the same album to the program.
import ./advice { Prices }
import ./fraction { Fraction, fraction }
import ./pack { Pack }
import ./slots { Choice, Slot }
import ./stock { Stock }

pub type ClassSize = Int where 1 <= it <= 3
pub type SlotWeight = Int where 0 <= it <= 3
pub type SlotPlan = [SlotWeight; 3]
pub type ClassCount = Int where 1 <= it <= 3
pub type SlotCount = Int where 1 <= it <= 3

// What a test draws. `game` makes a valid album out of any of these.
pub data Sketch {
  class_count: ClassCount,
  sizes: [ClassSize; 3],
  slot_count: SlotCount,
  slots: [SlotPlan; 3],
  no_duplicates: Bool,
  owned: [Bool; 9],
}

// `classes` has each sticker's class, and `slots` has each slot's weight for each class.
pub data Game {
  class_count: Int,
  classes: List<Int>,
  slots: List<List<Int>>,
  no_duplicates: Bool,
  missing: List<Int>,
}

pub fn Sketch.game(self) -> Game {
  slots = List.filled_by(@slot_count, at => List.filled_by(@class_count, c => Int(@slots[at][c])))
  empty = Game.empty(List.filled_by(@class_count, c => Int(@sizes[c])), slots, @no_duplicates)
  Game { ..empty, missing: empty.missing.filter(sticker => not @owned[sticker]) }
}

// Returns an album with nothing owned. It adds to the sizes and the weights if that's needed to
// make it valid.
pub fn Game.empty(sizes: [Int], take slots: List<List<Int>>, no_duplicates: Bool) -> Game {
  for edit weights in slots {
    if weights.sum() == 0 { weights[0] = 1 }
  }

  var classes = List<Int>()
  for class, size in sizes {
    if slots.all(weights => weights[class] == 0) { slots[0][class] = 1 }
    needed = if no_duplicates { slots.count(weights => weights[class] > 0) } else { 1 }
    classes.grow_by(max(size, needed), class)
  }

  missing = List.filled_by(classes.size, sticker => Int(sticker))
  Game { class_count: sizes.size, classes, slots, no_duplicates, missing }
}

pub fn Game.pack(self) -> Pack {
  sizes = List.filled_by(@class_count, class => Size(@classes.count(each => each == class)))
  places = @slots.map(weights => {
    var choices = List<Choice>()
    for class, weight in weights {
      if weight > 0 { choices.push(Choice { class, weight }) }
    }

    Slot { choices }
  })

  Pack.new(Stock { sizes, no_duplicates: @no_duplicates }, places) catch _ {
    panic("a game's pack is valid")
  }
}

pub fn Game.count_by_class(self, stickers: [Int]) -> List<Int> {
  List.filled_by(@class_count, class => stickers.count(sticker => @classes[sticker] == class))
}

// Returns the chance of each sorted list of stickers that a pack can hold.
pub fn Game.possible_packs(self) -> Map<List<Int>, Fraction> {
  var packs = Map<List<Int>, Fraction>()
  packs[List<Int>()] = fraction(1)
  for weights in @slots {
    var fuller = Map<List<Int>, Fraction>()
    for held, chance in packs {
      allowed = List
        .filled_by(@classes.size, sticker => Int(sticker))
        .filter(sticker => weights[@classes[sticker]] > 0)
        .filter(sticker => not (@no_duplicates and held.has(sticker)))
      for sticker in allowed {
        class = @classes[sticker]
        rivals = allowed.count(other => @classes[other] == class)
        step = fraction(weights[class], weights.sum() * rivals)
        add_chance(edit fuller, (held + [sticker]).sorted(), chance.times(step))
      }
    }

    packs = fuller
  }

  packs
}

// Returns the chance of each list of stickers that can still be missing after one of `packs`.
pub fn after_pack(packs: Map<List<Int>, Fraction>, missing: [Int]) -> Map<List<Int>, Fraction> {
  var after = Map<List<Int>, Fraction>()
  for held, chance in packs {
    add_chance(edit after, missing.filter(sticker => not held.has(sticker)), chance)
  }

  after
}

// Returns the chance that the album is complete after no packs, one, two and so on.
pub fn Game.chances_of_completing(self, most_packs: Int) -> List<Fraction> {
  packs = @possible_packs()
  var albums = Map.of_pairs([(@missing, fraction(1))]), chances = List<Fraction>()
  for _ in 0..=most_packs {
    chances.push(albums.get(List<Int>()) else fraction(0))
    var next = Map<List<Int>, Fraction>()
    for missing, chance in albums {
      for left, step in after_pack(packs, missing) {
        add_chance(edit next, left, chance.times(step))
      }
    }

    albums = next
  }

  chances
}

pub type SmallPrice = Int where 0 <= it <= 8
pub type SmallLimit = Int where 0 <= it <= 9

// The prices are in cents.
pub data Terms { pack: SmallPrice, single: SmallPrice, limit: SmallLimit }

pub fn Terms.prices(self) -> Prices {
  Prices { pack: advice.Money.units(@pack), single: advice.Money.units(@single), limit: @limit }
}

// The expected remaining cost of each choice, if every later choice is the cheaper one. A choice
// that isn't open has none.
pub data Costs { order: Fraction?, buy: Fraction? }

pub fn Costs.says_order(self) -> Bool {
  order = @order else return false
  buy = @buy else return true
  order.is_at_most(buy)
}

pub fn Costs.lowest(self) -> Fraction {
  (if @says_order() { @order } else { @buy }) else panic("one choice is always open")
}

// Returns the costs for each part of the game's missing stickers.
pub fn Game.costs(self, terms: Terms) -> Map<List<Int>, Costs> {
  var parts = [List<Int>()].map(empty => copy empty)
  for sticker in @missing { parts = parts + parts.map(part => part + [sticker]) }

  // A part comes after all of its own parts.
  packs = @possible_packs()
  var costs = Map<List<Int>, Costs>()
  for part in parts {
    var spent = fraction(terms.pack), progress = fraction(0)
    for left, chance in after_pack(packs, part) {
      if left == part { continue }
      spent = spent.plus(chance.times(costs[left].lowest()))
      progress = progress.plus(chance)
    }

    costs[part] = Costs {
      order: if part.size <= terms.limit { fraction(terms.single * part.size) } else { none },
      buy: if part.is_empty() { none } else { spent.over(progress) },
    }
  }

  costs
}

fn add_chance(edit chances: Map<List<Int>, Fraction>, key: List<Int>, chance: Fraction) {
  edit total = chances.get_or_insert(key, fraction(0))
  total = total.plus(chance)
}
