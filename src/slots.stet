// A pack's slots, and the mixes of rarity classes that they can hold.
part proofs/slots

import big { Integer }
import ./tally { Tally }

pub type Weight = Int where it >= 1

// `class` is a rarity class's position in the album.
pub data Choice { class: Size, weight: Weight }

// A place for one sticker. Its class is one of the choices, with odds in proportion to the weights.
pub data Slot { choices: List<Choice> } where choices.size > 0

// The number of equally likely ways to choose a class for every slot.
pub spec fn ways_to_choose(slots: [Slot]) -> Int {
  claim result > 0

  last = slots.last() else return 1
  ways_to_choose(slots[..slots.size - 1]) * last.choices.sum(choice => choice.weight)
}

// How many of those ways give just the classes in `mix`, in any order. The last slot holds one of
// them, and the other slots hold the rest.
pub spec fn ways_to_hold(slots: [Slot], mix: [Int]) -> Int {
  decreases slots.size
  claim result == 0 or mix.size == slots.size

  last = slots.last() else return if mix.is_empty() { 1 } else { 0 }
  last.choices.sum(choice => if mix.find(choice.class) is some(at) {
    choice.weight * ways_to_hold(slots[..slots.size - 1], mix.without(at))
  } else {
    0
  })
}

pub fn count_ways_to_choose(slots: [Slot]) -> Integer {
  claim result.value() == ways_to_choose(slots)

  var product = Integer.from_int(1)
  for at, slot in slots {
    invariant product.value() == ways_to_choose(slots[..at])

    var weights = Integer.from_int(0)
    for choice in slot.choices { weights = weights.add_int(choice.weight) }
    product = product.mul(weights)
  }

  product
}

// Counts the ways to each mix. A mix is a sorted list with the class of each sticker in the pack.
pub fn class_mixes(slots: [Slot]) -> Tally {
  claim result.total() == ways_to_choose(slots)

  // Each mix gets its own share of that total, and is listed in just one order.
  claim every mix: List<Int> {
    result.ways_to(mix) == if mix.is_sorted() { ways_to_hold(slots, mix) } else { 0 }
  }

  var mixes = Tally.certain([])
  for at, slot in slots {
    // Each mix has its share of the slots so far.
    invariant every mix: List<Int> {
      mixes.ways_to(mix) == if mix.is_sorted() { ways_to_hold(slots[..at], mix) } else { 0 }
    }

    proof one_more_slot(slots[..at + 1], mixes)
    mixes = with_slot(mixes, slot)
  }

  mixes
}

fn with_slot(mixes: Tally, slot: Slot) -> Tally {
  proved require every mix, _ in mixes.ways { mix.is_sorted() }
  claim result.total() == mixes.total() * slot.choices.sum(choice => choice.weight)
  claim every mix: List<Int> {
    result.ways_to(mix) == slot.choices.sum(choice => ways_by_choice(mixes, choice, mix))
  }

  var longer = Tally.new()
  for at, choice in slot.choices {
    invariant longer.total() == mixes.total() * slot.choices[..at].sum(each => each.weight)
    invariant every mix: List<Int> {
      longer.ways_to(mix) == slot.choices[..at].sum(each => ways_by_choice(mixes, each, mix))
    }

    spec before = longer
    entries = mixes.ways.entry_list()
    for done, entry in entries {
      invariant longer.total()
        == before.total() + choice.weight * entries[..done].sum(each => each.value.value())
      invariant every mix: List<Int> {
        longer.ways_to(mix)
          == before.ways_to(mix)
            + choice.weight
              * entries[..done].sum(each => if grows_into(each.key, choice.class, mix) {
                each.value.value()
              } else {
                0
              })
      }

      mix_after = (entry.key + [choice.class]).sorted()
      prove every mix: List<Int> {
        (mix == mix_after) == grows_into(entry.key, choice.class, mix)
      } by {
        grows_by_sorting(entry.key, choice.class, mix_after, mix)
      }

      longer.add(mix_after, entry.value.mul_int(choice.weight))
    }

    prove every mix: List<Int> {
      longer.ways_to(mix) == before.ways_to(mix) + ways_by_choice(mixes, choice, mix)
    } by {
      one_mix_grows_into(mixes, choice, mix)
    }
  }

  longer
}
