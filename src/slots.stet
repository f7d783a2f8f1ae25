// A pack's slots, and the mixes of rarity classes that they can hold.
import big { Integer }
import ./tally { Tally }

pub type Weight = Int where it >= 1

// `class` is a rarity class's position in the album.
pub data Choice { class: Size, weight: Weight }

// A place for one sticker. Its class is one of the choices, with odds in proportion to the weights.
pub data Slot { choices: List<Choice> } where choices.size > 0

// The number of equally likely ways to choose a class for every slot.
pub spec fn ways_to_choose(slots: [Slot]) -> Int {
  claim result > 0

  last = slots.last() else return 1
  ways_to_choose(slots[..slots.size - 1]) * last.choices.sum(choice => choice.weight)
}

pub fn count_ways_to_choose(slots: [Slot]) -> Integer {
  claim result.value() == ways_to_choose(slots)

  var product = Integer.from_int(1)
  for at, slot in slots {
    invariant product.value() == ways_to_choose(slots[..at])

    var weights = Integer.from_int(0)
    for choice in slot.choices { weights = weights.add_int(choice.weight) }
    product = product.mul(weights)
  }

  product
}

// Counts the ways to each mix. A mix is a sorted list with the class of each sticker in the pack.
pub fn class_mixes(slots: [Slot]) -> Tally {
  claim result.total() == ways_to_choose(slots)

  var mixes = Tally.certain([])
  for slot in slots { mixes = with_slot(mixes, slot) }

  mixes
}

fn with_slot(mixes: Tally, slot: Slot) -> Tally {
  claim result.total() == mixes.total() * slot.choices.sum(choice => choice.weight)

  var longer = Tally.new()
  for at, choice in slot.choices {
    invariant longer.total() == mixes.total() * slot.choices[..at].sum(each => each.weight)

    spec before = longer.total()
    entries = mixes.ways.entry_list()
    for done, entry in entries {
      invariant longer.total()
        == before + choice.weight * entries[..done].sum(each => each.value.value())

      longer.add((entry.key + [choice.class]).sorted(), entry.value.mul_int(choice.weight))
    }
  }

  longer
}
