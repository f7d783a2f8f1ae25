// Why adding one slot at a time gives each mix its share.
part of slots

// Whether one more sticker of this class turns the sorted mix `shorter` into the sorted `mix`.
spec fn grows_into(shorter: [Int], class: Int, mix: [Int]) -> Bool {
  mix.is_sorted() and mix.find(class) is some(at) and shorter == mix.without(at)
}

// The ways to `mix` in which the next slot takes this choice.
spec fn ways_by_choice(mixes: Tally, choice: Choice, mix: List<Int>) -> Int {
  if mix.is_sorted() and mix.find(choice.class) is some(at) {
    choice.weight * mixes.ways_to(mix.without(at))
  } else {
    0
  }
}

proof fn same_when_sorted(a: [Int], b: [Int]) {
  require a.is_sorted(), b.is_sorted(), is_permutation(a, b)
  claim a == b

  permutation_sorted(a, b, (x, y) => x < y)
}

proof fn grows_by_sorting(shorter: [Int], class: Int, sorted: [Int], mix: [Int]) {
  require shorter.is_sorted(), sorted.is_sorted(), is_permutation(sorted, shorter + [class])
  claim (mix == sorted) == grows_into(shorter, class, mix)

  if mix.is_sorted() and mix.find(class) is some(at) {
    if mix == sorted { same_when_sorted(shorter, mix.without(at)) }

    if shorter == mix.without(at) { same_when_sorted(mix, sorted) }
  }
}

proof fn one_mix_grows_into(mixes: Tally, choice: Choice, mix: List<Int>) {
  claim ways_by_choice(mixes, choice, mix)
    == choice.weight
      * mixes.ways.entry_list()
        .sum(each => if grows_into(each.key, choice.class, mix) { each.value.value() } else { 0 })
}

proof fn one_more_slot(slots: [Slot], mixes: Tally) {
  require slots.size > 0
  require every mix: List<Int> {
    mixes.ways_to(mix)
      == if mix.is_sorted() { ways_to_hold(slots[..slots.size - 1], mix) } else { 0 }
  }

  claim every mix: List<Int> {
    slots[slots.size - 1].choices.sum(choice => ways_by_choice(mixes, choice, mix))
      == if mix.is_sorted() { ways_to_hold(slots, mix) } else { 0 }
  } by {
    prove every at in 0..mix.size {
      if mix.is_sorted() {
        mix.without(at).is_sorted()
          and mixes.ways_to(mix.without(at))
            == ways_to_hold(slots[..slots.size - 1], mix.without(at))
      }
    }
  }
}
