// Counts a class's stickers as owned, on the way or missing.
import ../stickers { Run }

pub fn count(runs: [Run]) -> Int {
  claim result == runs.sum(run => run.last - run.first + 1)

  runs.sum(run => run.count())
}

// `ordered` includes the stickers that have since come.
pub data Counts { owned: Int, on_the_way: Int, missing: Int, ordered: Int }

pub fn count_class(runs: [Run], owned: [Run], ordered: [Run]) -> Counts {
  claim result.owned == runs.sum(run => run.count_inside(owned, []))
  claim result.on_the_way == runs.sum(run => run.count_inside(ordered, owned))
  claim result.missing == runs.sum(run => run.count_outside(owned + ordered))
  claim result.ordered == runs.sum(run => run.count_inside(ordered, []))

  // Each count but the missing one is the difference between two counts of what's left.
  proof stickers.listed_or_not(runs, owned)
  proof stickers.listed_or_not(runs, ordered)
  proof stickers.inside_or_outside(runs, ordered, owned)
  not_owned = stickers.without(runs, owned)
  missing = count(stickers.without(not_owned, ordered))
  Counts {
    owned: count(runs) - count(not_owned),
    on_the_way: count(not_owned) - missing,
    missing,
    ordered: count(runs) - count(stickers.without(runs, ordered)),
  }
}
