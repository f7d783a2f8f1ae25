// Why taking runs away leaves the right number of stickers.
part of stickers

pub spec fn Run.is_apart_from(self, other: Run) -> Bool {
  @prefix != other.prefix or @last < other.first or other.last < @first
}

spec fn outside_between(prefix: Str, from: Int, to: Int, others: [Run]) -> Int {
  range_list(from, to).count(number => times_listed(others, prefix, number) == 0)
}

proof fn gap_counts_for_nothing(run: Run, gap: Run, removed: [Run], at: Int) {
  require 0 <= at < removed.size, removed[at].prefix == run.prefix
  require run.first <= gap.first, gap.last <= run.last
  require removed[at].first <= gap.first, gap.last <= removed[at].last
  claim run.count_outside(removed)
    == outside_between(run.prefix, run.first, gap.first, removed)
      + outside_between(run.prefix, gap.last + 1, run.last + 1, removed)

  prove every number in gap.first..=gap.last { times_listed(removed, run.prefix, number) > 0 }
}

proof fn all_are_outside(run: Run, removed: [Run]) {
  require every other in removed { run.is_apart_from(other) }
  claim run.count_outside(removed) == run.last - run.first + 1

  prove every number in run.first..=run.last { times_listed(removed, run.prefix, number) == 0 }
}

proof fn all_are_apart(runs: [Run], removed: [Run], more: [Run]) {
  require every run in runs {
    every other in removed { run.is_apart_from(other) }
  }

  claim runs.sum(run => run.count_outside(more))
    == runs.sum(run => run.count_outside(removed + more))

  prove every run in runs { run.count_outside(more) == run.count_outside(removed + more) } by {
    prove every number in run.first..=run.last { times_listed(removed, run.prefix, number) == 0 }
  }
}

// The stickers outside `except` are those inside `listed`, and those outside both.
pub proof fn inside_or_outside(runs: [Run], listed: [Run], except: [Run]) {
  claim runs.sum(run => run.count_outside(except))
    == runs.sum(run => run.count_inside(listed, except))
      + runs.sum(run => run.count_outside(except + listed))
}

pub proof fn listed_or_not(runs: [Run], listed: [Run]) {
  claim runs.sum(run => run.last - run.first + 1)
    == runs.sum(run => run.count_inside(listed, [])) + runs.sum(run => run.count_outside(listed))
}
