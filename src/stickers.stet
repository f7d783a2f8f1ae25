// Stickers as they're numbered in an album, such as 17 or ARG4.
part proofs/stickers

// The stickers from `first` to `last` that have this prefix, which is in capitals and may be empty.
pub data Run { prefix: Text, first: Size, last: Size } where first <= last

// Reads a sticker such as "ARG4", or a run such as "1-20", "ARG1-20" or "ARG1-ARG20".
pub fn Run.parse(word: Str) -> Run? {
  (start, end) = word.cut('-')
  (prefix, first) = try parse_sticker(start)
  (last_prefix, last) = try parse_sticker(end else start)
  if first > last or not (last_prefix.is_empty() or last_prefix == prefix) { return none }
  Run { prefix, first, last }
}

// Reads a word such as "1-1,200" as if its commas marked thousands. A number with two of them, such
// as 101,140,163, is far likelier to be a list, so that isn't read.
pub fn Run.parse_with_commas(word: Str) -> Run? {
  marks_thousands = word.has(',') and word.split('-').all(end => {
    not end.has(',') or (end.count(",") == 1 and end == end.replace(",", "").with_commas())
  })

  if marks_thousands { Run.parse(word.replace(",", "")) } else { none }
}

fn parse_sticker(word: Str) -> (Text, Size)? {
  digits_at = try word.bytes.find_where(byte => not byte.is_letter())
  number = try word[digits_at..].parse_digits(10)
  (word[..digits_at].upper_ascii(), try Size.of(number))
}

pub fn Run.count(self) -> Int { @last - @first + 1 }

pub fn Run.first_sticker(self) -> Text { "{@prefix}{@first}" }

pub spec fn Run.has(self, prefix: Str, number: Int) -> Bool {
  @prefix == prefix and @first <= number <= @last
}

pub spec fn times_listed(runs: [Run], prefix: Str, number: Int) -> Int {
  runs.count(run => run.has(prefix, number))
}

// Goes through the run's stickers one by one, and counts those that aren't in any of `others`.
pub spec fn Run.count_outside(self, others: [Run]) -> Int {
  range_list(@first, @last + 1).count(number => times_listed(others, @prefix, number) == 0)
}

// Counts in the same way those that are in one of `listed`, but in none of `except`.
pub spec fn Run.count_inside(self, listed: [Run], except: [Run]) -> Int {
  range_list(@first, @last + 1).count(number => {
    times_listed(listed, @prefix, number) > 0 and times_listed(except, @prefix, number) == 0
  })
}

// Returns the stickers that are in both runs.
pub fn Run.overlap(self, other: Run) -> Run? {
  claim every prefix: Text {
    every number: Int {
      (result is some(both) and both.has(prefix, number))
        == (@has(prefix, number) and other.has(prefix, number))
    }
  }

  first = max(@first, other.first)
  last = min(@last, other.last)
  if first <= last and @prefix == other.prefix {
    Run { prefix: @prefix, first, last }
  } else {
    none
  }
}

// Returns the stickers of `runs` that aren't in any of `removed`, in no particular order.
pub fn without(runs: [Run], removed: [Run]) -> List<Run> {
  // A sticker is gone however often it's removed, and no other is lost or repeated.
  claim every prefix: Text {
    every number: Int {
      times_listed(result, prefix, number)
        == if times_listed(removed, prefix, number) > 0 {
          0
        } else {
          times_listed(runs, prefix, number)
        }
    }
  }

  claim result.sum(run => run.last - run.first + 1) == runs.sum(run => run.count_outside(removed))

  // Taking more away from what's left is the same as taking it all away at once.
  claim every more: List<Run> {
    result.sum(run => run.count_outside(more)) == runs.sum(run => run.count_outside(removed + more))
  } by {
    all_are_apart(result, removed, more)
  }

  var left = copy runs
  for done, other in removed {
    // What's left is just the stickers that no run so far has removed.
    invariant every prefix: Text {
      every number: Int {
        times_listed(left, prefix, number)
          == if times_listed(removed[..done], prefix, number) > 0 {
            0
          } else {
            times_listed(runs, prefix, number)
          }
      }
    }

    invariant every run in left {
      every earlier in removed[..done] { run.is_apart_from(earlier) }
    }

    spec before = left
    for at in reverse 0..left.size {
      invariant every i in at..left.size { left[i].is_apart_from(other) }

      invariant every prefix: Text {
        every number: Int {
          other.has(prefix, number)
            or times_listed(left, prefix, number) == times_listed(before, prefix, number)
        }
      }

      invariant left.sum(run => run.count_outside(removed))
        == runs.sum(run => run.count_outside(removed))

      invariant every more: List<Run> {
        left.sum(run => run.count_outside(removed + more))
          == runs.sum(run => run.count_outside(removed + more))
      }

      gap = left[at].overlap(other) else continue
      run = left.swap_remove(at)
      proof gap_counts_for_nothing(run, gap, removed, done)
      prove every more: List<Run> {
        run.count_outside(removed + more)
          == outside_between(run.prefix, run.first, gap.first, removed + more)
            + outside_between(run.prefix, gap.last + 1, run.last + 1, removed + more)
      } by {
        gap_counts_for_nothing(run, gap, removed + more, done)
      }

      if run.first < gap.first { left.push(Run { ..run, last: gap.first - 1 }) }
      if gap.last < run.last { left.push(Run { ..run, first: gap.last + 1 }) }
    }
  }

  prove every run in left { run.count_outside(removed) == run.last - run.first + 1 } by {
    all_are_outside(run, removed)
  }

  left
}
