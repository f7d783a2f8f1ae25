// Stickers as they're numbered in an album, such as 17 or ARG4.

// The stickers from `first` to `last` that have this prefix, which is in capitals and may be empty.
pub data Run { prefix: Text, first: Size, last: Size } where first <= last

// Reads a sticker such as "ARG4", or a run such as "1-20", "ARG1-20" or "ARG1-ARG20".
pub fn Run.parse(word: Str) -> Run? {
  (start, end) = word.cut('-')
  (prefix, first) = try parse_sticker(start)
  (last_prefix, last) = try parse_sticker(end else start)
  if first > last or not (last_prefix.is_empty() or last_prefix == prefix) { return none }
  Run { prefix, first, last }
}

fn parse_sticker(word: Str) -> (Text, Size)? {
  digits_at = try word.bytes.find_where(byte => not byte.is_letter())
  number = try word[digits_at..].parse_digits(10)
  (word[..digits_at].upper_ascii(), try Size.of(number))
}

pub fn Run.count(self) -> Int { @last - @first + 1 }

pub fn Run.first_sticker(self) -> Text { "{@prefix}{@first}" }

// Returns the stickers that are in both runs.
pub fn Run.overlap(self, other: Run) -> Run? {
  first = max(@first, other.first)
  last = min(@last, other.last)
  if first <= last and @prefix == other.prefix {
    Run { prefix: @prefix, first, last }
  } else {
    none
  }
}

// Returns the stickers of `runs` that aren't in any of `removed`, in no particular order.
pub fn without(runs: [Run], removed: [Run]) -> List<Run> {
  var left = copy runs
  for other in removed {
    for at in reverse 0..left.size {
      gap = left[at].overlap(other) else continue
      run = left.swap_remove(at)
      if run.first < gap.first { left.push(Run { ..run, last: gap.first - 1 }) }
      if gap.last < run.last { left.push(Run { ..run, first: gap.last + 1 }) }
    }
  }

  left
}
