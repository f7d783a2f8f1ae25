expect Run.parse("17") == Run { prefix: "", first: 17, last: 17 }
expect Run.parse("00-9") == Run { prefix: "", first: 0, last: 9 }

test "a run's prefix is in either case, and needn't be repeated" {
  word = each("ARG1-20", "ARG1-ARG20", "arg1-Arg20")
  expect Run.parse(word) == Run { prefix: "ARG", first: 1, last: 20 }
}

test "anything else is refused" {
  expect Run.parse(each("", "ARG", "-3", "3-", "5-4", "1-2-3", "+1", "1a", "é1")) is none
  expect Run.parse(each("A1-B2", "1-A2", "99999999999999999999")) is none
}

type Number = Int where 0 <= it <= 9
data SmallRun { has_prefix: Bool, a: Number, b: Number }

fn SmallRun.run(self) -> Run {
  Run { prefix: if @has_prefix { "A" } else { "" }, first: min(@a, @b), last: max(@a, @b) }
}

fn names(runs: [Run]) -> List<Text> {
  runs.flat_map(run => List.filled_by(run.count(), at => "{run.prefix}{run.first + at}"))
}

test "taking runs away matches taking each sticker away" (
  some_runs: [SmallRun],
  others: [SmallRun],
) {
  runs = some_runs.map(small => small.run())
  removed = others.map(small => small.run())
  removed_names = Set.of(names(removed))
  expected = names(runs).filter(name => not removed_names.has(name))
  expect names(without(runs, removed)).sorted() == expected.sorted()
}
