// Writes the report, one section to a function.
import big { Integer, Nat }
import unicode { Align }
import ./advice { Advisor, Prices }
import ./album { Album }
import ./budget
import ./completion { Completion, Steps }
import ./forecast { Outlook }
import ./numbers
import ./rising { in_order }
import ./stop_table { Effort, Row, ShortForm }

// The tables of chances have a row for the first pack, or cent, that reaches each of these
// percentages.
const milestones = [1, 5, 10, 25, 50, 75, 90, 95, 99]

// With three classes or more, the stop table can have thousands of rows, and take hours to find.
// It's summed up if it has more than can be read, or takes more than a moment.
const quick_read = Effort { rows: 50, states: 100_000 }

// `extra_packs` are more rows for the completion table.
pub data Extras { extra_packs: List<Nat>, shows_fractions: Bool, shows_full_table: Bool }

// Returns all of the report but the expected cost and the budgets, which can take much longer.
pub fn odds_and_advice(album: Album, extras: Extras) -> Text {
  if album.missing.sum() == 0 {
    state = if is_waiting(album) { "will be complete when your order comes" } else { "is complete" }
    return "{your_album(album)}\nThe album {state}.\n"
  }

  advisor = Advisor(album.pack, album.prices)
  [
    your_album(album),
    next_pack(album, extras.shows_fractions),
    chances(album, extras.extra_packs),
    when_to_stop(album, advisor, extras.shows_full_table),
    advice_now(album, advisor),
  ].join("\n")
}

// Lays out a title and a table. Only the first column can be aligned left.
fn section(title: Str, rows: [List<Text>], first_column: Align = :right) -> Text {
  var alignments = List.filled(rows[0].size, Align.right)
  alignments[0] = first_column
  lines = unicode.format_table(rows, alignments).lines().map(line => "  {line}\n")
  "{title}\n{lines.join("")}"
}

fn is_waiting(album: Album) -> Bool { album.on_the_way.sum() > 0 }

fn your_album(album: Album) -> Text {
  var columns = Map<Text, List<Int>>()
  columns["Stickers"] = album.pack.stock.sizes.map(size => Int(size))
  columns["Owned"] = album.owned
  if is_waiting(album) { columns["On the way"] = album.on_the_way }
  columns["Missing"] = album.missing

  var rows: List<List<Text>> = [["Class"] + columns.keys()]
  for class, name in album.names {
    rows.push([name] + columns.map((_, counts) => counts[class].with_commas()))
  }

  if album.names.size > 1 {
    rows.push(["In all"] + columns.map((_, counts) => counts.sum().with_commas()))
  }

  section("Your album", rows, :left)
}

fn next_pack(album: Album, shows_fractions: Bool) -> Text {
  var header: List<Text> = ["New stickers", "In all"]
  var columns: List<List<Integer>> = [album.pack.ways_to_add(album.missing)]
  if album.names.size > 1 {
    for class, name in album.names {
      var just_this_class = List.filled(album.missing.size, 0)
      just_this_class[class] = album.missing[class]
      header.push(name)
      columns.push(album.pack.ways_to_add(just_this_class))
    }
  }

  var rows: List<List<Text>> = [header]
  for new in 0..=min(album.pack.size, album.missing.sum()) {
    cells = columns.map(column => {
      ways = column[new]
      if shows_fractions {
        numbers.ways_as_fraction(ways, album.pack.total)
      } else {
        numbers.ways_as_percent(ways, album.pack.total)
      }
    })

    rows.push(["{new}"] + cells)
  }

  section("What the next pack could add", rows)
}

fn milestone_steps() -> List<Steps> {
  milestones.map(percent => Steps(percent * completion.certain / 100))
}

fn chances(album: Album, extra_packs: [Nat]) -> Text {
  var odds = Completion(album.pack, album.missing)
  var counts = copy extra_packs
  for target in milestone_steps() { counts.push(odds.packs_for(target)) }

  var rows: List<List<Text>> = [["Packs", "Cost", "Chance"]]
  for packs in in_order(counts) {
    cost = packs.to_integer().mul_int(album.prices.pack.units)
    rows.push([
      packs.decimal().with_commas(),
      numbers.hundredths(cost),
      numbers.percent(odds.chance(packs)),
    ])
  }

  section("Chance of completing the album with packs alone", rows)
}

fn when_to_stop(album: Album, advisor: Advisor, shows_full_table: Bool) -> Text {
  title = "When to stop buying packs"
  effort: Effort? = if shows_full_table { none } else { quick_read }
  if stop_table.rows(advisor, album.missing, effort) is some(stops) {
    return section(title, full_stop_table(album, stops), :left)
  }

  short = stop_table.sum_up(advisor, album.missing)
  section(title, short_stop_table(short, album.missing.sum()), :left)
    + "  Run this again as the album fills, or add --full-table for every case.\n"
}

fn short_stop_table(short: ShortForm, missing: Int) -> List<List<Text>> {
  sure = short.sure.with_commas()
  possible = short.possible.with_commas()
  var rows: List<List<Text>> = [["Missing in all", "Advice"]]
  if short.sure > 0 { rows.push(["up to {sure}", "order the rest"]) }
  if short.sure < short.possible {
    first = (short.sure + 1).with_commas()
    totals = if first == possible { first } else { "{first} to {possible}" }
    rows.push([totals, "depends on their classes"])
  }

  if short.possible < missing { rows.push(["over {possible}", "buy a pack"]) }
  rows
}

fn full_stop_table(album: Album, stops: [Row]) -> List<List<Text>> {
  rarer = List
    .filled_by(album.names.size, class => class)
    .filter(class => stops.any(stop => stop.at_least[class] > 0))

  var header: List<Text> = ["Missing in all"]
  for class in rarer { header.push("Of those, {album.names[class]}") }
  var rows: List<List<Text>> = [header + ["Advice"]]
  for stop in stops {
    if stop.most_missing == 0 { continue }  // There would be nothing to order.
    counts = rarer.map(class => at_least(stop.at_least[class]))
    rows.push(["up to {stop.most_missing.with_commas()}"] + counts + ["order the rest"])
  }

  others: Text = if rows.size == 1 { "any number" } else { "otherwise" }
  if not stops.any(stop => stop.most_missing == album.missing.sum() and stop.at_least.sum() == 0) {
    rows.push([others] + rarer.map(_ => Text("")) + ["buy a pack"])
  }

  rows
}

fn at_least(count: Int) -> Text {
  if count == 0 { "any" } else { "{count.with_commas()} or more" }
}

fn advice_now(album: Album, advisor: Advisor) -> Text {
  missing = album.missing.sum()
  limit = album.prices.limit
  cost = numbers.hundredths(Integer.from_int(album.prices.single.units).mul_int(missing))
  if advisor.advise(album.missing) is :order {
    return """
      Advice: stop buying packs, and order the rest.
        That costs {cost}, and more packs wouldn't save anything on average.

      """
  }

  reason = if missing > limit {
    what = if album.has_ordered { "what's left of the limit" } else { "the limit" }
    "You're missing {missing.with_commas()}, and {what} on single orders is {limit.with_commas()}."
  } else {
    "Ordering the rest would cost {cost}, and buying on is cheaper on average."
  }

  "Advice: buy another pack.\n  {reason}\n"
}

pub fn expected_cost(album: Album) -> Text {
  require forecast.count_states(album.missing) is not none

  advisor = Advisor(album.pack, album.prices)
  expected = forecast.forecast(advisor, album.missing)
  missing = album.missing.sum()
  var rows: List<List<Text>> = [["Plan", "Packs", "Singles", "Cost"]]
  rows.push(plan_row("Follow the advice", expected.advised, album.prices))
  if advisor.advise(album.missing) is :order {
    rows.push(plan_row("Buy one more pack first", expected.after_a_pack, album.prices))
  } else if missing <= album.prices.limit {
    rows.push(plan_row("Order the rest now", Outlook { singles: F64(missing) }, album.prices))
  }

  rows.push(plan_row("Never order", Outlook { packs: expected.advised.packs_alone }, album.prices))
  section("Expected cost of finishing", rows, :left)
}

fn plan_row(plan: Str, outlook: Outlook, prices: Prices) -> List<Text> {
  [
    plan,
    numbers.average(outlook.packs * 100.0),
    numbers.average(outlook.singles * 100.0),
    numbers.average(outlook.cost(prices)),
  ]
}

// The budgets are in cents.
pub fn within_budgets(album: Album, budgets: [Nat]) -> Text {
  advisor = Advisor(album.pack, album.prices)
  var rows: List<List<Text>> = [["Budget", "Follow the advice", "Best chance", "Never order"]]
  for row in budget.rows(advisor, album.missing, budgets, milestone_steps()) {
    rows.push([
      numbers.hundredths(row.amount.to_integer()),
      numbers.percent(row.advised),
      numbers.percent(row.best),
      numbers.percent(row.packs_alone),
    ])
  }

  section("Chance of finishing within a budget", rows)
    + "  For the best chance, order the rest as soon as the limit and your money allow.\n"
}
