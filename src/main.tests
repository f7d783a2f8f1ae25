// Runs the real main on a simulated machine. The tests in command/ share the helpers here.
import server/scenarios { CommandResult, run_command }
import ./fraction { Fraction, fraction }
import ./model { Game, Sketch, Terms }

// A pack is one of the six pairs of four stickers, so its odds can be worked out by hand.
pub const pairs = """
  pack price: 1.00
  single price: 1.50
  order limit: 2
  duplicates in a pack: no
  class plain: 1-4
  slots 2: plain
  """

pub fn run(arguments: Str, album: Str) -> CommandResult {
  var outcome = CommandResult {}
  scenarios.run(main, autostart: false, files: [("album.txt", album)], () => {
    outcome = run_command(arguments, input: album)
  })

  outcome
}

// Returns the part of the report that starts with this title.
fn find_section(title: Str, report: Str) -> Text {
  found = report.split_text("\n\n").first_where(part => part.starts_with(title))
  (found else panic("the report has no such section")).trim_end()
}

// Returns one section of the album's report, which has to come with no message.
pub fn section(title: Str, album: Str, options: Str = "") -> Text {
  outcome = run("album.txt {options}", album)
  expect outcome.exit_code == 0 and outcome.stderr == ""
  find_section(title, outcome.stdout)
}

// Returns the words of each row in the table with this title.
pub fn rows_under(title: Str, report: Str) -> List<List<Text>> {
  find_section(title, report).lines()[2..].map(row => row.words().map(word => Text(word)))
}

// Returns what the budgets add to the report, which is otherwise as it is without them.
pub fn budget_section(album: Str, budgets: Str, options: Str = "") -> Text {
  before = run("album.txt {options}", album)
  outcome =
    run("album.txt {options} {budgets.words().map(word => "--budget {word}").join(" ")}", album)
  expect outcome.exit_code == 0 and outcome.stderr == ""
  expect outcome.stdout.starts_with("{before.stdout}\n") and outcome.stdout.ends_with("\n")
  outcome.stdout[before.stdout.size + 1..outcome.stdout.size - 1]
}

// Stands for a main whose work takes as many seconds as its argument says.
fn main_that_takes_long() -> u8 {
  seconds = Env.args()[0].to_int() else panic("the test gives a number")
  with_notice_if_slow(() => {
    Console.print(tasks.sleep(Duration.from_seconds(seconds)).name)
    3
  })
}

test "work that takes over five seconds gets one notice, and goes on to its end" with scenarios {
  seconds = each(0, 4, 6, 30)
  notice = "album: still working, which can take minutes for a large album\n"
  scenarios.run(main_that_takes_long, autostart: false, () => {
    start = Clock.monotonic()
    expect run_command("{seconds}") == CommandResult {
      exit_code: 3,
      stdout: "woke\n",
      stderr: if seconds > 5 { notice } else { "" },
    }

    expect Clock.monotonic() - start < Duration.from_seconds(seconds) + 500ms
  })
}

test "a file that isn't text" with scenarios {
  scenarios.run(main, autostart: false, () => {
    scenarios.write_file("album.txt", concat([pairs, [0xff]]))
    expect run_command("album.txt")
      == CommandResult { exit_code: 1, stderr: "album: the file isn't UTF-8 text\n" }
  })
}

test "a file that can't be read" with scenarios {
  expect run("other.txt", pairs)
    == CommandResult { exit_code: 2, stderr: "album: \"other.txt\": no such file or folder\n" }
}

const with_foils = """
  pack price: 1.00
  single price: 0.40
  order limit: 50
  duplicates in a pack: no
  class common: 1-20
  class foil: F1-4
  slots 2: common
  slots 1: common 3, foil 1
  """

const twelve = """
  pack price: 0.90
  single price: 0.25
  order limit: 40
  duplicates in a pack: yes
  class all: 1-12
  slots 3: all
  """

test "stickers that are on their way have a column, and aren't missing" with scenarios {
  album = "{with_foils}\nowned: 1-6, 8-11, 15, 16, F1\nordered: 7, 12-14, F3"
  stdout = """
    Your album
      Class   Stickers  Owned  On the way  Missing
      common        20     12           4        4
      foil           4      1           1        2
      In all        24     13           5        6

    What the next pack could add
      New stickers  In all  common    foil
                 0  44.74%  52.63%  87.50%
                 1  43.68%  40.00%  12.50%
                 2  10.92%   7.11%      0%
                 3   0.66%   0.26%      0%

    Chance of completing the album with packs alone
      Packs   Cost  Chance
          7   7.00   1.55%
         10  10.00   6.71%
         12  12.00  12.32%
         16  16.00  26.56%
         23  23.00  51.45%
         33  33.00  75.06%
         47  47.00  90.21%
         58  58.00  95.24%
         83  83.00  99.06%

    When to stop buying packs
      Missing in all          Advice
      up to 6         order the rest

    Advice: stop buying packs, and order the rest.
      That costs 2.40, and more packs wouldn't save anything on average.

    Expected cost of finishing
      Plan                     Packs  Singles   Cost
      Follow the advice         0.00     6.00   2.40
      Buy one more pack first   1.00     5.33   3.13
      Never order              26.97     0.00  26.97

    """
  expect run("album.txt", album) == CommandResult { stdout }
}

test "no cost or budget includes an ordered sticker, however often it's listed" with scenarios {
  album = """
    pack price: 0.90
    single price: 1.50
    order limit: 40
    duplicates in a pack: yes
    class all: 1-12
    slots 3: all
    ordered: 3 4 04
    owned: 1-4
    ordered: 4-6, 12  # sent for in May
    """
  stdout = """
    Your album
      Class  Stickers  Owned  On the way  Missing
      all          12      4           3        5

    What the next pack could add
      New stickers  In all
                 0  19.85%
                 1  48.90%
                 2  27.78%
                 3   3.47%

    Chance of completing the album with packs alone
      Packs   Cost  Chance
          3   2.70   2.45%
          4   3.60   8.18%
          5   4.50  17.09%
          6   5.40  27.84%
          9   8.10  59.15%
         12  10.80  79.57%
         15  13.50  90.31%
         18  16.20  95.50%
         24  21.60  99.05%

    When to stop buying packs
      Missing in all          Advice
      up to 2         order the rest
      otherwise           buy a pack

    Advice: buy another pack.
      Ordering the rest would cost 7.50, and buying on is cheaper on average.

    Expected cost of finishing
      Plan                Packs  Singles  Cost
      Follow the advice    3.47     1.84  5.88
      Order the rest now   0.00     5.00  7.50
      Never order          9.47     0.00  8.52

    Chance of finishing within a budget
      Budget  Follow the advice  Best chance  Never order
        3.30              3.81%        6.23%        2.45%
        3.90              7.39%       12.80%        8.18%
        4.20             12.08%       23.18%        8.18%
        4.80             35.07%       40.07%       17.09%
        5.70             62.79%       69.94%       27.84%
        6.60             80.96%       88.65%       39.03%
        7.00             81.92%       95.11%       39.03%
        7.50             90.89%         100%       49.65%
        8.40             95.82%         100%       59.15%
       10.20             99.18%         100%       74.05%
      For the best chance, order the rest as soon as the limit and your money allow.

    """
  expect run("album.txt --budget 7", album) == CommandResult { stdout }
}

test "an order that has all come needs no column" with scenarios {
  album = "{with_foils}\nowned: 1-17, F1-3\nordered: 16-17 f3"
  stdout = """
    Your album
      Class   Stickers  Owned  Missing
      common        20     17        3
      foil           4      3        1
      In all        24     20        4

    What the next pack could add
      New stickers   In all   common   foil
                 0  221/380  119/190  15/16
                 1  221/608   51/152   1/16
                 2  81/1520     3/80      0
                 3    1/608   1/1520      0

    Chance of completing the album with packs alone
      Packs   Cost  Chance
          4   4.00   1.47%
          6   6.00   5.60%
          8   8.00  12.37%
         11  11.00  25.38%
         17  17.00  51.24%
         26  26.00  76.12%
         38  38.00  90.39%
         48  48.00  95.25%
         72  72.00  99.03%

    When to stop buying packs
      Missing in all          Advice
      up to 4         order the rest

    Advice: stop buying packs, and order the rest.
      That costs 1.60, and more packs wouldn't save anything on average.

    Expected cost of finishing
      Plan                     Packs  Singles   Cost
      Follow the advice         0.00     4.00   1.60
      Buy one more pack first   1.00     3.52   2.41
      Never order              20.77     0.00  20.77

    """
  expect run("album.txt --fractions", album) == CommandResult { stdout }
}

test "an album that only waits for its order" with scenarios {
  album = "{with_foils}\nowned: 1-20, F2\nordered: F1-4"
  stdout = """
    Your album
      Class   Stickers  Owned  On the way  Missing
      common        20     20           0        0
      foil           4      1           3        0
      In all        24     21           3        0

    The album will be complete when your order comes.

    """
  expect run("album.txt --budget 5", album) == CommandResult { stdout }
}

test "an album is complete once its order has come" with scenarios {
  album = "{twelve}\nowned: 1-12\nordered: 9-12"
  stdout = """
    Your album
      Class  Stickers  Owned  Missing
      all          12     12        0

    The album is complete.

    """
  expect run("album.txt", album) == CommandResult { stdout }
}

test "a mistake on an ordered line is pointed out" with scenarios {
  expect run("album.txt", "{twelve}\nowned: 1-4\nordered: 11-13")
    == CommandResult { exit_code: 1, stderr: "album: line 8: sticker 13 isn't in any class\n" }

  advice = "may be a sticker or a comment, so leave out the # or put a space after it"
  expect run("album.txt", "{twelve}\nordered: 5, #12")
    == CommandResult { exit_code: 1, stderr: "album: line 7: \"#12\" {advice}\n" }
}

test "an ordered line with no stickers changes nothing" with scenarios {
  expect run("album.txt", "{pairs}\nordered: # none yet") == run("album.txt", pairs)
}

test "the advice is to order only if that and what's been ordered fit the limit" with scenarios {
  album = "{twelve.replace("40", "6")}\nowned: {each("1-6", "1-7", "1-9")}"
  expect section("Advice", "{album}\nordered: 7-9").contains("order the rest")
  expect section("Advice", "{album}\nordered: 6-9") == """
    Advice: buy another pack.
      You're missing 3, and what's left of the limit on single orders is 2.
    """
}

test "no table counts on singles once the limit is used up" with scenarios {
  album = "{twelve.replace("40", each("3", "4"))}\nowned: 1-7\nordered: 6-9"
  expect section("When to stop", album).ends_with("any number      buy a pack")
  expect section("Expected cost", album).count(" 0.00 ") == 2
  rows = budget_section(album, "0.75 5").lines().map(row => row.words().list())
  for row in rows[2..rows.size - 1] { expect row[1] == row[3] and row[2] == row[3] }
}

// Why a sticker isn't missing. One that has come is both owned and ordered.
type Source = found | on_the_way | has_come

// Returns the game's stickers that aren't missing for this reason.
fn stickers_from(source: Source, game: Game, sources: [Source]) -> List<Int> {
  List
    .filled_by(game.classes.size, sticker => Int(sticker))
    .filter(sticker => not game.missing.has(sticker) and sources[sticker] == source)
}

// Writes the game as a parent would. Each sticker's number is its position in the game. The terms'
// limit is how many more the publisher will sell.
fn file_for(game: Game, terms: Terms, sources: [Source]) -> Text {
  have_come = stickers_from(:has_come, game, sources)
  owned = stickers_from(:found, game, sources) + have_come
  ordered = stickers_from(:on_the_way, game, sources) + have_come
  var text = """
    pack price: {terms.pack}
    single price: {terms.single}
    order limit: {ordered.size + terms.limit}
    duplicates in a pack: {if game.no_duplicates { "no" } else { "yes" }}

    """
  for sticker, class in game.classes {
    text.add("class c{class}: {sticker}\n")
    if owned.has(sticker) { text.add("owned: {sticker}\n") }
    if ordered.has(sticker) { text.add("ordered: {sticker}\n") }
  }

  for weights in game.slots {
    classes = List.filled_by(weights.size, class => class).filter(class => weights[class] > 0)
    text.add("slots 1: {classes.map(class => "c{class} {weights[class]}").join(", ")}\n")
  }

  text
}

fn as_fraction(chance: Fraction) -> Text { "{chance.top}/{chance.bottom}".trim_suffix("/1") }

test "the report gives the model's numbers, from the file to the screen" (
  sketch: Sketch,
  terms: Terms,
  sources: [Source; 9],
) with scenarios {
  set_time_limit(120s)
  game = sketch.game()
  file = file_for(game, terms, sources)
  report = run("album.txt --fractions --packs 1 --packs 2 --packs 3", file).stdout
  expect rows_under("Your album", report) == rows_of_summary(game, sources)
  is_waiting = not stickers_from(:on_the_way, game, sources).is_empty()
  expect report.contains("On the way") == is_waiting
  expect report.ends_with("The album is complete.\n")
    == (game.missing.is_empty() and not is_waiting)
  expect report.ends_with("when your order comes.\n") == (game.missing.is_empty() and is_waiting)
  if game.missing.is_empty() { return }

  outcomes = model.after_pack(game.possible_packs(), game.missing)
  missing = game.count_by_class(game.missing)
  rows = rows_under("What the next", report)
  expect rows.size == min(game.slots.size, game.missing.size) + 1
  for new, row in rows {
    var chances = List.filled(1 + game.class_count, fraction(0))
    for left, chance in outcomes {
      by_class = game.count_by_class(left)
      gains = [game.missing.size - left.size]
        + List.filled_by(missing.size, c => missing[c] - by_class[c])
      for column, gain in gains {
        if gain == new { chances[column] = chances[column].plus(chance) }
      }
    }

    columns = if game.class_count == 1 { 1 } else { chances.size }
    expect row == ["{new}"] + chances[..columns].map(chance => as_fraction(chance))
  }

  completing = game.chances_of_completing(3)
  for packs in 1..=3 {
    expected: List<Text> = ["{packs}", "{packs * terms.pack}.00", completing[packs].as_percent()]
    expect rows_under("Chance", report)[packs - 1] == expected
  }

  costs = game.costs(terms)[game.missing]
  expect report.contains("Advice: stop buying packs") == costs.says_order()
  expect report.contains("Advice: buy another pack") != costs.says_order()
  to_order = game.missing.size * terms.single
  reason: Text = if costs.says_order() {
    "That costs {to_order}.00,"
  } else if game.missing.size > terms.limit {
    what = if file.contains("ordered:") { "what's left of the limit" } else { "the limit" }
    "You're missing {game.missing.size}, and {what} on single orders is {terms.limit}."
  } else {
    "Ordering the rest would cost {to_order}.00,"
  }

  expect report.contains(reason)

  plans = rows_under("Expected cost", report)
  exact = costs_of_plans(game, terms)
  expect plans.map(row => row[..row.size - 3].join(" ")) == exact.keys()
  for at, cost in exact.values() {
    found = plans[at].last()?.replace(",", "").to_float()
    expect found is some(shown) and (shown - cost.to_float()).abs() <= 0.005 + 1e-9
  }
}

// Returns the words that the first table's rows should have.
fn rows_of_summary(game: Game, sources: [Source]) -> List<List<Text>> {
  owned = stickers_from(:found, game, sources) + stickers_from(:has_come, game, sources)
  on_the_way = stickers_from(:on_the_way, game, sources)
  var columns: List<List<Int>> = [owned + on_the_way + game.missing, owned, game.missing]
  if not on_the_way.is_empty() { columns.insert(2, on_the_way) }
  var rows = List<List<Text>>()
  for class in 0..game.class_count {
    rows.push(["c{class}"] + columns.map(column => "{game.count_by_class(column)[class]}"))
  }

  if game.class_count > 1 {
    rows.push(["In", "all"] + columns.map(column => "{column.size}"))
  }

  rows
}

// Returns the plans that the report should compare, in order.
fn costs_of_plans(game: Game, terms: Terms) -> Map<Text, Fraction> {
  costs = game.costs(terms)
  now = costs[game.missing]
  var plans = Map<Text, Fraction>()
  plans["Follow the advice"] = now.lowest()
  if now.says_order() {
    var total = fraction(terms.pack)
    for left, chance in model.after_pack(game.possible_packs(), game.missing) {
      total = total.plus(chance.times(costs[left].lowest()))
    }

    plans["Buy one more pack first"] = total
  } else if now.order is some(cost) {
    plans["Order the rest now"] = cost
  }

  plans["Never order"] = game.costs(Terms { ..terms, limit: 0 })[game.missing].lowest()
  plans
}

test "every later table is as if the ordered stickers were owned, and the limit that much lower" (
  sketch: Sketch,
  terms: Terms,
  sources: [Source; 9],
) with scenarios {
  set_time_limit(120s)
  game = sketch.game()
  if game.missing.is_empty() { return }
  command = "album.txt --full-table --budget 0 --budget 9"
  ordered = run(command, file_for(game, terms, sources))
  owned = run(command, file_for(game, terms, [Source.found; 9]))
  expect ordered.exit_code == 0 and ordered.stdout.contains("Best chance")
  expect ordered.stdout.replace("what's left of ", "").split_text("\n\n")[1..]
    == owned.stdout.split_text("\n\n")[1..]
}
