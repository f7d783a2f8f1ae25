// Whole reports on generated albums, which are compared with the model or with each other.
import server/scenarios
import ../fraction { Fraction, fraction }
import ../main { rows_under, run }
import ../model { Game, Sketch, Terms }

// Why a sticker isn't missing. One that has come is both owned and ordered.
type Source = found | on_the_way | has_come

// Returns the game's stickers that aren't missing for this reason.
fn stickers_from(source: Source, game: Game, sources: [Source]) -> List<Int> {
  List
    .filled_by(game.classes.size, sticker => Int(sticker))
    .filter(sticker => not game.missing.has(sticker) and sources[sticker] == source)
}

// Writes the game as a parent would. Each sticker's number is its position in the game. The terms'
// limit is how many more the publisher will sell.
fn file_for(game: Game, terms: Terms, sources: [Source]) -> Text {
  have_come = stickers_from(:has_come, game, sources)
  owned = stickers_from(:found, game, sources) + have_come
  ordered = stickers_from(:on_the_way, game, sources) + have_come
  var text = """
    pack price: {terms.pack}
    single price: {terms.single}
    order limit: {ordered.size + terms.limit}
    duplicates in a pack: {if game.no_duplicates { "no" } else { "yes" }}

    """
  for sticker, class in game.classes {
    text.add("class c{class}: {sticker}\n")
    if owned.has(sticker) { text.add("owned: {sticker}\n") }
    if ordered.has(sticker) { text.add("ordered: {sticker}\n") }
  }

  for weights in game.slots {
    classes = List.filled_by(weights.size, class => class).filter(class => weights[class] > 0)
    text.add("slots 1: {classes.map(class => "c{class} {weights[class]}").join(", ")}\n")
  }

  text
}

fn as_fraction(chance: Fraction) -> Text { "{chance.top}/{chance.bottom}".trim_suffix("/1") }

// Returns the words that the first table's rows should have.
fn rows_of_your_album(game: Game, sources: [Source]) -> List<List<Text>> {
  owned = stickers_from(:found, game, sources) + stickers_from(:has_come, game, sources)
  on_the_way = stickers_from(:on_the_way, game, sources)
  var columns: List<List<Int>> = [owned + on_the_way + game.missing, owned, game.missing]
  if not on_the_way.is_empty() { columns.insert(2, on_the_way) }
  var rows = List<List<Text>>()
  for class in 0..game.class_count {
    rows.push(["c{class}"] + columns.map(column => "{game.count_by_class(column)[class]}"))
  }

  if game.class_count > 1 {
    rows.push(["In", "all"] + columns.map(column => "{column.size}"))
  }

  rows
}

// Returns the plans that the report should compare, in order.
fn costs_of_plans(game: Game, terms: Terms) -> Map<Text, Fraction> {
  costs = game.costs(terms)
  now = costs[game.missing]
  var plans = Map<Text, Fraction>()
  plans["Follow the advice"] = now.lowest()
  if now.says_order() {
    var total = fraction(terms.pack)
    for left, chance in model.after_pack(game.possible_packs(), game.missing) {
      total = total.plus(chance.times(costs[left].lowest()))
    }

    plans["Buy one more pack first"] = total
  } else if now.order is some(cost) {
    plans["Order the rest now"] = cost
  }

  plans["Never order"] = game.costs(Terms { ..terms, limit: 0 })[game.missing].lowest()
  plans
}

test "the report gives the model's numbers, from the file to the screen" (
  sketch: Sketch,
  terms: Terms,
  sources: [Source; 9],
) with scenarios {
  set_time_limit(120s)
  game = sketch.game()
  file = file_for(game, terms, sources)
  report = run("album.txt --fractions --packs 1 --packs 2 --packs 3", file).stdout
  expect rows_under("Your album", report) == rows_of_your_album(game, sources)
  is_waiting = not stickers_from(:on_the_way, game, sources).is_empty()
  expect report.contains("On the way") == is_waiting
  expect report.ends_with("The album is complete.\n")
    == (game.missing.is_empty() and not is_waiting)
  expect report.ends_with("when your order comes.\n") == (game.missing.is_empty() and is_waiting)
  if game.missing.is_empty() { return }

  outcomes = model.after_pack(game.possible_packs(), game.missing)
  missing = game.count_by_class(game.missing)
  rows = rows_under("What the next", report)
  expect rows.size == min(game.slots.size, game.missing.size) + 1
  for new, row in rows {
    var chances = List.filled(1 + game.class_count, fraction(0))
    for left, chance in outcomes {
      by_class = game.count_by_class(left)
      gains = [game.missing.size - left.size]
        + List.filled_by(missing.size, c => missing[c] - by_class[c])
      for column, gain in gains {
        if gain == new { chances[column] = chances[column].plus(chance) }
      }
    }

    columns = if game.class_count == 1 { 1 } else { chances.size }
    expect row == ["{new}"] + chances[..columns].map(chance => as_fraction(chance))
  }

  completing = game.chances_of_completing(3)
  for packs in 1..=3 {
    expected: List<Text> = ["{packs}", "{packs * terms.pack}.00", completing[packs].as_percent()]
    expect rows_under("Chance", report)[packs - 1] == expected
  }

  costs = game.costs(terms)[game.missing]
  expect report.contains("Advice: stop buying packs") == costs.says_order()
  expect report.contains("Advice: buy another pack") != costs.says_order()
  to_order = game.missing.size * terms.single
  reason: Text = if costs.says_order() {
    "That costs {to_order}.00,"
  } else if game.missing.size > terms.limit {
    what = if file.contains("ordered:") { "what's left of the limit" } else { "the limit" }
    "You're missing {game.missing.size}, and {what} on single orders is {terms.limit}."
  } else {
    "Ordering the rest would cost {to_order}.00,"
  }

  expect report.contains(reason)

  plans = rows_under("Expected cost", report)
  exact = costs_of_plans(game, terms)
  expect plans.map(row => row[..row.size - 3].join(" ")) == exact.keys()
  for at, cost in exact.values() {
    found = plans[at].last()?.replace(",", "").to_float()
    expect found is some(shown) and (shown - cost.to_float()).abs() <= 0.005 + 1e-9
  }
}

test "every later table is as if the ordered stickers were owned, and the limit that much lower" (
  sketch: Sketch,
  terms: Terms,
  sources: [Source; 9],
) with scenarios {
  set_time_limit(120s)
  game = sketch.game()
  if game.missing.is_empty() { return }
  command = "album.txt --full-table --budget 0 --budget 9"
  ordered = run(command, file_for(game, terms, sources))
  owned = run(command, file_for(game, terms, [Source.found; 9]))
  expect ordered.exit_code == 0 and ordered.stdout.contains("Best chance")
  expect ordered.stdout.replace("what's left of ", "").split_text("\n\n")[1..]
    == owned.stdout.split_text("\n\n")[1..]
}
