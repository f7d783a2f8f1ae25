// These tests read the stop table's words as a parent would, in every state that it covers.
import ./count_model
import ./sample_packs { one_of_each }

type Count = Int where 0 <= it <= 5
type Cents = Int where 0 <= it <= 40
type Limit = Int where 0 <= it <= 20

// Returns an album with a slot for each class, and nothing ordered.
fn album_of(sizes: [Size], missing: [Int], prices: Prices) -> Album {
  Album {
    names: List.filled_by(sizes.size, class => Text("abcde"[class..class + 1])),
    owned: List.filled_by(sizes.size, class => sizes[class] - missing[class]),
    on_the_way: List.filled(sizes.size, 0),
    missing,
    has_ordered: false,
    pack: one_of_each(sizes),
    prices,
  }
}

// An album of four classes, with a slot for each.
data Drawn { missing: [Count; 4], owned: [Count; 4], pack: Cents, single: Cents, limit: Limit }

fn Drawn.album(self) -> Album {
  sizes = List.filled_by(4, class => Size(max(@missing[class] + @owned[class], 1)))
  album_of(sizes, @missing.map(count => Int(count)), Prices {
    pack: advice.Money.units(@pack),
    single: advice.Money.units(@single),
    limit: @limit,
  })
}

// Returns each state that the album can reach, short of being complete.
fn states_of(album: Album) -> List<List<Int>> {
  count_model.states_within(album.missing).filter(state => state.sum() > 0)
}

fn number(word: Str) -> Int {
  word.replace(",", "").to_int() else panic("the cell has a number there")
}

fn describes(cell: Str, count: Int) -> Bool {
  match cell.words().list() {
    [] | ["any"] | ["any", "number"] | ["otherwise"] => true
    ["up", "to", most] => count <= number(most)
    ["over", most] => count > number(most)
    [least, "or", "more"] => count >= number(least)
    [least, "to", most] => number(least) <= count <= number(most)
    [only] => count == number(only)
    else => panic("a parent can't read this cell")
  }
}

// Returns the advice of the first row that describes the state.
fn look_up(rows: [List<Text>], album: Album, state: [Int]) -> Text {
  counts = rows[0][..rows[0].size - 1].map(heading => {
    name = heading.strip_prefix("Of those, ") else return state.sum()
    state[album.names.find_where(known => known == name) else panic("it names a class")]
  })

  found = rows[1..].first_where(row => every at, count in counts { describes(row[at], count) })
  (found else panic("a row describes every state"))[counts.size]
}

fn in_words(advisor: Advisor, state: [Int]) -> Text {
  if advisor.advise(state) is :order { "order the rest" } else { "buy a pack" }
}

test "the full stop table gives the advice" (drawn: Drawn) {
  album = drawn.album()
  advisor = Advisor(album.pack, album.prices)
  stops = stop_table.rows(advisor, album.missing) else panic("the effort isn't limited")
  rows = full_stop_table(album, stops)
  for state in states_of(album) {
    expect look_up(rows, album, state) == in_words(advisor, state)
  }
}

test "the short stop table only says that it depends when it does" (drawn: Drawn) {
  album = drawn.album()
  advisor = Advisor(album.pack, album.prices)
  short = stop_table.sum_up(advisor, album.missing)
  rows = short_stop_table(short, album.missing.sum())
  var used = Set<Text>()
  for _, states in states_of(album).group_by(state => state.sum()) {
    answers = Set.of(states.map(state => in_words(advisor, state))).keys()
    expected: Text = if answers.size == 1 { answers[0] } else { "depends on their classes" }
    expect look_up(rows, album, states[0]) == expected
    used.add(expected)
  }

  // No row is for totals that the album can't reach.
  expect rows[1..].size == used.size
}

test "the stop table doesn't hold up an album of five classes with no limit on orders" {
  described = album.parse("""
    pack price: 1.00
    single price: 0.60
    order limit: 700
    duplicates in a pack: no
    class common: 1-350
    class uncommon: U1-150
    class foil: F1-100
    class gold: G1-60
    class legend: L1-40
    slots 4: common
    slots 1: uncommon
    slots 1: foil 15, gold 4, legend 1
    """)

  // A pack pays if it adds over 5/3 stickers. A missing common one adds 4/350 to that, and 145 add
  // 1.657. All 250 of the three rarest classes add 1.25, and 55 foil ones add another 0.4125.
  expect when_to_stop(described, Advisor(described.pack, described.prices), false) == """
    When to stop buying packs
      Missing in all                    Advice
      up to 145                 order the rest
      146 to 305      depends on their classes
      over 305                      buy a pack
      Run this again as the album fills, or add --full-table for every case.

    """
}

test "a stop table of 50 rows is listed, and a longer one only if it's asked for" {
  // It's always right to order 1,000, and each total above that needs two more foil stickers.
  (limit, is_asked_for, is_listed) =
    each((1049, false, true), (1050, false, false), (2000, true, true))
  described = album.parse("""
    pack price: 0.50
    single price: 1.00
    order limit: {limit}
    duplicates in a pack: no
    class plain: 1-2000
    class foil: F1-4000
    slots 1: plain
    slots 1: foil
    """)

  printed = when_to_stop(described, Advisor(described.pack, described.prices), is_asked_for)
  expect printed.count("order the rest") == if is_listed { limit - 999 } else { 1 }
}

type Hundreds = Int where 0 <= it <= 4
type Percent = Int where 0 <= it <= 100

// An empty album of five large classes, with a slot for each, of which several may be equally rare.
// Each percentage is of the most that could matter.
data Large { hundreds: [Hundreds; 5], pack: Percent, limit: Percent, left: [Percent; 5] }

fn Large.album(self) -> Album {
  sizes = List.filled_by(5, class => Size(100 * (@hundreds[class] + 1)))
  album_of(sizes, sizes.map(size => Int(size)), Prices {
    pack: advice.Money.units(5 * @pack),
    single: 1.00,
    limit: advice.Limit(sizes.sum() * @limit / 100),
  })
}

// Splits a printed table into cells. Only those after a row's first can be blank.
fn cells_of(printed: Str) -> List<List<Text>> {
  lines = printed.lines()[1..].filter(line => not line.contains("--full-table"))
  rows = lines.map(
    line => line.split_text("  ").filter(cell => cell != "").map(cell => Text(cell.trim()))
  )
  rows.map(row => row[..1] + List.filled(rows[0].size - row.size, Text("")) + row[1..])
}

test "a large album's stop table is ready in good time, whatever the terms" (large: Large) {
  set_time_limit(120s)
  described = large.album()
  advisor = Advisor(described.pack, described.prices)
  state = List.filled_by(5, class => max(described.missing[class] * large.left[class] / 100, 1))
  found = look_up(cells_of(when_to_stop(described, advisor, false)), described, state)
  expect found == in_words(advisor, state) or found == "depends on their classes"
}
