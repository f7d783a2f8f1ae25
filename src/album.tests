const sample = """
  pack price: 1.5
  single price: 0.25
  order limit: 50
  duplicates in a pack: no
  class common: 1-20
  class foil: F1-5
  slots 4: common
  slots 1: common 3, foil 1
  owned: 1-4, 9 F2
  """

const settings = """
  pack price: 1
  single price: 1
  order limit: 1
  duplicates in a pack: yes
  """

fn mistake_in(text: Str) -> Mistake {
  _ = parse(text) catch mistake { return mistake }
  panic("the album has no mistake")
}

// Returns the message for an extra line at the end of the sample.
fn adding(line: Str) -> Text {
  mistake = mistake_in("{sample}\n{line}")
  expect mistake.line_number == 10
  mistake.message
}

test "a whole album" {
  album = parse(sample)
  expect album.names == ["common", "foil"]
  expect album.missing == [15, 4]
  expect album.prices == Prices { pack: 1.50, single: 0.25, limit: 50 }
  expect album.pack.stock == Stock { sizes: [20, 5], no_duplicates: true }
  expect album.pack.mixes.map(mix => mix.classes) == [[0, 0, 0, 0, 0], [0, 0, 0, 0, 1]]
}

test "lines come in any order, with comments, blank lines and Windows endings" {
  text = "\u{feff}# Ours\r\n\r\n" + sample.lines().reversed().join("  # a note: 1\r\n")
  album = parse(text)
  expect album.names == ["foil", "common"]
  expect album.missing == [4, 15]
}

test "a sticker that's listed twice is owned once" {
  expect parse("{sample}\nowned: 3-5, 9, 09, f2\nowned:").missing == [14, 4]
}

test "each ordered sticker uses up one of the limit, whether or not it has come" {
  (list, left) = each(("", 50), ("5 F1", 48), ("1-4", 46), ("3-6, 05 F2\nordered: 6 f2", 45))
  expect parse("{sample}\nordered: {list}").prices.limit == left
}

test "none of the limit is left once that many or more are ordered" {
  (limit, left) = each((0, 0), (4, 0), (5, 0), (6, 1), (Int.max_value(), Int.max_value() - 5))
  expect parse(sample.replace("50", "{limit}") + "\nordered: 3-7").prices.limit == left
}

test "hundreds of stickers can be listed one by one" {
  evens = List.filled_by(400, at => "{2 * at + 2}").join(each(", ", " ", ",", "\nowned: "))
  expect parse("{settings}\nclass c: 1-980\nslots 5: c\nowned: {evens}").missing == [580]
}

test "a class can go on over several lines" {
  expect parse("{sample}\nclass foil: G1 G2").pack.stock.sizes == [20, 7]
}

test "mistakes in stickers" {
  expect adding("owned: 18-25") == "sticker 21 isn't in any class"
  expect adding("owned: G1") == "sticker G1 isn't in any class"
  expect adding("owned: 5-2") == `"5-2" isn't a sticker such as 7 or F3, or a run such as 1-20`
  expect adding("class gold: 20-22") == "sticker 20 is already in class common"
  expect adding("class gold: G1 G1") == "sticker G1 is already in class gold"
  expect adding("class gold:") == "expected the class's stickers, such as 1-20"
  expect adding("class gold: G1-72057594037927935") == "too many stickers to count"
}

test "an ordered line has the same mistakes as an owned line" {
  list = each("18-25", "G1", "5-2", "7 x", "7, #12", "#F4", "A1-1,200", "A1,201")
  album = "{sample}\nclass common: A1-1200"
  expect mistake_in("{album}\nordered: {list}") == mistake_in("{album}\nowned: {list}")
}

test "a comma for thousands isn't taken for a comma between stickers" {
  advice = "has a comma that may mark thousands, so leave it out or put a space after it"
  expect adding("class common: A1-1,200") == "\"A1-1,200\" {advice}"
  expect mistake_in(sample.replace("1-20", "1-1200") + ", 1,001-1,100, 7")
    == Mistake { line_number: 9, message: "\"1,001-1,100\" {advice}" }
}

test "mistakes in slots" {
  expect adding("slots 1: gold") == `unknown class "gold"`
  expect adding("slots 0: foil") == "the number of slots has to be 1 or more"
  expect adding("slots two: foil") == `expected a number of slots, as in "slots 4:"`
  expect adding("slots {each(94967296, Int.max_value())}: foil") == "too many slots to work out"
  expect adding("slots 21: common")
    == "a pack with no duplicates can't have more stickers than the album"
  expect adding("slots 1: foil 1, foil 2") == "class foil is given twice"
  expect adding("slots 1: foil 0") == `"0" isn't a weight, which is a whole number from 1 up`
  expect adding(each("slots 1:", "slots 1: common, foil", "slots 1: common 9 foil 1"))
    == `expected a class, or classes with weights, as in "common 9, foil 1"`
}

test "mistakes in headings" {
  expect adding("owned 7") == "expected a heading and a colon"
  expect adding("own: 7") == `unknown heading "own"`
  expect adding("order limit: 50") == `"order limit" is given twice`
}

test "mistakes in settings" {
  price = each("-1", "1.005", "1,50", "$1", "", "99999999999999999999")
  expect mistake_in(sample.replace("1.5", price)).line_number == 1
  expect mistake_in(sample.replace("50", each("-1", "none"))).line_number == 3
  expect mistake_in(sample.replace(": no", ": maybe")).message == "expected yes or no"
}

test "a point for thousands isn't taken for a decimal point" {
  expect mistake_in(sample.replace("1.5", "1.500")) == Mistake {
    line_number: 1,
    message: "expected a price such as 1.25, with at most two decimal places",
  }
}

test "mistakes in the file as a whole" {
  expect mistake_in("") == file_mistake(`there's no line such as "class common: 1-600"`)
  expect mistake_in(sample.replace("slots", "#"))
    == file_mistake(`there's no line such as "slots 5: common"`)
  expect mistake_in(sample.replace("order", "#")) == file_mistake(`there's no "order limit:" line`)
  expect mistake_in("{sample}\nclass gold: G1") == file_mistake("no slot can hold class gold")
  expect mistake_in("{sample}\nslots 5: foil") == file_mistake(
    "class foil has fewer stickers than slots that can hold it, but a pack has no duplicates, so name it in at most 5 of the slots"
  )
}

test "a class that's in too many slots is told its size, whatever its lines or what's owned" {
  (lines, size) = each(
    ("class legend: L1-4\nslots 5: common 99, legend 1", 4),
    (
      "class legend: L1\nclass legend: L7\nslots 2: common 99, legend 1\nslots 1: common 9, legend 1\nowned: L1",
      2,
    ),
  )

  expect mistake_in("{settings.replace("yes", "no")}\nclass common: 1-600\n{lines}")
    == file_mistake(
      "class legend has fewer stickers than slots that can hold it, but a pack has no duplicates, so name it in at most {size} of the slots"
    )
}

type Few = Int where 1 <= it <= 5

// Each rare class has so many stickers, and is named in so many of a pack's five slots.
fn with_rare_classes(sizes: [Few], named_in: [Int]) -> Text {
  var text = "{settings.replace("yes", "no")}\nclass common: 1-600"
  for class, size in sizes { text.add("\nclass r{class}: R{class}1-{class}{size}") }
  for slot in 0..5 {
    text.add("\nslots 1: common 99")
    for class, count in named_in {
      if slot < count { text.add(", r{class} 1") }
    }
  }

  text
}

test "doing what the refusals say gives a pack that's accepted, and no smaller than it need be" (
  sizes: [Few; 3],
  wanted: [Few; 3],
) {
  var named_in = wanted.map(count => Int(count))
  for _ in sizes {
    _ = parse(with_rare_classes(sizes, named_in)) catch mistake {
      class =
        mistake.message.words().get(1)?.trim_prefix("r").to_int() else panic("{mistake.message}")
      most =
        mistake.message.cut_text("name it in at most ").1?.trim_suffix(" of the slots").to_int()
      named_in[class] = most else panic("the refusal doesn't say what to write")
      continue
    }
  }

  expect parse(with_rare_classes(sizes, named_in)).pack.size == 5
  for class, count in named_in { expect count == min(wanted[class], sizes[class]) }
}

test "a damaged file is read or refused, without a panic" (position: u16, byte: u8?) {
  var damaged = copy sample.bytes
  at = Int(position) % damaged.size
  if byte is some(new) { damaged[at] = new } else { damaged.truncate(at) }
  album = parse(damaged.utf8_lossy()) catch _ { return }
  expect album.pack.could_miss(album.missing)
}

type Number = Int where 0 <= it <= 7
type Place = plain | foil | owned | ordered

// A run of stickers on a line of its own. It may be spelled in either case, or with a leading zero.
data Listing { place: Place, has_prefix: Bool, a: Number, b: Number, is_spelled_oddly: Bool }

fn Listing.line(self) -> Text {
  heading = if @place is :owned | :ordered { Text(@place.name) } else { "class {@place.name}" }
  prefix = if not @has_prefix { "" } else if @is_spelled_oddly { "f" } else { "F" }
  zero = if @is_spelled_oddly { "0" } else { "" }
  "{heading}: {prefix}{zero}{min(@a, @b)}-{max(@a, @b)}"
}

fn stickers_in(listings: [Listing], place: Place) -> List<(Bool, Int)> {
  listings
    .filter(listing => listing.place == place)
    .flat_map(
      listing => List.filled_by(
        (listing.a - listing.b).abs() + 1,
        at => (listing.has_prefix, min(listing.a, listing.b) + at),
      )
    )
}

test "what's missing, and what's refused, match a list of every sticker" (drawn: [Listing]) {
  var listings = List<Listing>()
  for listing in drawn {
    tried = listings + [listing]
    plain = [(false, 100)] + stickers_in(tried, :plain)
    foil = [(true, 100)] + stickers_in(tried, :foil)
    owned = Set.of(stickers_in(tried, :owned))
    ordered = Set.of(stickers_in(tried, :ordered))
    in_album = Set.of(plain + foil)
    text = """
      {settings}
      class plain: 100
      class foil: F100
      slots 1: plain 1, foil 1
      {tried.map(each => each.line()).join("\n")}
      """

    // A line that's refused is left out, so that the later ones are still tried.
    if in_album.size < plain.size + foil.size or not in_album.has_all(owned.union(ordered)) {
      expect mistake_in(text).line_number == 7 + tried.size
      continue
    }

    album = parse(text)
    expect album.pack.stock.sizes == [plain.size, foil.size]
    for at, class in [plain, foil] {
      expect album.owned[at] == class.count(each => owned.has(each))
      expect album.on_the_way[at] == class.count(each => ordered.has(each) and not owned.has(each))
      expect album.missing[at] == class.count(each => not owned.has(each) and not ordered.has(each))
    }

    listings = tried
  }
}

type Numeral = Int where 1 <= it <= 999_999

// A run whose ends are each written with or without a comma for thousands.
data Written { a: Numeral, b: Numeral, first_has_comma: Bool, last_has_comma: Bool }

fn Written.count(self) -> Int { (@a - @b).abs() + 1 }

fn Written.text(self, prefix: Str) -> Text {
  first = numeral(min(@a, @b), @first_has_comma)
  if @a == @b { return "{prefix}{first}" }
  "{prefix}{first}-{numeral(max(@a, @b), @last_has_comma)}"
}

fn numeral(number: Int, has_comma: Bool) -> Text {
  if has_comma { number.with_commas() } else { "{number}" }
}

test "a run means what its writer meant, or is refused for a comma in it" (written: Written) {
  prefix = each("", "G")
  run = written.text(prefix)
  list = "{each("", "H0 ", "H0, ")}{run}{each("", ",", ", H1")}"
  listed = written.count() + list.count("H")
  heading = each("class c", "owned", "ordered")
  is_taken = heading != "class c"
  lines: Text = if is_taken {
    "class c: H0-1 {prefix}1-999999\n{heading}: {list}"
  } else {
    "class c: {list}"
  }

  album = parse("{settings}\nslots 1: c\n{lines}") catch mistake {
    expect run.has(',') and mistake.message.contains(run)
    return
  }

  expect album.missing == [if is_taken { 1_000_001 - listed } else { listed }]
}

test "a comma needs no space after it where it can't mark thousands" {
  class = "class c: 1-99,101-599 600,601,602 603,1000 1001,604"
  album = parse("{settings}\nslots 1: c\n{class}\nowned: 1-60,164 101,102 7,70 98,99,103")
  expect album.pack.stock.sizes == [605]
  expect album.missing == [605 - 67]
}

test "in a longer list, every comma separates stickers" {
  expect parse("{settings}\nslots 1: c\nclass c: 1-1,200,300").pack.stock.sizes == [3]
}

type Gap = space | comma | tab

// A sticker or a run of two, as a collector may write it.
data Mention { has_hash: Bool, letters: Letters, is_run: Bool, gap: Gap }
type Letters = Int where 0 <= it <= 3

// Each position in a list has stickers of its own.
fn Mention.word(self, position: Int) -> Text {
  start = "{if @has_hash { "#" } else { "" }}{"ArG"[..@letters]}{2 * position}"
  if @is_run { "{start}-{2 * position + 1}" } else { start }
}

table separator(gap: Gap) -> Str {
  :space => " "
  :comma => ", "
  :tab   => "\t"
}

test "every sticker that's written is counted, or the file is refused" (mentions: [Mention]) {
  var list = "Z1 ", written = 1
  for position, mention in mentions {
    list.add(mention.word(position) + separator(mention.gap))
    written += if mention.is_run { 2 } else { 1 }
  }

  heading = each("class c", "owned", "ordered")
  is_taken = heading != "class c"
  class = if is_taken { "Z1 0-9999 A0-9999 AR0-9999 ARG0-9999" } else { "Z0" }
  comment = each("", "# and #7 is on its way")
  text = "{settings}\nslots 1: c\nclass c: {class}\n{heading}:{list}{comment}"
  album = parse(text) catch mistake {
    first = mentions.find_where(mention => mention.has_hash) else panic("{mistake.message}")
    expect mistake.line_number == 7
    expect mistake.message.starts_with("\"{mentions[first].word(first)}\" may be a sticker")
    return
  }

  expect album.missing == [if is_taken { 40_001 - written } else { 1 + written }]
}

type Team = Int where 0 <= it <= 11

test "an album is refused just where it first names a ninth class" (drawn: [Team]) {
  // Six classes come first, so that a short list can reach the limit.
  teams = [0, 1, 2, 3, 4, 5] + drawn.map(team => Int(team))
  var text = Text(settings), seen = Set<Int>(), ninth_at: Int? = none
  for at, team in teams {
    text.add("\nclass t{team}: {at}")
    seen.add(team)
    if seen.size == 9 and ninth_at is none { ninth_at = text.lines().size }
  }

  text.add("\nslots 1: {seen.map(team => "t{team} 1").join(", ")}")
  text.add(each("", "\nowned: 0-{teams.size - 1}"))
  if ninth_at is none {
    expect parse(text).names.size == seen.size
  } else {
    mistake = mistake_in(text)
    expect mistake.line_number == ninth_at
    expect mistake.message.starts_with("an album can have at most 8 classes")
  }
}
