// Writes the report, one section to a function.
import big { Integer, Nat }
import unicode { Align }
import ./album { Album }
import ./completion { Completion, Steps }
import ./numbers

// The completion table has a row for the pack that first reaches each of these percentages.
const milestones = [1, 5, 10, 25, 50, 75, 90, 95, 99]

pub fn report(album: Album) -> Text {
  if album.missing.sum() == 0 { return "{summary(album)}\nThe album is complete.\n" }
  [summary(album), next_pack(album), chances(album)].join("\n")
}

// Lays out a title and a table, whose first column is words and whose others are numbers.
fn section(title: Str, rows: [List<Text>], first_column: Align = :right) -> Text {
  var alignments = List.filled(rows[0].size, Align.right)
  alignments[0] = first_column
  lines = unicode.format_table(rows, alignments).lines().map(line => "  {line}\n")
  "{title}\n{lines.join("")}"
}

fn summary(album: Album) -> Text {
  sizes = album.pack.stock.sizes
  var rows: List<List<Text>> = [["Class", "Stickers", "Owned", "Missing"]]
  for class, name in album.names {
    rows.push(summary_row(name, sizes[class], album.missing[class]))
  }

  if sizes.size > 1 {
    rows.push(summary_row("In all", sizes.sum(), album.missing.sum()))
  }

  section("Your album", rows, :left)
}

fn summary_row(name: Str, stickers: Int, missing: Int) -> List<Text> {
  [name, stickers.with_commas(), (stickers - missing).with_commas(), missing.with_commas()]
}

fn next_pack(album: Album) -> Text {
  var header: List<Text> = ["New stickers", "In all"]
  var columns: List<List<Integer>> = [album.pack.ways_to_add(album.missing)]
  if album.names.size > 1 {
    for class, name in album.names {
      var just_this_class = List.filled(album.missing.size, 0)
      just_this_class[class] = album.missing[class]
      header.push(name)
      columns.push(album.pack.ways_to_add(just_this_class))
    }
  }

  var rows: List<List<Text>> = [header]
  for new in 0..=min(album.pack.size, album.missing.sum()) {
    cells = columns.map(column => numbers.ways_as_percent(column[new], album.pack.total))
    rows.push(["{new}"] + cells)
  }

  section("What the next pack could add", rows)
}

fn chances(album: Album) -> Text {
  var odds = Completion(album.pack, album.missing)
  var counts = List<Nat>()
  for percent in milestones {
    counts.push(odds.packs_for(Steps(percent * completion.certain / 100)))
  }

  counts.dedup()

  var rows: List<List<Text>> = [["Packs", "Cost", "Chance"]]
  for packs in counts {
    cost = packs.to_integer().mul_int(album.prices.pack.units)
    rows.push([
      packs.decimal().with_commas(),
      numbers.hundredths(cost),
      numbers.percent(odds.chance(packs)),
    ])
  }

  section("Chance of completing the album with packs alone", rows)
}
